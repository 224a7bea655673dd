// The command line. Only this module reads files and prints.
import cli
import io
import system
import ./choice { Choice }
import ./climb
import ./compare
import ./csv_header
import ./genes { Genotype }
import ./landscape { Landscape }
import ./lineages { Lineages }
import ./model { Environment, Model, Wanted }
import ./odds
import ./peaks_report
import ./quoting { quoted }
import ./rules { Rule }
import ./scores_csv
import ./survey { Survey }
import ./wording { RowLimit }

// Scores every combination of a model's genes, and shows why evolution can get stuck.
type Command =
  | peaks(model: cli.File, PeaksOptions)  // list the peaks, where no single change helps
  | climb(model: cli.File, ClimbOptions)  // follow uphill paths from an ancestor
  | odds(model: cli.File, OddsOptions)    // show the chance of ending on each peak
  // show which peaks vanish or appear when the environment changes
  | compare(model: cli.File, before: Text, after: Text, CompareOptions)
  | scores(model: cli.File, ScoresOptions)  // print every combination's fitness as CSV

data PeaksOptions {
  environment: Text?,       // the environment, or else the model's first
  max_rows: RowLimit = 10,  // how many peaks to list
  members: Bool,            // also list every combination on those plateaus
}

data ClimbOptions {
  from: Text = "none",      // the ancestor, as in pump,fast or 10010
  environment: Text?,       // the environment, or else the model's first
  max_rows: RowLimit = 10,  // how many of the peaks within reach to list
}

data OddsOptions {
  environment: Text?,       // the environments, in turn, or else the model's first
  from: Text?,              // the ancestor, as in pump,fast or 10010 (none by default)
  from_all: Bool,           // make every combination equally likely to be the ancestor
  rule: Rule = :gain,       // how to pick among the changes that help
  max_rows: RowLimit = 10,  // how many peaks to list for each environment
} where from is none or not from_all, "--from and --from-all can't be used together"

data CompareOptions {
  max_rows: RowLimit = 10,  // how many peaks to list of each kind
}

data ScoresOptions {
  environment: Text?,  // the environments, a column for each, or else the model's first
}

Command is cli.Cli
PeaksOptions is cli.Cli { environment as "-e --environment NAME", max_rows as "--top" }

ClimbOptions is cli.Cli {
  from as "--from GENES", environment as "-e --environment NAME", max_rows as "--top"
}

OddsOptions is cli.Cli {
  environment as "-e --environment ENV,ENV,...",
  from as "--from GENES",
  rule as "--rule",
  max_rows as "--top"
}

CompareOptions is cli.Cli { max_rows as "--top" }
ScoresOptions is cli.Cli { environment as "-e --environment ENV,ENV,..." }

type Failure = bad_model(Text) | bad_argument(Text)

// Most of a file that's read in pieces of this size is still in the fastest cache as it's parsed.
const buffer_size = 32 * 1024

// Returns none if anything is wrong, or if the file is a pipe, which can only be read once.
fn read_model_quickly(path: Path, wanted: Wanted) -> Model? {
  {
    stat = try io.stat(path)
    if stat.kind is not :file { return none }
    file = io.open(path)
    file.fail_if_changed(() => {
      Model.parse_quickly(
        wanted,
        min(stat.size + 1, buffer_size),
        (at, edit into) => file.read_at(at, edit into),
      )
    })
  } catch _ {
    none
  }
}

fn read_model(file: cli.File, wanted: Wanted) -> Model {
  if read_model_quickly(file.path(), wanted) is some(model) { return model }
  bytes = io.read(file.path()) catch e { fail Failure.bad_argument(e.unquoted()) }
  Model.parse(bytes, wanted) catch mistake {
    fail Failure.bad_model("{file.text()}:{mistake.line_number}: {mistake.problem.message()}")
  }
}

// A model, and the choice of environments that it was read for. Only those have their effects kept.
type Input { model: Model, choice: Choice }

fn read_input(file: cli.File, take choice: Choice) -> Input {
  Input { model: read_model(file, choice.wanted()), choice }
}

// A command that has an ancestor asks for it first, so that a wrong one is reported before a wrong
// environment.
fn Input.ancestor(self, from: Str) -> Genotype {
  @model.parse_genotype(from) catch problem {
    fail Failure.bad_argument("--from: {problem.message()}")
  }
}

// This checks every name at once, so a command fails before it has printed anything.
fn Input.environments(self) -> List<read Environment> {
  @choice.find_in(@model) catch problem { fail Failure.bad_argument(problem.message(@model)) }
}

fn print_peaks(file: cli.File, options: PeaksOptions) {
  input = read_input(file, Choice.one(options.environment))
  genes = input.model.genes
  environment = input.environments()[0]
  landscape = Landscape.new(genes.size, environment.effects)
  survey = Survey.new(genes, environment.name, landscape)
  io.with_stdout(add => {
    peaks_report.write(survey, options.max_rows, add)
    if options.members { peaks_report.write_members(survey, options.max_rows, add) }
  })
}

fn print_climb(file: cli.File, options: ClimbOptions) {
  input = read_input(file, Choice.one(options.environment))
  genes = input.model.genes
  ancestor = input.ancestor(options.from)
  environment = input.environments()[0]
  landscape = Landscape.new(genes.size, environment.effects)
  survey = Survey.new(genes, environment.name, landscape)
  io.with_stdout(add => add(climb.report(survey, landscape, ancestor, options.max_rows)))
}

fn print_odds(file: cli.File, options: OddsOptions) {
  input = read_input(file, Choice.list(options.environment))
  genes = input.model.genes
  var lineages = if options.from_all {
    Lineages.from_all(genes.size)
  } else {
    Lineages.from_one(genes.size, input.ancestor(options.from else "none"))
  }

  series = input.environments()
  io.with_stdout(add => {
    for turn, environment in series {
      landscape = Landscape.new(genes.size, environment.effects)
      survey = Survey.new(genes, environment.name, landscape)
      lineages.climb(landscape, options.rule)
      add(if turn == 0 { "In " } else { "\nThen in " })
      add(odds.section(survey, lineages, options.max_rows))
    }
  })
}

fn print_comparison(file: cli.File, before: Str, after: Str, options: CompareOptions) {
  input = read_input(file, Choice.pair(before, after))
  pair = input.environments()
  io.with_stdout(add => add(compare.report(input.model.genes, pair[0], pair[1], options.max_rows)))
}

fn print_scores(file: cli.File, options: ScoresOptions) {
  input = read_input(file, Choice.list(options.environment))
  genes = input.model.genes
  environments = input.environments()
  if csv_header.repeated_title(genes, environments) is some(title) {
    fail Failure.bad_argument(
      "two columns would be named {quoted(title)}: "
        + "list each environment once, and rename any that has a gene's name"
    )
  }

  io.with_stdout(add => scores_csv.write(genes, environments, add))
}

fn run(command: Command) {
  match command {
    :peaks(file, options) => print_peaks(file, options)
    :climb(file, options) => print_climb(file, options)
    :odds(file, options) => print_odds(file, options)
    :compare(file, before, after, options) => print_comparison(file, before, after, options)
    :scores(file, options) => print_scores(file, options)
  }
}

fn report_error(exit_code: u8, message: Str) -> u8 {
  io.report(exit_code, "landscape: {system.unquoted_line(message)}")
}

// No option may be given twice.
fn read_command() -> Command {
  command = cli.read<Command>("landscape", reject_repeats: true)

  // `reject_repeats` only covers the options that take a value, so this looks for a repeated flag.
  // In a line that was accepted, each word that starts with "--" is an option, up to "--" itself.
  words = Env.args()
  before_dashes = words.split_where(word => word == "--")[0]
  for word in before_dashes {
    if word.starts_with("--") and before_dashes.count(other => other == word) > 1 {
      fail cli.invalid("landscape", "{system.unquoted_line(word)} was given twice")
    }
  }

  command
}

fn main() -> u8 {
  command = read_command() catch e { return cli.report(e) }
  run(command) catch e {
    return match e {
      Failure(:bad_model(message)) => report_error(1, message)
      Failure(:bad_argument(message)) => report_error(2, message)
      io.Error(lost) => report_error(3, "the output is incomplete: {lost}")
    }
  }

  0
}
