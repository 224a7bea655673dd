// The command line. Only this module reads files and prints.
import cli
import io
import system
import ./climb
import ./compare
import ./genes { Genotype }
import ./landscape { Landscape }
import ./lineages { Lineages }
import ./model { Environment, Model, Wanted }
import ./odds
import ./quoting { quoted }
import ./rules { Rule }
import ./scores_csv
import ./survey { Survey, Top }

// Scores every combination of a model's genes, and shows why evolution can get stuck.
type Command =
  | peaks(model: cli.File, PeaksOptions)  // list the peaks, where no single change helps
  | climb(model: cli.File, ClimbOptions)  // follow uphill paths from an ancestor
  | odds(model: cli.File, OddsOptions)    // show the chance of ending on each peak
  // show which peaks vanish or appear when the environment changes
  | compare(model: cli.File, before: Text, after: Text, CompareOptions)
  | scores(model: cli.File, ScoresOptions)  // print every combination's fitness as CSV

data PeaksOptions {
  environment: Text?,  // the environment, or else the model's first
  top: Top = 10,       // how many peaks to list
  members: Bool,       // also list every combination on those plateaus
}

data ClimbOptions {
  from: Text = "none",  // the ancestor, as in pump,fast or 10010
  environment: Text?,   // the environment, or else the model's first
  top: Top = 10,        // how many of the peaks within reach to list
}

data OddsOptions {
  environment: Text?,  // the environments, in turn, or else the model's first
  from: Text?,         // the ancestor, as in pump,fast or 10010 (none by default)
  from_all: Bool,      // make every combination equally likely to be the ancestor
  rule: Rule = :gain,  // how to pick among the changes that help
  top: Top = 10,       // how many peaks to list for each environment
} where from is none or not from_all, "--from and --from-all can't be used together"

data CompareOptions {
  top: Top = 10,  // how many peaks to list of each kind
}

data ScoresOptions {
  environment: Text?,  // the environments, a column for each, or else the model's first
}

Command is cli.Cli
PeaksOptions is cli.Cli { environment as "-e --environment NAME" }

ClimbOptions is cli.Cli {
  from as "--from GENES", environment as "-e --environment NAME"
}

OddsOptions is cli.Cli {
  environment as "-e --environment ENV,ENV,...", from as "--from GENES", rule as "--rule"
}

CompareOptions is cli.Cli
ScoresOptions is cli.Cli { environment as "-e --environment ENV,ENV,..." }

type Failure = bad_model(Text) | bad_argument(Text)

// Most of a file that's read in pieces of this size is still in the fastest cache as it's parsed.
const buffer_size = 32 * 1024

// Returns none if anything is wrong, or if the file is a pipe, which can only be read once.
fn read_model_quickly(path: Path, wanted: Wanted) -> Model? {
  {
    stat = try io.stat(path)
    if stat.kind is not :file { return none }
    file = io.open(path)
    file.fail_if_changed(() => {
      Model.parse_quickly(
        wanted,
        min(stat.size + 1, buffer_size),
        (at, edit into) => file.read_at(at, edit into),
      )
    })
  } catch _ {
    none
  }
}

fn read_model(file: cli.File, wanted: Wanted) -> Model {
  if read_model_quickly(file.path(), wanted) is some(model) { return model }
  bytes = io.read(file.path()) catch e { fail Failure.bad_argument(e.unquoted()) }
  Model.parse(bytes, wanted) catch mistake {
    fail Failure.bad_model("{file.text()}:{mistake.line_number}: {mistake.problem.message()}")
  }
}

fn only(chosen: Str?) -> Wanted {
  if chosen is some(name) { :named([name]) } else { :first }
}

fn split_names(list: Str) -> List<Text> { list.split(',').map(name => "{name}") }

fn choose_environment(model: Model, chosen: Str?) -> read Environment {
  name = chosen else model.environment_names[0][..]
  model.environment(name) else {
    known = model.environment_names.join(", ")
    fail Failure.bad_argument("there's no environment named {quoted(name)}; the model has {known}")
  }
}

// Every name is checked before anything is printed.
fn choose_series(model: Model, names: [Text]) -> List<read Environment> {
  var series = List<read Environment>()
  for name in names {
    if name.is_empty() {
      fail Failure.bad_argument(
        "--environment has an empty name: join the names with single commas"
      )
    }

    series.push(choose_environment(model, name))
  }

  series
}

fn choose_ancestor(model: Model, from: Str) -> Genotype {
  model.parse_genotype(from) catch problem {
    fail Failure.bad_argument("--from: {problem.message()}")
  }
}

fn print_peaks(file: cli.File, options: PeaksOptions) {
  model = read_model(file, only(options.environment))
  environment = choose_environment(model, options.environment)
  landscape = Landscape.new(model.genes.size, environment.effects)
  survey = Survey.new(model.genes, environment.name, landscape)
  io.with_stdout(add => {
    add(survey.peaks_report(options.top))
    if options.members { survey.write_members(options.top, add) }
  })
}

fn print_climb(file: cli.File, options: ClimbOptions) {
  model = read_model(file, only(options.environment))
  ancestor = choose_ancestor(model, options.from)
  environment = choose_environment(model, options.environment)
  landscape = Landscape.new(model.genes.size, environment.effects)
  survey = Survey.new(model.genes, environment.name, landscape)
  io.with_stdout(add => add(climb.report(survey, landscape, ancestor, options.top)))
}

fn print_odds(file: cli.File, options: OddsOptions) {
  named = options.environment.map(list => split_names(list))
  model = read_model(file, if named is some(names) { :named(names) } else { :first })
  var lineages = if options.from_all {
    Lineages.from_all(model.genes.size)
  } else {
    Lineages.from_one(model.genes.size, choose_ancestor(model, options.from else "none"))
  }

  series = choose_series(model, named else [model.environment_names[0]])
  io.with_stdout(add => {
    for turn, environment in series {
      landscape = Landscape.new(model.genes.size, environment.effects)
      survey = Survey.new(model.genes, environment.name, landscape)
      lineages.climb(landscape, options.rule)
      add(if turn == 0 { "In " } else { "\nThen in " })
      add(odds.section(survey, lineages, options.top))
    }
  })
}

fn print_comparison(file: cli.File, before_name: Str, after_name: Str, top: Top) {
  model = read_model(file, :named([before_name, after_name]))
  before = choose_environment(model, before_name)
  after = choose_environment(model, after_name)
  io.with_stdout(add => add(compare.report(model.genes, before, after, top)))
}

fn print_scores(file: cli.File, options: ScoresOptions) {
  named = options.environment.map(list => split_names(list))
  model = read_model(file, if named is some(names) { :named(names) } else { :first })
  environments = choose_series(model, named else [model.environment_names[0]])
  if scores_csv.repeated_title(model.genes, environments) is some(title) {
    fail Failure.bad_argument(
      "two columns would be named {quoted(title)}: "
        + "list each environment once, and rename any that has a gene's name"
    )
  }

  io.with_stdout(add => scores_csv.write(model.genes, environments, add))
}

fn run(command: Command) {
  match command {
    :peaks(file, options) => print_peaks(file, options)
    :climb(file, options) => print_climb(file, options)
    :odds(file, options) => print_odds(file, options)
    :compare(file, before, after, options) => print_comparison(file, before, after, options.top)
    :scores(file, options) => print_scores(file, options)
  }
}

fn report_error(exit_code: u8, message: Str) -> u8 {
  io.report(exit_code, "landscape: {system.unquoted_line(message)}")
}

// No option may be given twice.
fn read_command() -> Command {
  command = cli.read<Command>("landscape", reject_repeats: true)

  // `reject_repeats` only covers the options that take a value. Options end at "--".
  for flag in ["--members", "--from-all"] {
    if Env.args().split_where(word => word == "--")[0].count(word => word == flag) > 1 {
      fail cli.invalid("landscape", "{system.unquoted_line(flag)} was given twice")
    }
  }

  command
}

fn main() -> u8 {
  command = read_command() catch e { return cli.report(e) }
  run(command) catch e {
    return match e {
      Failure(:bad_model(message)) => report_error(1, message)
      Failure(:bad_argument(message)) => report_error(2, message)
      io.Error(lost) => report_error(3, "the output is incomplete: {lost}")
    }
  }

  0
}
