import ./plain

const sample = """
  # A comment, and then a blank line.

  genes pump wall
  genes β-gal   # More genes may follow.
  100 always
  -3 pump

  environment clean
  environment antibiotic
    +8 pump and not wall and β-gal
  """

fn effects_in(text: Str, name: Str) -> List<Effect>? {
  Model.parse(text).environment(name)?.effects
}

fn mistake_in(text: Str) -> (Int, Problem)? {
  _ = Model.parse(text) catch mistake { return (mistake.line_number, mistake.problem) }
  none
}

test "each environment has the shared effects and its own" {
  shared = [Effect { amount: 100, mask: 0, wanted: 0 }, Effect { amount: -3, mask: 1, wanted: 1 }]
  own = Effect { amount: 8, mask: 0b111, wanted: 0b101 }
  expect Model.parse(sample).genes == ["pump", "wall", "β-gal"]
  expect Model.parse(sample).environment_names() == ["clean", "antibiotic"]
  expect effects_in(sample, "clean") == shared
  expect Model.parse(sample).first_environment().effects == shared
  expect effects_in(sample, "antibiotic") == shared[..] + [own]
  expect effects_in(sample, "desert") is none
}

test "a model needs no environment" {
  expect Model.parse("genes a").environment_names() == ["default"]
}

test "a file from a Windows editor or a web page is read" {
  text = "\u{feff}genes\u{a0}a\r\n+1\ta\r\n"
  expect effects_in(text, "default") == [Effect { amount: 1, mask: 1, wanted: 1 }]
}

test mistake_in {
  ""                                      => (1, :no_genes)
  "genes"                                 => (1, :no_genes)
  "\n+1 a"                                => (2, :no_genes)
  "genes a\n+1 a\ngenes b"                => (3, :late_genes)
  "genes a\nenvironment x\ngenes b"       => (3, :late_genes)
  "genes a b c d e f g h i j k l m n o p q r s t" => none
  "genes a b c d e f g h i j k l m n o p q r s t u" => (1, :too_many_genes)
  "genes a a"                             => (1, :repeated_name("a"))
  "genes a, b"                            => (1, :bad_name("a,"))
  "genes 1a"                              => (1, :bad_name("1a"))
  "genes not"                             => (1, :bad_name("not"))
  "genes e\u{301}"                        => none
  "genes a\nenvironment"                  => (2, :unnamed_environment)
  "genes a\nenvironment dry season"       => (2, :unnamed_environment)
  "genes a\nenvironment dry:"             => (2, :bad_name("dry:"))
  "genes a\nenvironment x\nenvironment x" => (3, :repeated_name("x"))
  "genes a\n0.5 a"                        => (2, :bad_amount("0.5"))
  "genes a\n- 5 a"                        => (2, :bad_amount("-"))
  "genes a\n+1 A"                         => (2, :unknown_gene("A"))
  "genes a\n+1"                           => (2, :bad_condition)
  "genes a\n+1 not"                       => (2, :bad_condition)
  "genes a\n+1 a and"                     => (2, :bad_condition)
  "genes a\n+1 and a"                     => (2, :bad_condition)
  "genes a\n+1 a and always"              => (2, :bad_condition)
  "genes a b\n+1 a or b"                  => (2, :bad_condition)
  "genes a\n+1 a and not a"               => (2, :repeated_name("a"))
  "genes a\n+9223372036854775808 a"       => (2, :too_large)
  "genes a\n-9223372036854775808 a"       => (2, :too_large)
  "genes a\n-9223372036854775807 a\n+1 a" => (3, :too_large)
}

test "the limit on amounts covers each environment with the shared effects" {
  text = "genes a\n9223372036854775806 a\nenvironment x\n+1 a\nenvironment y\n-1 a"
  expect mistake_in(text) is none
  expect mistake_in(text + "\n+1 a") == (7, :too_large)
}

test "effects that are written out read back the same" (seed: u64, gene_count: genes.GeneCount) {
  effects = plain.random_effects(seed, gene_count, 12, 1000)
  expect effects_in(plain.model_text(gene_count, effects), "default") == effects
}
