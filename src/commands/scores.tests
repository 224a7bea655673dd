// What `scores` prints.
import random
import server/scenarios { CommandResult, run_command, write_file }
import ../main { expect_output, weather, with_tool }
import ../plain { GenesUpTo }
import ../plain_reports

test "scores uses the first environment unless another is named" with scenarios {
  with_tool(() => {
    write_file("m", "genes a b\n1 always\nenvironment x\n+2 a\nenvironment y\n-4 b and not a")
    expect run_command("scores m").stdout == "a,b,fitness\n0,0,1\n1,0,3\n0,1,1\n1,1,3\n"
    expect run_command("scores m -e y").stdout == "a,b,fitness\n0,0,1\n1,0,1\n0,1,-3\n1,1,1\n"
  })
}

test "an environment may be named fitness, and a gene nearly so" with scenarios {
  with_tool(() => {
    write_file(
      "m",
      "genes Fitness fitness_cost # café\n+3 Fitness\nenvironment fitness\n-2 fitness_cost\n",
    )
    expect_output(
      "scores m -e fitness",
      "Fitness,fitness_cost,fitness\n0,0,0\n1,0,3\n0,1,-2\n1,1,1",
    )
  })
}

test "the printed scores match the plain version" (seed: u64, gene_count: GenesUpTo<7>)
    with scenarios {
  effects = plain.random_effects(seed, gene_count, 10, 1000)
  expected = plain_reports.csv_of_one(plain.gene_names(gene_count), effects)
  with_tool(() => {
    write_file("m", plain.model_text(gene_count, effects))
    expect run_command("scores m") == CommandResult { stdout: expected }
  })
}

test "scores has a column for each environment of a list" with scenarios {
  with_tool(() => {
    write_file("m", weather)
    expect_output("scores m -e calm,storm", "a,b,calm,storm\n0,0,0,0\n1,0,3,5\n0,1,3,2\n1,1,3,-2")
    expect_output("scores m -e storm", "a,b,fitness\n0,0,0\n1,0,5\n0,1,2\n1,1,-2")
    expect run_command("scores --help").stdout.contains("--environment ENV,ENV,...")
  })
}

test "the columns are in the order of the list, and each has the shared effects" with scenarios {
  with_tool(() => {
    write_file(
      "m",
      """
        genes pump enzyme fast
        10 always
        -1 pump
        +2 fast
        environment clean
        environment drug-1
        -20 always
        +12 pump
        -3 fast
        environment drug-2
        -8 not enzyme
        -4 pump and enzyme
        environment heat
        +7 not fast
        """,
    )
    expect_output(
      "scores m -e drug-2,clean,drug-1",
      """
        pump,enzyme,fast,drug-2,clean,drug-1
        0,0,0,2,10,-10
        1,0,0,1,9,1
        0,1,0,10,10,-10
        1,1,0,5,9,1
        0,0,1,4,12,-11
        1,0,1,3,11,0
        0,1,1,12,12,-11
        1,1,1,7,11,0
        """,
    )
  })
}

test "small and large scores stand side by side" with scenarios {
  with_tool(() => {
    write_file(
      "m",
      """
        genes a b
        environment mild
        +1 a
        -2 b
        environment harsh
        +4000000000000000000 a
        -5000000000000000001 b
        environment middling
        +40000 a
        +40000 b
        """,
    )
    expect_output(
      "scores m -e mild,harsh,middling",
      """
        a,b,mild,harsh,middling
        0,0,0,0,0
        1,0,1,4000000000000000000,40000
        0,1,-2,-5000000000000000001,40000
        1,1,-1,-1000000000000000001,80000
        """,
    )
  })
}

test "a Windows file's scores are exact at the edges of 16 bits and eight digits" with scenarios {
  with_tool(() => {
    shared = "\u{feff}genes a b\r\n+3 a\r\n+3 a\r\n"
    write_file("m", "{shared}environment x\r\n+99999994 b\r\nenvironment y\r\n-32774 b\r\n")
    expect_output(
      "scores m -e y,x",
      "a,b,y,x\n0,0,0,0\n1,0,6,6\n0,1,-32774,99999994\n1,1,-32768,100000000",
    )
  })
}

test "a list prints what joining each environment's own CSV would" (
  seed: u64,
  gene_count: GenesUpTo<7>,
) with scenarios {
  var rng = random.new(seed), names: List<Text> = ["w", "x", "y", "z"]
  var text = plain.model_text(gene_count, plain.random_effects(seed, gene_count, 3, 1000))
  for at, name in names {
    effects = plain.random_effects(seed +% u64(at + 1), gene_count, 5, 1 << rng.below(60))
    text.add("environment {name}\n{plain.effect_lines(gene_count, effects)}")
  }

  rng.shuffle(edit names)
  names.truncate(2 + rng.below(3))
  with_tool(() => {
    write_file("m", text)
    var rows = run_command("scores m").stdout.lines().map(line => "{line.cut_last(',').0}")
    for name in names {
      for at, line in run_command("scores m -e {name}").stdout.lines() {
        rows[at].add(",{if at == 0 { name[..] } else { line.cut_last(',').1 else "" }}")
      }
    }

    expect rows.size == 1 + 2.pow(gene_count)
    expect_output("scores m -e {names.join(",")}", rows.join("\n"))
  })
}
