// These tests run the real main on a simulated machine.
import server/scenarios { CommandResult, run_command, start_command, write_file }
import ./plain

const bacteria: [u8] = embed "../examples/bacteria.txt"

type FewGenes = Int where 1 <= it <= 7

fn with_tool(scene: fn()) {
  scenarios.run(main, autostart: false, () => {
    write_file("bacteria.txt", bacteria)
    scene()
  })
}

fn refusal(exit_code: u8, message: Str) -> CommandResult {
  CommandResult { exit_code, stderr: "landscape: {message}\n" }
}

test "scores uses the first environment unless another is named" with scenarios {
  with_tool(() => {
    write_file("m", "genes a b\n1 always\nenvironment x\n+2 a\nenvironment y\n-4 b and not a")
    expect run_command("scores m").stdout == "a,b,fitness\n0,0,1\n1,0,3\n0,1,1\n1,1,3\n"
    expect run_command("scores m -e y").stdout == "a,b,fitness\n0,0,1\n1,0,1\n0,1,-3\n1,1,1\n"
  })
}

test "the printed scores match the plain version" (seed: u64, gene_count: FewGenes) with scenarios {
  effects = plain.random_effects(seed, gene_count, 10, 1000)
  var expected = List.filled_by(gene_count, gene => "g{gene},").join("") + "fitness\n"
  for genotype, score in plain.scores(gene_count, effects) {
    for gene in 0..gene_count {
      expected.add(if plain.is_on(genotype, gene) { "1," } else { "0," })
    }

    expected.add("{score}\n")
  }

  with_tool(() => {
    write_file("m", plain.model_text(gene_count, effects))
    expect run_command("scores m") == CommandResult { stdout: expected }
  })
}

test "a mistake is explained, with its exit code" with scenarios {
  with_tool(() => {
    write_file("m", "genes a\n\n+1 b")
    expect run_command("scores m") == refusal(1, "m:3: there's no gene named \"b\"")
    expect run_command("scores x") == refusal(2, "x: no such file or folder")
    expect run_command("scores bacteria.txt -e hot")
      == refusal(2, "there's no environment named \"hot\"; the model has clean, antibiotic")
    expect run_command("").exit_code == 2
    expect run_command("--help").stdout.contains("usage")
  })
}

test "a reader that goes away ends the tool with 141" with scenarios {
  with_tool(() => {
    process = start_command("scores bacteria.txt")
    process.close_output()
    expect process.wait_for_exit(1m) == 141
  })
}
