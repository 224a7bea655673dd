// What `peaks` prints.
import server/scenarios { run_command, write_file }
import ../main { expect_output, with_tool }
import ../plain { GenesUpTo }

test "peaks lists the highest first, and says what it left out" with scenarios {
  with_tool(() => {
    expect_output(
      "peaks bacteria.txt -e antibiotic",
      """
        In antibiotic, 32 combinations of 5 genes have 2 peaks.

        peak  fitness  kind       pattern  genes on
           1       90  lone peak  01101    enzyme activator pigment
           2       70  lone peak  10001    pump pigment
        """,
    )
    expect run_command("peaks bacteria.txt -e antibiotic --top 1").stdout
      .ends_with("activator pigment\n... and 1 more. To see them all, use --top 2.\n")
    expect run_command("peaks bacteria.txt --top 0").exit_code == 2
  })
}

test "a plateau has stars only if all that fits them is on it" with scenarios {
  with_tool(() => {
    expect run_command("peaks bacteria.txt").stdout
      .ends_with("104  plateau of 2  0001*    fast (optional: pigment)\n")
    write_file("m", "genes a b c\n-1 a and b\n+1 c")
    expect_output(
      "peaks m --members",
      """
        In default, 8 combinations of 3 genes have 1 peak, including 1 plateau.

        peak  fitness  kind          pattern  genes on
           1        1  plateau of 3  001      for example: c

        Peak 1 has 3 combinations:
          001  c
          101  a c
          011  b c
        """,
    )
  })
}

test "an open plateau is explained" with scenarios {
  with_tool(() => {
    write_file("m", "genes a b\n+1 a and b")
    expect_output(
      "peaks m",
      """
        In default, 4 combinations of 2 genes have 2 peaks, including 1 plateau.

        peak  fitness  kind               pattern  genes on
           1        1  lone peak          11       a b
           2        0  open plateau of 1  00       none

        No single change helps on an open plateau, but it ties with a neighbor that can climb.
        """,
    )
  })
}

test "the members of each plateau follow the table and its notice" with scenarios {
  with_tool(() => {
    write_file("m", "genes a b c d\n+2 a and b\n-1 c and d and a\n")
    expect_output(
      "peaks m --members",
      """
        In default, 16 combinations of 4 genes have 2 peaks, including 2 plateaus.

        peak  fitness  kind               pattern  genes on
           1        2  plateau of 3       1100     for example: a b
           2        0  open plateau of 4  00**     none (optional: c d)

        No single change helps on an open plateau, but it ties with a neighbor that can climb.

        Peak 1 has 3 combinations:
          1100  a b
          1110  a b c
          1101  a b d

        Peak 2 has 4 combinations:
          0000  none
          0010  c
          0001  d
          0011  c d
        """,
    )
  })
}

const pattern_symbols = ascii_set("01*")

fn fits(genotype: Int, pattern: Str) -> Bool {
  for gene, symbol in pattern.bytes {
    if symbol != '*' and (symbol == '1') != plain.is_on(genotype, gene) { return false }
  }

  true
}

test "the printed patterns cover every genotype with no better neighbor, and no other" (
  seed: u64,
  gene_count: GenesUpTo<7>,
) with scenarios {
  effects = plain.random_effects(seed, gene_count, 8, 2)
  heights = plain.scores(gene_count, effects)
  with_tool(() => {
    write_file("m", plain.model_text(gene_count, effects))
    output = run_command("peaks m --members --top 999").stdout

    // A pattern is the last word of 0s, 1s and stars in a row, since only names follow it.
    patterns = output.lines()
      .filter(line => line.starts_with(" "))
      .filter_map(
        line => line.words().filter(word => word.trim_chars(pattern_symbols) == "").last()
      )
    for genotype in 0..heights.size {
      expect patterns.any(pattern => fits(genotype, pattern))
        == not plain.has_better_neighbor(gene_count, heights, genotype)
    }
  })
}
