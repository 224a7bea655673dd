// What `compare` prints.
import server/scenarios { run_command, write_file }
import ../main { expect_output, refusal, with_tool }
import ../plain { GenesUpTo }

test "compare shows what vanishes and appears, and the change that explains it" with scenarios {
  with_tool(() => {
    expect_output(
      "compare bacteria.txt clean antibiotic",
      """
        In clean, 32 combinations of 5 genes have 1 peak, including 1 plateau.
        In antibiotic, 32 combinations of 5 genes have 2 peaks.

        Peaks that vanish: 1 of the 1 in clean

        peak  fitness  kind          pattern  in antibiotic              genes on
           1      104  plateau of 2  0001*    +pump helps (+9) at 00010  fast (optional: pigment)

        Peaks that appear: 2 of the 2 in antibiotic

        peak  fitness  kind       pattern  in clean            genes on
           1       90  lone peak  01101    -enzyme helps (+4)  enzyme activator pigment
           2       70  lone peak  10001    +fast helps (+4)    pump pigment

        Peaks that stay: none
        """,
    )
    expect run_command("compare bacteria.txt clean antibiotic --top 1").stdout
      .contains("activator pigment\n... and 1 more. To see them all, use --top 2.\n")
    expect run_command("compare bacteria.txt clean hot")
      == refusal(2, "there's no environment named \"hot\"; the model has clean, antibiotic")
  })
}

test "a plateau can partly vanish, or be partly new" with scenarios {
  with_tool(() => {
    write_file(
      "m",
      """
        genes a b c
        +1 a and b
        environment x
        +2 not a and not b
        environment y
        +3 not a and not b and c
        +5 always
        """,
    )
    expect_output(
      "compare m x y",
      """
        In x, 8 combinations of 3 genes have 2 peaks, including 2 plateaus.
        In y, 8 combinations of 3 genes have 2 peaks, including 1 plateau.

        Peaks that vanish: none

        Plateaus that partly vanish: 1 of the 2 in x

        peak  fitness  kind          pattern  in y                 genes on
           1        2  plateau of 2  00*      1 of them on a peak  none (optional: c)

        Peaks that appear: none

        Peaks that stay: 1 of the 2 in x

        peak  fitness  kind          pattern  in y       genes on
           2        1  plateau of 2  11*      fitness 6  a b (optional: c)
        """,
    )
    expect run_command("compare m y x").stdout.contains("Plateaus that are partly new: 1 of the 2")
  })
}

test "a plateau that vanishes is listed apart from one that partly does" with scenarios {
  with_tool(() => {
    write_file(
      "m",
      """
        genes a b c d e f
        -1 f
        environment x
        +2 a
        +2 a
        +4 not b
        -1 c
        -1 d
        +5 c and d
        environment y
        +1 a
        +3 b
        -9 a and b
        -1 c
        -1 d
        +1 e
        """,
    )
    expect_output(
      "compare m x y",
      """
        In x, 64 combinations of 6 genes have 2 peaks, including 2 plateaus.
        In y, 64 combinations of 6 genes have 2 peaks.

        Peaks that vanish: 1 of the 2 in x

        peak  fitness  kind          pattern  in y                     genes on
           1       11  plateau of 2  1011*0   -c helps (+1) at 101100  a c d (optional: e)

        Plateaus that partly vanish: 1 of the 2 in x

        peak  fitness  kind          pattern  in y                 genes on
           2        8  plateau of 2  1000*0   1 of them on a peak  a (optional: e)

        Peaks that appear: 1 of the 2 in y

        peak  fitness  kind       pattern  in x           genes on
           1        4  lone peak  010010   +a helps (+4)  b e

        Peaks that stay: none
        """,
    )
  })
}

test "each peak that appears gets the first of the changes that help most" with scenarios {
  with_tool(() => {
    write_file(
      "m",
      """
        genes a b c d e f
        -1 f
        environment x
        +2 a
        +2 a
        +4 not b
        -1 c
        -3 d
        -1 e
        environment y
        -1 a
        +3 b
        +2 c
        +1 d
        +1 e
        -9 c and d
        -9 c and e
        -9 d and e
        """,
    )
    expect_output(
      "compare m x y",
      """
        In x, 64 combinations of 6 genes have 1 peak.
        In y, 64 combinations of 6 genes have 3 peaks.

        Peaks that vanish: 1 of the 1 in x

        peak  fitness  kind       pattern  in y           genes on
           1        8  lone peak  100000   +b helps (+3)  a

        Peaks that appear: 3 of the 3 in y

        peak  fitness  kind       pattern  in x           genes on
           1        5  lone peak  011000   +a helps (+4)  b c
           2        4  lone peak  010100   +a helps (+4)  b d
           3        4  lone peak  010010   +a helps (+4)  b e

        Peaks that stay: none
        """,
    )
  })
}

test "compare says that a lone peak has become an open plateau" with scenarios {
  with_tool(() => {
    write_file("m", "genes a b\nenvironment x\n-1 a\n-1 b\nenvironment y\n+1 a and b\n")
    expect_output(
      "compare m x y",
      """
        In x, 4 combinations of 2 genes have 1 peak.
        In y, 4 combinations of 2 genes have 2 peaks, including 1 plateau.

        Peaks that vanish: none

        Peaks that appear: 1 of the 2 in y

        peak  fitness  kind       pattern  in x           genes on
           1        1  lone peak  11       -a helps (+1)  a b

        Peaks that stay: 1 of the 1 in x

        peak  fitness  kind       pattern  in y                              genes on
           1        0  lone peak  00       fitness 0, now open plateau of 1  none
        """,
    )
  })
}

test "compare gives a new kind only for the peak whose kind changes" with scenarios {
  with_tool(() => {
    write_file(
      "m",
      "genes a b c\n-5 a\n-5 b\n+13 a and b\n-1 c and a\nenvironment x\n-1 c and not a\nenvironment y\n+2 always\n",
    )
    expect_output(
      "compare m x y",
      """
        In x, 8 combinations of 3 genes have 2 peaks.
        In y, 8 combinations of 3 genes have 2 peaks, including 1 plateau.

        Peaks that vanish: none

        Peaks that appear: none

        Plateaus that are partly new: 1 of the 2 in y

        peak  fitness  kind          pattern  in x                 genes on
           2        2  plateau of 2  00*      1 of them on a peak  none (optional: c)

        Peaks that stay: 2 of the 2 in x

        peak  fitness  kind       pattern  in y                         genes on
           1        3  lone peak  110      fitness 5                    a b
           2        0  lone peak  000      fitness 2, now plateau of 2  none
        """,
    )
  })
}

test "a plateau that only grows has a new kind" with scenarios {
  with_tool(() => {
    write_file("m", "genes a b c\n+4 a\nenvironment x\n-1 c\nenvironment y\n-6 always\n")
    expect_output(
      "compare m x y",
      """
        In x, 8 combinations of 3 genes have 1 peak, including 1 plateau.
        In y, 8 combinations of 3 genes have 1 peak, including 1 plateau.

        Peaks that vanish: none

        Peaks that appear: none

        Plateaus that are partly new: 1 of the 1 in y

        peak  fitness  kind          pattern  in x                 genes on
           1       -2  plateau of 4  1**      2 of them on a peak  a (optional: b c)

        Peaks that stay: 1 of the 1 in x

        peak  fitness  kind          pattern  in y                          genes on
           1        4  plateau of 2  1*0      fitness -2, now plateau of 4  a (optional: b)
        """,
    )
  })
}

// Returns the numbers of the peaks that are listed under a title.
fn listed_under(title: Str, output: Str) -> List<Int> {
  var found = List<Int>(), is_inside = false
  for line in output.lines() {
    if line.starts_with("P") { is_inside = line.starts_with(title) }
    if is_inside and line.words().first()?.to_int() is some(number) { found.push(number) }
  }

  found
}

// Returns the numbers of the peaks in `own` by whether any members are peaks in `other`, and any
// not.
fn plain_list(
  gene_count: Int,
  own: [Int],
  other: [Int],
  any_kept: Bool,
  any_lost: Bool,
) -> List<Int> {
  var found = List<Int>()
  for index, peak in plain.peaks(gene_count, own) {
    lost = peak.members.count(member => plain.has_better_neighbor(gene_count, other, member))
    if (lost < peak.members.size) == any_kept and (lost > 0) == any_lost { found.push(index + 1) }
  }

  found
}

test "compare sorts the peaks as the plain version does" (seed: u64, gene_count: GenesUpTo<7>)
    with scenarios {
  effects = plain.random_effects(seed, gene_count, 14, 2)
  x = plain.scores(gene_count, effects[..12])
  y = plain.scores(gene_count, effects[..10] + effects[12..])
  with_tool(() => {
    write_file(
      "m",
      plain.model_text(gene_count, effects[..10])
        + "environment x\n{plain.effect_lines(gene_count, effects[10..12])}"
        + "environment y\n{plain.effect_lines(gene_count, effects[12..])}",
    )
    output = run_command("compare m x y --top 999").stdout
    expect listed_under("Peaks that vanish", output) == plain_list(gene_count, x, y, false, true)
    expect listed_under("Plateaus that partly", output) == plain_list(gene_count, x, y, true, true)
    expect listed_under("Peaks that stay", output) == plain_list(gene_count, x, y, true, false)
    expect listed_under("Peaks that appear", output) == plain_list(gene_count, y, x, false, true)
    expect listed_under("Plateaus that are", output) == plain_list(gene_count, y, x, true, true)
  })
}
