// What `climb` prints.
import server/scenarios { run_command, write_file }
import ../main { expect_output, with_tool }
import ../plain { GenesUpTo }

test "climb shows the steps, and why they stop on a lesser peak" with scenarios {
  with_tool(() => {
    expect_output(
      "climb bacteria.txt -e antibiotic --from fast",
      """
        In antibiotic, 32 combinations of 5 genes have 2 peaks.

        The steepest path, which always takes the change that helps most:

        step  change    gain  fitness  pattern  genes on
           0  ancestor             58  00010    fast
           1  +pump       +9       67  10010    pump fast
           2  -fast       +2       69  10000    pump
           3  +pigment    +1       70  10001    pump pigment

        It's stuck on peak 2 (lone peak), 20 below the top.
        These 3 changes together would reach the top, at 01101, but none helps alone:

        change      gain alone
        -pump               -9
        +enzyme            -24
        +activator          -2

        Uphill paths from this ancestor reach 1 of 2 peaks, and the top is out of reach.

        peak  fitness  kind       a shortest uphill path
           2       70  lone peak  start 58, +pigment 59, -fast 61, +pump 70
        """,
    )
  })
}

test "a stuck climb is pointed to the nearer of two tops" with scenarios {
  with_tool(() => {
    write_file(
      "m",
      """
        genes a b c d e
        -1 a
        -1 b
        -1 c
        -1 d
        -2 e
        +8 a and b and c and not d and not e
        +8 d and e and not a and not b and not c
        """,
    )
    expect_output(
      "climb m --from a",
      """
        In default, 32 combinations of 5 genes have 3 peaks.

        The steepest path, which always takes the change that helps most:

        step  change    gain  fitness  pattern  genes on
           0  ancestor             -1  10000    a
           1  -a          +1        0  00000    none

        It's stuck on peak 3 (lone peak), 5 below the top.
        These 2 changes together would reach the top, at 00011, but none helps alone:

        change  gain alone
        +d              -1
        +e              -2

        Uphill paths from this ancestor reach 1 of 3 peaks, and the top is out of reach.

        peak  fitness  kind       a shortest uphill path
           3        0  lone peak  start -1, -a 0
        """,
    )
  })
}

test "climb shows a path to each peak within reach" with scenarios {
  with_tool(() => {
    output = run_command("climb bacteria.txt -e antibiotic --from 01010").stdout
    expect output.ends_with("""
      It ends on peak 1 (lone peak), and nothing is higher.

      Uphill paths from this ancestor reach 2 of 2 peaks, including the top.

      peak  fitness  kind       a shortest uphill path
         1       90  lone peak  start 54, +pigment 55, -fast 57, +activator 90
         2       70  lone peak  start 54, +pigment 55, -fast 57, -enzyme 61, +pump 70

      """)
    expect run_command("climb bacteria.txt -e antibiotic --from enzyme,fast").stdout == output
    expect run_command("climb bacteria.txt -e antibiotic --from 01010 --top 1").stdout
      .ends_with("+activator 90\n... and 1 more. To see them all, use --top 2.\n")
  })
}

test "a peak that ties with the highest counts as the top" with scenarios {
  with_tool(() => {
    write_file("m", "genes a b\n+1 a and b\n+1 not a and not b")
    output = run_command("climb m --from a,b").stdout
    expect output.contains("It ends on peak 2 (lone peak), and nothing is higher.")
    expect output.contains("reach 1 of 2 peaks, including the top.")
  })
}

// Replays a printed path such as "start 5, +g1 7", checks each fitness, and returns its genotypes.
fn replay(printed: Str, ancestor: Int, heights: [Int]) -> List<Int> {
  var path = List<Int>(), here = ancestor
  for step in printed.split(',') {
    [change, fitness] = step.words().list() else panic("expected a change and a fitness")
    if change != "start" {
      gene = change[2..].to_int() else panic("expected a gene's number")
      expect plain.is_on(here, gene) == change.starts_with("-")
      here = plain.neighbor(here, gene)
    }

    expect fitness == "{heights[here]}"
    path.push(here)
  }

  path
}

test "the printed paths go uphill, to every peak that the plain version reaches" (
  seed: u64,
  gene_count: GenesUpTo<7>,
  start: u8,
) with scenarios {
  effects = plain.random_effects(seed, gene_count, 20, 4)
  heights = plain.scores(gene_count, effects)
  ancestor = Int(start) % heights.size
  from = List.filled_by(gene_count, gene => "{Int(plain.is_on(ancestor, gene))}").join("")
  steps = plain.steps_from(gene_count, heights, ancestor)
  within_reach =
    plain.peaks(gene_count, heights).filter(peak => peak.members.any(g => steps.has(g)))
  with_tool(() => {
    write_file("m", plain.model_text(gene_count, effects))
    output = run_command("climb m --from {from} --top 999").stdout
    printed = output.lines().filter_map(line => line.cut_text("  start ").1)
    expect printed.size == within_reach.size
    for index, peak in within_reach {
      path = replay("start {printed[index]}", ancestor, heights)
      expect plain.is_uphill(gene_count, heights, path) and peak.members.has(path[path.size - 1])
      expect peak.members.filter_map(member => steps.get(member)).min() == path.size - 1
    }

    expect output.contains("including the top") == (heights.max() == within_reach[0].fitness)
  })
}
