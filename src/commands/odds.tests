// What `odds` prints.
import server/scenarios { run_command, write_file }
import ../main { expect_output, weather, with_tool }

test "odds picks changes in proportion to their gains" with scenarios {
  with_tool(() => {
    expect_output(
      "odds bacteria.txt -e antibiotic --from activator",
      """
        In antibiotic, evolution can end on 2 of 2 peaks. The chance of the top is 91.9%.

        peak  chance  fitness  kind       pattern  genes on
           1   91.9%       90  lone peak  01101    enzyme activator pigment
           2    8.1%       70  lone peak  10001    pump pigment
        """,
    )
  })
}

test "odds breaks a steepest tie as climb does, and counts both tops" with scenarios {
  with_tool(() => {
    write_file("m", "genes a b c\n+2 a\n+2 b\n+1 c\n-5 a and b\n-5 a and c\n-5 b and c\n")
    expect_output(
      "odds m --from-all --rule steepest",
      """
        In default, evolution can end on 3 of 3 peaks. The chance of the top is 87.5%.

        peak  chance  fitness  kind       pattern  genes on
           2   50.0%        2  lone peak  010      b
           1   37.5%        2  lone peak  100      a
           3   12.5%        1  lone peak  001      c
        """,
    )
  })
}

test "odds lists an ending however tiny its chance" with scenarios {
  with_tool(() => {
    write_file(
      "m",
      """
        genes a b c
        +1 a
        +1000000000000000000 b and not a
        +2000000000000000000 a and c and not b
        -1 a and b
        -1 c
        """,
    )
    expect_output(
      "odds m",
      """
        In default, evolution can end on 2 of 2 peaks. The chance of the top is <0.1%.

        peak  chance              fitness  kind       pattern  genes on
           2  >99.9%  1000000000000000000  lone peak  010      b
           1   <0.1%  2000000000000000000  lone peak  101      a c
        """,
    )
  })
}

test "odds counts the rows that it leaves out" with scenarios {
  with_tool(() => {
    write_file("m", "genes a b c\n+1 a\n+2 b\n-9 a and b\n+1 b and c\n+5 a and c\n")
    expect_output(
      "odds m --top 1",
      """
        In default, evolution can end on 2 of 2 peaks. The chance of the top is 33.3%.

        peak  chance  fitness  kind       pattern  genes on
           2   66.7%        3  lone peak  011      b c
        ... and 1 more. To see them all, use --top 2.
        """,
    )
  })
}

test "equal chances that are halfway both round up, and go by peak number" with scenarios {
  with_tool(() => {
    write_file(
      "m",
      "genes a b c\n+1 a and not b and not c\n+1 b and not a and not c\n+78 c and not a and not b\n",
    )
    expect_output(
      "odds m",
      """
        In default, evolution can end on 3 of 4 peaks. The chance of the top is 97.5%.

        peak  chance  fitness  kind       pattern  genes on
           1   97.5%       78  lone peak  001      c
           2    1.3%        1  lone peak  100      a
           3    1.3%        1  lone peak  010      b
        """,
    )
  })
}

test "a halfway chance of the top rounds up" with scenarios {
  with_tool(() => {
    write_file("m", "genes a b c d\n+3 a\n-4 d\n-1 a and d\n+4 b and c\n+3 b and d\n")
    expect_output(
      "odds m --from-all --rule equal",
      """
        In default, evolution can end on 2 of 2 peaks. The chance of the top is 81.3%.

        peak  chance  fitness  kind               pattern  genes on
           1   81.3%        7  lone peak          1110     a b c
           2   18.8%        3  open plateau of 1  1000     a

        No single change helps on an open plateau, but it ties with a neighbor that can climb.
        """,
    )
  })
}

test "exactly 0.05% and 99.95% round up too" with scenarios {
  with_tool(() => {
    write_file("m", "genes a b\n+1 a and not b\n+1999 b and not a\n")
    expect_output(
      "odds m",
      """
        In default, evolution can end on 2 of 2 peaks. The chance of the top is >99.9%.

        peak  chance  fitness  kind       pattern  genes on
           1  >99.9%     1999  lone peak  01       b
           2    0.1%        1  lone peak  10       a
        """,
    )
  })
}

test "a halfway chance still rounds up at the end of 200 environments" with scenarios {
  with_tool(() => {
    write_file(
      "m",
      """
        genes a b c d e
        +1 a and not b and not c
        +1 b and not a and not c
        +78 c and not a and not b
        environment split
        +1 d and not e
        +2 e and not d
        environment join
        -1 d
        -1 e
        """,
    )
    output = run_command("odds m -e split,join{",split,join".repeat(99)}").stdout
    rows =
      "2    1.3%        1  lone peak  10000    a\n   3    1.3%        1  lone peak  01000    b\n"
    expect output.count(rows) == 100
  })
}

test "odds has a section for each environment of a series" with scenarios {
  with_tool(() => {
    expect_output(
      "odds bacteria.txt -e antibiotic,clean,antibiotic --from-all --rule equal",
      """
        In antibiotic, evolution can end on 2 of 2 peaks. The chance of the top is 50.0%.

        peak  chance  fitness  kind       pattern  genes on
           1   50.0%       90  lone peak  01101    enzyme activator pigment
           2   50.0%       70  lone peak  10001    pump pigment

        Then in clean, evolution can end on 1 of 1 peak. The chance of the top is 100%.

        peak  chance  fitness  kind          pattern  genes on
           1    100%      104  plateau of 2  0001*    fast (optional: pigment)

        Then in antibiotic, evolution can end on 1 of 2 peaks. The chance of the top is 0%.

        peak  chance  fitness  kind       pattern  genes on
           2    100%       70  lone peak  10001    pump pigment
        """,
    )
  })
}

test "a lineage enters the next environment from its own place on a plateau" with scenarios {
  with_tool(() => {
    write_file("m", weather)
    expect_output(
      "odds m -e calm,storm",
      """
        In calm, evolution can end on 1 of 1 peak. The chance of the top is 100%.

        peak  chance  fitness  kind          pattern  genes on
           1    100%        3  plateau of 3  10       for example: a

        Then in storm, evolution can end on 2 of 2 peaks. The chance of the top is 50.0%.

        peak  chance  fitness  kind       pattern  genes on
           1   50.0%        5  lone peak  10       a
           2   50.0%        2  lone peak  01       b
        """,
    )
  })
}

test "each section has its own notices" with scenarios {
  with_tool(() => {
    write_file("m", "genes a b\n+1 a and b")
    open = """
      default, evolution can end on 2 of 2 peaks. The chance of the top is 75.0%.

      peak  chance  fitness  kind               pattern  genes on
         1   75.0%        1  lone peak          11       a b
         2   25.0%        0  open plateau of 1  00       none

      No single change helps on an open plateau, but it ties with a neighbor that can climb.
      """
    expect_output("odds m -e default,default --from-all", "In {open}\n\nThen in {open}")

    short = """
      default, evolution can end on 2 of 2 peaks. The chance of the top is 75.0%.

      peak  chance  fitness  kind       pattern  genes on
         1   75.0%        1  lone peak  11       a b
      ... and 1 more. To see them all, use --top 2.
      """
    expect_output("odds m -e default,default --from-all --top 1", "In {short}\n\nThen in {short}")
  })
}
