# Fitness Landscape Classroom

`landscape` scores every combination of up to twenty genes, finds the peaks where no single change helps, and shows why evolution can get stuck on a lesser one. On the twenty-gene example, with its million combinations, a report takes about 1 ms and 3 MB, apart from `odds`, which takes up to about half a second and 30 MB.

    stet build -o tmp/landscape

## Describe the genes
A model is a text file in UTF-8. This is examples/bacteria.txt without its comments, which start with `#`:

    genes pump enzyme activator fast pigment

    100 always
     -3 pump
     -4 enzyme
     -2 activator
     +4 fast

    environment clean

    environment antibiotic
    -40 always
    +12 pump
    +35 enzyme and activator
    -20 pump and enzyme
     -6 fast
     +1 pigment

Each effect is a whole number and a condition: `always`, or genes joined by `and`. Write `not fast` for a gene that has to be off. A combination's fitness is the sum of the effects whose conditions it meets. The effects above the first `environment` apply in all of them.

A gene can't be named `fitness`, which is kept for the score. `Fitness` and `fitness_cost` are good names, and an environment may be named `fitness`. Names are compared byte for byte, so the two ways of typing `é`, as one character or as `e` and an accent, make different names.

## Explore it
    tmp/landscape peaks examples/bacteria.txt -e antibiotic
    tmp/landscape climb examples/bacteria.txt -e antibiotic --from fast
    tmp/landscape odds examples/bacteria.txt -e antibiotic --from activator
    tmp/landscape compare examples/hare.txt snow thaw
    tmp/landscape scores examples/hare.txt -e desert > tmp/desert.csv

| Command | What it shows |
|-|-|
| `peaks` | The peaks, from the highest down. `--members` also lists each combination on a plateau. |
| `climb` | The steepest path from an ancestor, why it stops, and a shortest uphill path to each peak within reach. `--from` takes the genes that are on (`pump,fast`) or a pattern (`10010`). Without it, all are off. |
| `odds` | The chance of ending on each peak, in one environment or through a series of them. |
| `compare` | Which peaks vanish, appear or stay when the first environment changes to the second. |
| `scores` | Every combination's fitness, as CSV, in one environment or in several side by side. |

Without `-e`, the model's first environment is used. A list of peaks has ten rows, unless `--top N` asks for another number. An option that's given twice is refused, even with the same value, and `-e` and `--environment` are one option. The `climb` above prints, in part:

    step  change    gain  fitness  pattern  genes on
       0  ancestor             58  00010    fast
       1  +pump       +9       67  10010    pump fast
       2  -fast       +2       69  10000    pump
       3  +pigment    +1       70  10001    pump pigment

    It's stuck on peak 2 (lone peak), 20 below the top.
    These 3 changes together would reach the top, at 01101, but none helps alone:

    change      gain alone
    -pump               -9
    +enzyme            -24
    +activator          -2

A pattern has a digit for each gene, in the model's order, and `*` means either. `+pump` turns that gene on, and `-pump` turns it off. A *lone peak* is higher than all of its neighbors. A *plateau* is a group of neighbors that tie, where no single change helps. It's *open* if it also ties with a neighbor that can climb, so that drift could find a way off it.

In `compare`, a peak that stays is shown with its fitness in the second environment. If the peak that holds its combinations there is of another kind, or just another size, that's shown too, as in `fitness 0, now open plateau of 1`.

The exit code is 1 for a mistake in the model, 2 for a wrong argument or a file that can't be read, and 3 if a report couldn't be written in full. A byte that isn't UTF-8 is a mistake in the model, even in a comment, and is pointed out with its line. A pipe that closes early, as with `| head`, ends the command quietly with 141.

When a message quotes a word of the model, or a gene or environment from the command line, it spells out each Unicode format character (category Cf) and each space but the plain one (Zs). So a zero-width space that's pasted after `a` shows as `"a<U+200B>"`. Only those two categories are shown this way, so another invisible character, such as a variation selector, or a letter that looks like another, can still hide.

## Work out the odds
    odds MODEL [-e ENV,ENV,...] [--from GENES | --from-all] [--rule gain|equal|steepest] [--top N]

A lineage takes one change after another, each raising its fitness, until none helps. `--from` is as in `climb`, and with `--from-all` every combination is equally likely to be the ancestor. The chances are worked out and never sampled, so every run prints the same.

| `--rule` | How a lineage picks among the changes that help |
|-|-|
| `gain` | In proportion to their gains. This is the default. |
| `equal` | All are equally likely. |
| `steepest` | As the steepest path of `climb` does. Of those that help most, it takes the gene that's named first. |

In a series, a lineage enters each environment from the very combination where it stopped in the last. Here a break from the antibiotic steers every lineage onto the lesser peak:

    tmp/landscape odds examples/bacteria.txt -e antibiotic,clean,antibiotic --from-all --rule equal

    In antibiotic, evolution can end on 2 of 2 peaks. The chance of the top is 50.0%.

    peak  chance  fitness  kind       pattern  genes on
       1   50.0%       90  lone peak  01101    enzyme activator pigment
       2   50.0%       70  lone peak  10001    pump pigment

    Then in clean, evolution can end on 1 of 1 peak. The chance of the top is 100%.

    peak  chance  fitness  kind          pattern  genes on
       1    100%      104  plateau of 2  0001*    fast (optional: pigment)

    Then in antibiotic, evolution can end on 1 of 2 peaks. The chance of the top is 0%.

    peak  chance  fitness  kind       pattern  genes on
       2    100%       70  lone peak  10001    pump pigment

A table has only the peaks where a lineage can stop, from the highest printed chance down, and then by peak number. The top is all the peaks of the highest fitness together. `0%` means impossible and `100%` means certain. Any other chance is rounded to a tenth of a percent, or shown as `<0.1%` or `>99.9%`.

A chance that's exactly halfway between two tenths rounds up, so 1 in 80 prints as `1.3%`, exactly 0.05% as `0.1%`, and exactly 99.95% as `>99.9%`. That holds in any series of up to 200 environments. A chance that's at most two billionths below halfway may count as halfway.

## Put environments side by side
    scores MODEL [-e ENV,ENV,...]

With one environment, the CSV's last column is `fitness`. With two or more, each has a column under its own name, in the order given, so a trade-off can be plotted from one file. This one starts:

    tmp/landscape scores examples/bacteria.txt -e clean,antibiotic

    pump,enzyme,activator,fast,pigment,clean,antibiotic
    0,0,0,0,0,100,60
    1,0,0,0,0,97,69
    0,1,0,0,0,96,56
    1,1,0,0,0,93,45

An unknown or empty name is refused, with exit code 2 and no CSV. No two columns may have the same name, so a list is also refused if it names an environment twice, or has one that's named like a gene. Such an environment can still be printed alone.

## What's proved
These rules hold for any genes and effects, once they've been read. Two jobs that they all rely on are only tested: giving each calculation the environments, ancestor and rule that you asked for, and turning its answer into text. Any other gap is named beside its rule.

- **Scores.** Every combination's score is exactly the sum of the effects that apply to it, in every command and in each environment of a list.
- **Rows.** `scores` goes through every combination once, in order, however many environments you list. That each comes out as one line, with the right genes and with each score under the right heading, is only tested.
- **Columns.** No two columns of the CSV are given the same name. The check for this refuses a list exactly when a name would repeat, and never refuses one environment alone. That no name has a comma or a quote is only tested.
- **Peaks.** Every combination that has no better neighbor is on exactly one peak, and no other combination is on any. The peaks are in order of fitness, and all of a peak's members have its fitness. The order of peaks that tie is only tested.
- **Plateaus.** Neighbors that are both peaks are always on one plateau, which is open exactly when a member ties with a neighbor that can climb. A lone peak is higher than all of its neighbors. A plateau's size and pattern are only tested, and so is keeping apart peaks that tie but aren't joined.
- **Paths.** Every step on a reported path changes exactly one gene and strictly raises fitness. The steepest path starts at the ancestor, always takes a change that helps most, and stops only where none helps. Each of the other paths runs from the ancestor to the peak that it's listed beside. Those are checked step by step on every run, so `climb` would crash rather than show a false one. That one is always found, and is a shortest, is only tested.
- **Reach.** A peak is called out of reach only if no uphill path leads there. So the count of peaks within reach is never too low, and the top is never wrongly called out of reach. That the count is never too high, and that "including the top" is right, are only tested.
- **Comparing.** Each environment's peaks are found in its own scores. A peak vanishes or appears exactly when each of its combinations has a better neighbor in the other environment, and stays exactly when none has. For a peak that stays, the new fitness and kind are taken from the peak that holds its first combination. That the same peak holds the rest, putting each peak under the right heading, and the remark beside it, including when it gives a new kind, are only tested.
- **Endings.** In each environment, `odds` counts a peak as an ending exactly when a lineage that enters it can stop there under the rule, however tiny its chance.
- **Chances.** After every environment, the peaks' chances add up to exactly 100% before they're rounded for printing. Each peak's chance is the sum over the paths that end there (src/by_hand.stet). Each environment adds an error of at most five trillionths. While the error is at most a billionth, the true chance is rounded as described above, with halfway going up. That 200 environments stay within that billionth comes from adding up their errors by hand, and one such series is tested. The endings are in order of their rounded chances, and then of their peak numbers. The chance of the top, and when `0%` or `100%` is printed, are only tested.

A model's usual lines go to a quick reader, and the rest to a plain one. Only three things are proved about reading:
- A model always has an environment.
- No gene has another's name, or is named `fitness`.
- Any effect that the quick reader takes is just what its line says, with known genes and none twice (src/usual_lines.stet). That no effect is dropped, and that each goes to the right environments, are only tested.

The proofs don't rule out a crash, or a run that never ends. An index, a sum or a condition that isn't proved safe is checked as the command runs, and stops it if it's wrong. The longer proofs are in src/proofs/.

## What's only tested
- All that the proofs above leave out, and turning results into text. The whole of each report is compared with a plain version's, on generated models (src/plain_reports.tests). That includes the nearest top that a stuck climb is pointed to, and the notice of rows that were left out.
- The plain reader and the mistakes that it reports, cutting a file into pieces and lines, and choosing the environment and the ancestor. The two readers are compared on generated models, on every one-byte change to two usual lines, and on every condition of up to five words from a small set. Both are tried with each of Unicode's line breaks at the end of each kind of line. That the first mistake is the one pointed out is tried on generated models with bytes that aren't UTF-8.
- The words that messages quote. Every format character is tried in each kind of word of a model and in each kind of name on the command line, where every space but the plain one is tried too.
- That an option which is given twice is refused. Each option of each command is tried, apart from `--help`, which just prints the help.
- The built program, with its real vector instructions. test/twenty_genes.py compares all 1,048,576 scores of three models with a plain version's, along with their peaks and paths, and those of a fourth in three environments side by side. test/twenty_odds.py compares the odds through two environments that have thousands of peaks.

## How it's fast
A command is short enough that starting threads or touching fresh memory would take most of its time. So it runs on one core, and keeps one table of scores, in the narrowest type that holds them.

- src/quick_effects.stet matches each line against the genes of the line before, a vector at a time. It leaves any unusual line to the plain reader.
- src/scoring.stet adds each effect to a row of 32 scores under a mask, and then spreads the rows by subset sums, at a cost that hardly depends on the number of effects.
- src/summits.stet compares 64 combinations at a time with their best neighbors, and drops a block as soon as all of it is beaten.
- src/reach.stet first follows only the paths that never undo a change, which takes one pass and reaches most peaks. It goes further only for the peaks that are left.
- src/lineages.stet never lists the paths. It visits each combination once, from the lowest up, and divides its chance among its neighbors. With twenty genes and thousands of peaks, `--from-all` takes about 0.5 s for each environment, or 0.7 s if the scores need 64 bits.
- src/scores_csv.stet scores 8,192 combinations at a time, and never holds the rest. Twenty genes in three environments take about 12 ms, or 0.1 s if the scores have more than eight digits.

`bench/homework.py tmp/landscape` times a class's homework, of 480 commands on 40 twenty-gene models. With two builds, it also checks that they print the same. It takes about 1.3 s, of which a third is the system writing 40 files of 46 MB, and no command needs more than 5 MB.

## How much memory `scores` takes
Its memory grows with the number of environments in the list, times the effects of each, since each has its own copy of the shared ones. It also grows with the size of the scores, which take 16, 32 or 64 bits, and with the `not`s in a condition: each one on genes 6 to 13 can double what that effect takes. These were measured with twenty genes:

| Shared effects | Environments | Memory |
|-|-:|-:|
| 20, each on one gene | 1 | 1 MB |
| | 100 | 5 MB |
| | 1,000 | 37 MB |
| 10,240, each on nine genes | 1 | 2 MB |
| | 100 | 102 MB |
| | 1,000 | 1.1 GB |
| 2,187 of twelve digits, each with genes 6 to 13 off and a different condition on genes 14 to 20 | 1 | 141 MB |
| | 10 | 1.4 GB |
