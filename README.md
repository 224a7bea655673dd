# Fitness Landscape Classroom

`landscape` scores every combination of up to twenty genes, finds the peaks where no single change helps, and shows why evolution can get stuck on a lesser one. On the twenty-gene example, with its million combinations, a report takes about 1 ms and 3 MB.

    stet build -o tmp/landscape

## Describe the genes
A model is a text file. This is examples/bacteria.txt without its comments, which start with `#`:

    genes pump enzyme activator fast pigment

    100 always
     -3 pump
     -4 enzyme
     -2 activator
     +4 fast

    environment clean

    environment antibiotic
    -40 always
    +12 pump
    +35 enzyme and activator
    -20 pump and enzyme
     -6 fast
     +1 pigment

Each effect is a whole number and a condition: `always`, or genes joined by `and`. Write `not fast` for a gene that has to be off. A combination's fitness is the sum of the effects whose conditions it meets. The effects above the first `environment` apply in all of them.

## Explore it
    tmp/landscape peaks examples/bacteria.txt -e antibiotic
    tmp/landscape climb examples/bacteria.txt -e antibiotic --from fast
    tmp/landscape compare examples/hare.txt snow thaw
    tmp/landscape scores examples/hare.txt -e desert > tmp/desert.csv

| Command | What it shows |
|-|-|
| `peaks` | The peaks, from the highest down. `--members` also lists each combination on a plateau. |
| `climb` | The steepest path from an ancestor, why it stops, and a shortest uphill path to each peak within reach. `--from` takes the genes that are on (`pump,fast`) or a pattern (`10010`). Without it, all are off. |
| `compare` | Which peaks vanish, appear or stay when the first environment changes to the second. |
| `scores` | Every combination's fitness, as CSV. |

Without `-e`, the model's first environment is used. A list of peaks has ten rows, unless `--top N` asks for another number. The `climb` above prints, in part:

    step  change    gain  fitness  pattern  genes on
       0  ancestor             58  00010    fast
       1  +pump       +9       67  10010    pump fast
       2  -fast       +2       69  10000    pump
       3  +pigment    +1       70  10001    pump pigment

    It's stuck on peak 2 (lone peak), 20 below the top.
    These 3 changes together would reach the top, at 01101, but none helps alone:

    change      gain alone
    -pump               -9
    +enzyme            -24
    +activator          -2

A pattern has a digit for each gene, in the model's order, and `*` means either. `+pump` turns that gene on, and `-pump` turns it off. A *lone peak* is higher than all of its neighbors. A *plateau* is a group of neighbors that tie, where no single change helps. It's *open* if it also ties with a neighbor that can climb, so that drift could find a way off it.

The exit code is 1 for a mistake in the model, 2 for a wrong argument or a file that can't be read, and 3 if output was lost.

## What's proved
Given the scores, for any landscape:
- Every step on a reported path changes exactly one gene and strictly raises fitness. The steepest path starts at the ancestor, and stops only where no single change helps.
- The peak search returns every combination that has no better neighbor, and no other. That includes the vector code that compares neighbors.
- A peak is classed as vanishing exactly when each of its combinations has a better neighbor in the other environment, and as staying exactly when none has.

The proofs cover runs that finish. Index and overflow checks that aren't proved are made at run time, except in scoring. Its sums may wrap on their way, and come out exact because the type was chosen to hold every score. That choice is only tested.

## What's only tested
These are compared with plain versions, on generated models:
- The scores, and the choice of 16, 32 or 64 bits to keep them in. test/twenty_genes.py also compares all 1,048,576 scores of three models, with their peaks and paths, on the built program.
- Joining ties into plateaus, telling whether one is open, and ranking the peaks.
- That the steepest path takes the best change, that the other paths are shortest, and that no peak within reach is missed.
- That `compare` gives each environment its own scores in the table that they share, and names the change that helps most.
- Reading a model, both plainly and by the quick path, and turning the results into the printed reports.

## How it's fast
A command is short enough that starting threads or touching fresh memory would take most of its time. So it runs on one core, and keeps one table of scores, in the narrowest type that holds them.

- src/quick_effects.stet matches each line against the genes of the line before, a vector at a time. It leaves any unusual line to the plain reader.
- src/scoring.stet adds each effect to a row of 32 scores under a mask, and then spreads the rows by subset sums, at a cost that hardly depends on the number of effects.
- src/summits.stet compares 64 combinations at a time with their best neighbors, and drops a block as soon as all of it is beaten.
- src/reach.stet first follows only the paths that never undo a change, which takes one pass and reaches most peaks. It goes further only for the peaks that are left.
- src/scores_csv.stet scores 8,192 combinations at a time, and never holds the rest.

`bench/homework.py tmp/landscape` times a class's homework, of 480 commands on 40 twenty-gene models. With two builds, it also checks that they print the same. It takes about 1.3 s, of which a third is the system writing 40 files of 46 MB, and no command needs more than 5 MB.
