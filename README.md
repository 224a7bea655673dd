# Fitness Landscape Classroom

`landscape` shows students why evolution can get stuck. You describe up to twenty genes that are either on or off, with their benefits and costs, and it scores the fitness of every combination.

Evolution changes one gene at a time here, and only keeps a change that raises fitness. Two combinations that differ in one gene are *neighbors*. A *peak* is a combination with no fitter neighbor, so evolution stops there, even if another peak is higher. Neighboring peaks always tie, and together they make a *plateau*, which counts as one peak. It's *open* if it also ties with a neighbor that can climb. A *lone peak* is higher than all of its neighbors. The peaks of the highest fitness are *the top*.

## Watch evolution get stuck
A model is a text file in UTF-8. This is examples/bacteria.txt without its comments, which start with `#`:

    genes pump enzyme activator fast pigment

    100 always
     -3 pump
     -4 enzyme
     -2 activator
     +4 fast

    environment clean

    environment antibiotic
    -40 always
    +12 pump
    +35 enzyme and activator
    -20 pump and enzyme
     -6 fast
     +1 pigment

Each effect is a whole number and a condition: `always`, or genes joined by `and`. Write `not fast` for a gene that has to be off. A combination's fitness is the sum of the effects whose conditions it meets. The effects above the first `environment` apply in all of them.

Build the program, and list the peaks under the antibiotic:

    $ stet build -o tmp/landscape
    $ tmp/landscape peaks examples/bacteria.txt -e antibiotic
    In antibiotic, 32 combinations of 5 genes have 2 peaks.

    peak  fitness  kind       pattern  genes on
       1       90  lone peak  01101    enzyme activator pigment
       2       70  lone peak  10001    pump pigment

A pattern has a digit for each gene, in the model's order, with 1 for on. Now follow an ancestor that has only `fast` on. In a path, `+pump` turns that gene on, and `-pump` turns it off.

    $ tmp/landscape climb examples/bacteria.txt -e antibiotic --from fast
    In antibiotic, 32 combinations of 5 genes have 2 peaks.

    The steepest path, which always takes the change that helps most:

    step  change    gain  fitness  pattern  genes on
       0  ancestor             58  00010    fast
       1  +pump       +9       67  10010    pump fast
       2  -fast       +2       69  10000    pump
       3  +pigment    +1       70  10001    pump pigment

    It's stuck on peak 2 (lone peak), 20 below the top.
    These 3 changes together would reach the top, at 01101, but none helps alone:

    change      gain alone
    -pump               -9
    +enzyme            -24
    +activator          -2

    Uphill paths from this ancestor reach 1 of 2 peaks, and the top is out of reach.

    peak  fitness  kind       a shortest uphill path
       2       70  lone peak  start 58, +pigment 59, -fast 61, +pump 70

The pump helps at once, so it evolves. The enzyme would be the better defense, but it's useless without its activator, so no single change leads toward it.

## The commands
| Command | What it shows |
|-|-|
| `peaks MODEL` | The peaks, from the highest down. `--members` also lists each combination on a plateau. |
| `climb MODEL` | The steepest path from an ancestor, why it stops, and a shortest uphill path to each peak within reach. |
| `compare MODEL BEFORE AFTER` | Which peaks vanish, appear or stay when one environment changes to another. |
| `odds MODEL` | The chance of ending on each peak, in one environment or through a series of them. |
| `scores MODEL` | Every combination's fitness, as CSV. |

`-e` chooses the environment, which is otherwise the model's first. `--from` gives the ancestor, as the genes that are on (`pump,fast`) or as a pattern (`10010`). Without it, all the genes start off. A list of peaks has ten rows, unless `--top N` asks for another number.

### Change the environment
examples/hare.txt has twenty genes. This shows what a thaw does to its peaks:

    $ tmp/landscape compare examples/hare.txt snow thaw

A peak that vanishes or appears is shown with the change that helps most in the other environment. One that stays is shown with its new fitness. If the peak that now holds its combinations is of another kind or size, that's shown too, as in `fitness 2, now plateau of 2`.

### Work out the odds
A *lineage* takes one helpful change after another, until none is left. `odds` works out how likely it is to stop on each peak. Nothing is sampled, so every run prints the same. With `--from-all` in place of `--from`, every combination is equally likely to be the ancestor.

| `--rule` | How a lineage picks among the changes that help |
|-|-|
| `gain` | It picks in proportion to their gains. This is the default. |
| `equal` | All are equally likely. |
| `steepest` | It takes the one that helps most, as `climb` does. |

In a series of environments, a lineage enters each from the very combination where it stopped in the last. Here a break from the antibiotic steers every lineage onto the lesser peak. The `*` in a pattern means either on or off.

    $ tmp/landscape odds examples/bacteria.txt -e antibiotic,clean,antibiotic --from-all --rule equal
    In antibiotic, evolution can end on 2 of 2 peaks. The chance of the top is 50.0%.

    peak  chance  fitness  kind       pattern  genes on
       1   50.0%       90  lone peak  01101    enzyme activator pigment
       2   50.0%       70  lone peak  10001    pump pigment

    Then in clean, evolution can end on 1 of 1 peak. The chance of the top is 100%.

    peak  chance  fitness  kind          pattern  genes on
       1    100%      104  plateau of 2  0001*    fast (optional: pigment)

    Then in antibiotic, evolution can end on 1 of 2 peaks. The chance of the top is 0%.

    peak  chance  fitness  kind       pattern  genes on
       2    100%       70  lone peak  10001    pump pigment

### Plot the scores
With one environment, the CSV's last column is `fitness`. With two or more, each has a column under its own name, in the order given.

    $ tmp/landscape scores examples/bacteria.txt -e clean,antibiotic | head -4
    pump,enzyme,activator,fast,pigment,clean,antibiotic
    0,0,0,0,0,100,60
    1,0,0,0,0,97,69
    0,1,0,0,0,96,56

## What's proved
Stet, the language that this is written in, proves these rules for any genes and effects, once they've been read. The next section has what they leave out, under the same names.

- **Scores.** Every combination's score is exactly the sum of the effects that apply to it, in every command and in each environment of a list.
- **The CSV.** `scores` goes through every combination once, in order, however many environments you list. No two columns are given the same name. The check for that refuses a list exactly when a name would repeat, and never refuses one environment alone.
- **Peaks.** Every combination that has no better neighbor is on exactly one peak, and no other combination is on any. The peaks are in order of fitness, and all of a peak's members have its fitness.
- **Plateaus.** Neighbors that are both peaks are always on one plateau. It's called open exactly when a member ties with a neighbor that can climb. A lone peak is higher than all of its neighbors.
- **Paths.** Every step on a reported path changes exactly one gene and strictly raises fitness. The steepest path starts at the ancestor, always takes a change that helps most, and stops only where none helps. Each of the other paths runs from the ancestor to the peak that it's listed beside. Those are checked step by step on every run, so `climb` would crash rather than show a false one.
- **Reach.** A peak is called out of reach only if no uphill path leads there. So the count of peaks within reach is never too low, and the top is never wrongly called out of reach.
- **Comparing.** Each environment's peaks are found in its own scores. A peak vanishes or appears exactly when each of its combinations has a better neighbor in the other environment, and stays exactly when none has. For a peak that stays, the new fitness and kind are taken from the peak that holds its first combination.
- **Endings.** In each environment, `odds` counts a peak as an ending exactly when a lineage that enters that environment can stop there under the rule, however tiny its chance. The endings are in order of their rounded chances, and then of their peak numbers.
- **Chances.** After every environment, the peaks' chances add up to exactly 100% before they're rounded. Each is the sum over the paths that end there, and each environment adds an error of at most five trillionths. While the error is at most a billionth, the true chance is rounded to a tenth of a percent, with halfway going up. A chance that's at most two billionths below halfway may count as halfway.
- **Reading.** A model always has an environment, and no gene has another's name or is named `fitness`. A model's usual lines go to a quick reader, and the rest to a plain one. Any effect that the quick reader takes is just what its line says, with known genes and none twice.

## What's only tested
Every rule above relies on two jobs that are only tested: giving each calculation the environments, ancestor and rule that you asked for, and turning its answer into text. Nor do the proofs rule out a crash, or a run that never ends. An index, a sum or a condition that isn't proved safe is checked as the command runs, and stops it if it's wrong.

These are tested, and not proved:

- **The CSV.** Each combination comes out as one line, with the right genes, and with each score under the right heading. No name has a comma or a quote.
- **Peaks.** Those that tie are in the right order, and a notice counts any rows that were left out.
- **Plateaus.** Each has the right size and pattern. Peaks that tie but aren't joined are kept apart.
- **Paths.** A path to each peak within reach is always found, and is a shortest one. A stuck climb is pointed to the nearest top.
- **Reach.** The count is never too high, and "including the top" is right.
- **Comparing.** The peak that holds a staying peak's first combination holds the rest too. Each peak is under the right heading, with the right remark, including when it gives a new kind.
- **Chances.** The chance of the top is right, and so is each `0%` and `100%`. A series of 200 environments stays within an error of a billionth. That comes from adding up their errors by hand, and one such series is tested.
- **Reading.** A file is cut into the right pieces and lines, no effect is dropped, and each goes to the right environments. The plain reader is right, the quick one agrees with it, and the first mistake is the one pointed out.
- **Messages.** A quoted word shows its format characters and odd spaces, and an option that's given twice is refused.

The tests compare whole reports with those of a slow, plain version, on generated models. Only the built program uses real vector instructions, so scripts also compare its scores, peaks, paths and odds with a plain version's, on models of twenty genes.

## Fine points
**Ties.** A path never crosses a tie, so it stops on an open plateau, though drift could find a way off one. Of changes that help equally, the steepest path takes the gene that's named first.

**Chances.** A table of `odds` has only the peaks where a lineage can stop, from the highest printed chance down. The chance of the top counts all the highest peaks together. `0%` means impossible and `100%` means certain, so any other chance that would round to one of those is shown as `<0.1%` or `>99.9%`. Halfway rounds up in any series of up to 200 environments, so 1 in 80 prints as `1.3%`, exactly 0.05% as `0.1%`, and exactly 99.95% as `>99.9%`.

**Names.** A gene can't be named `fitness`, which is kept for the score. `Fitness` and `fitness_cost` are good names, and an environment may be named `fitness`. Names are compared byte for byte, so the two ways of typing `é`, as one character or as `e` and an accent, make different names.

**Effects.** Two effects with the same condition both count, with no notice, even if one is a copy of the other.

**Options.** Apart from `--help`, an option that's given twice is refused, even with the same value. `-e` and `--environment` are one option. An unknown or empty name for an environment is refused before anything is printed. So is a list for `scores` that names an environment twice, or has one that's named like a gene, though such an environment can still be printed alone.

**Exit codes.** The code is 1 for a mistake in the model, 2 for a wrong argument or a file that can't be read, and 3 if a report couldn't be written in full. A pipe that closes early, as with `| head`, ends the command quietly with 141.

**Unusual characters.** A byte that isn't UTF-8 is a mistake in the model, even in a comment, and is pointed out with its line. When a message quotes a word of the model, or a gene or environment from the command line, it spells out each Unicode format character (category Cf) and each space but the plain one (Zs). So a zero-width space after `a` shows as `"a<U+200B>"`. Another invisible character, such as a variation selector, or a letter that looks like another, can still hide.

## Time and memory
On the twenty-gene example, with its million combinations, `peaks`, `climb` and `compare` take about 1 ms and 3 MB. `odds` takes about 30 MB. With thousands of peaks and `--from-all`, it takes about 0.5 s for each environment, or 0.7 s if the scores need 64 bits. `scores` writes three environments in about 12 ms, or 0.1 s if the scores have more than eight digits.

The memory of `scores` grows with the number of environments in the list, times the effects of each, since each has its own copy of the shared ones. It also grows with the size of the scores, which take 16, 32 or 64 bits, and with the `not`s in a condition: each one on genes 6 to 13 can double what that effect takes. These were measured with twenty genes:

| Shared effects | Environments | Memory |
|-|-:|-:|
| 20, each on one gene | 1 | 1 MB |
| | 100 | 5 MB |
| | 1,000 | 37 MB |
| 10,240, each on nine genes | 1 | 2 MB |
| | 100 | 102 MB |
| | 1,000 | 1.1 GB |
| 2,187 of twelve digits, each with genes 6 to 13 off and a different condition on genes 14 to 20 | 1 | 141 MB |
| | 10 | 1.4 GB |

To change the program, start with DEVELOPING.md.
