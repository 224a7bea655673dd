# Changing the program

A change has to pass `stet prove --thorough` and `stet test --thorough --scripts`, and keep the rules in NOTES.md.

## Where things are
src/main.stet reads the command line and the model, and prints one report: peaks_report.stet, climb.stet, compare.stet, odds.stet or scores_csv.stet. The first four score a `Landscape`, find its peaks in a `Survey`, and write them with wording.stet and peak_wording.stet. The longer proofs are in src/proofs/.

Each module's tests are beside it. Those in src/commands/ run whole commands on a simulated machine, and the scripts in test/ run the built program.

The spec functions, such as those in by_hand.stet and usual_lines.stet, resemble the code on purpose. So do the plain versions in the plain*.tests files and in the scripts. Keep them separate from the code that they check, or one slip would change both.

## How it's fast
A command is short enough that starting threads or touching fresh memory would take most of its time. So it runs on one core, and keeps one table of scores, in the narrowest type that holds them.

- src/quick_effects.stet matches each line against the genes of the line before, a vector at a time. It leaves any unusual line to the plain reader.
- src/scoring.stet adds each effect to a row of 32 scores under a mask, and then spreads the rows by subset sums, at a cost that hardly depends on the number of effects.
- src/summits.stet compares 64 combinations at a time with their best neighbors, and drops a block as soon as all of it is beaten.
- src/reach.stet first follows only the paths that never undo a change, which takes one pass and reaches most peaks. It goes further only for the peaks that are left.
- src/lineages.stet never lists the paths. It visits each combination once, from the lowest up, and divides its chance among its neighbors.
- src/scores_csv.stet scores 8,192 combinations at a time, and never holds the rest.

`bench/homework.py tmp/landscape` times a class's homework, of 480 commands on 40 twenty-gene models. With two builds, it also checks that they print the same. It takes about 1.3 s, of which a third is the system writing 40 files of 46 MB, and no command needs more than 5 MB.
