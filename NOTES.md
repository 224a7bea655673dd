# Notes

## Rules that must always hold
1. Every combination's score is exactly the sum of the effects that apply to it, as I'd get by hand, whether I ask for its environment alone or in a list.
2. The CSV has exactly one row for each combination, and no two columns with the same name, however many environments I list.
3. A peak that I'm shown has no better neighbor, and no peak is left out without my being told.
4. Neighboring peaks that tie are shown as one plateau, and a tie is never shown as a lone peak.
5. Every step on a path that I'm shown changes exactly one gene and strictly raises fitness, and the path goes on until no single change helps.
6. I'm told that a peak is out of reach only if no uphill path leads there.
7. I'm told that a peak vanished or appeared only if it really did. When a peak stays, I'm told its new kind exactly when its kind changes.
8. A peak is counted as an ending exactly when a lineage can stop there under my rule, ancestors and series, however tiny its chance.
9. Each chance is what I'd get by hand, by adding up the chances of all the paths that end there. No lineage is lost or counted twice, so in every section of `odds` the chances add up to 100% before rounding, to within a billionth.
10. A chance that's exactly halfway between two tenths of a percent rounds up, as I'd round it by hand, in any series of up to 200 environments.
11. The first mistake in my model is pointed out with its line, whatever bytes the file has, and a mistake is never quietly scored as something else.
12. A word that's quoted from my model never hides a format character.
13. No option that I give is quietly overridden by another.

## Other rules
### Models
- A name starts with a letter, and has only letters, digits, `_` and `-`. Case matters, and `always`, `and`, `none` and `not` can't be names.
- A line ends with LF or CR LF. Any other line break, such as a lone CR, is a mistake if the line has text on both sides of it, even in a comment.
- There may be several `genes` lines, but all come before any effect or environment.
- A model needs at least one gene, so a file with only comments and blanks is a mistake on line 1, unless one of its lines has a mistake of its own.
- A model with no `environment` line has one environment, named `default`.
- A condition can't name a gene twice.
- An effect that's a fraction is refused. The advice to scale the model is given only if the word has a digit from 0 to 9, and one of `.`, `,`, `/` and `%`. That goes by the word as it was written, so the digits in `<U+200B>` don't count.
- An environment's effects, with the shared ones and without their signs, may add up to at most 2^63 - 1, so that every score and every gain is exact.
- Only one mistake is reported. Within a line, a byte that isn't UTF-8 comes before any other.

### The command line
- A gene that's named twice within one `--from` is simply on.
- The first `--help` or `-h` prints the help, runs no command, and leaves the rest of the line unread.
- Only a comma separates the names in a list of environments. A blank beside it is part of the name, which is then unknown.
- A mistake in the model is reported before a list that would give two columns one name, and so is an unknown or empty name.

### Reports
- Peaks that tie but aren't neighbors are listed apart.
- A peak has the same number in every report on its environment. Peaks that tie are in the order of their first combinations in `scores`, where the first gene changes fastest.
- A plateau is shown with `*` only if everything that fits the pattern is on it. Otherwise one member is shown, as an example.
- In `compare`, a plateau that keeps only some of its combinations as peaks is listed apart, as partly vanishing or partly new.
- In `odds`, the notice of open plateaus follows each section that shows one.
