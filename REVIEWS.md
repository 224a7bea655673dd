# Reviews

## 2027-01-08, at fc57c66
**No bug found.**

### What I tried
All of it ran on the built program, against plain versions that I wrote apart from the project's tests.
- **Every command,** on about 66,000 generated models of 1 to 20 genes, of which 14 had twenty. They had many ties, open plateaus, long winding paths, scores at the edges of 16 and 32 bits, names that look like keywords, and odd spacing. Every score, peak, path, comparison and chance agreed. So did the chance of the top through a series of 1,000 environments, against exact fractions.
- **40,000 damaged models,** with stray words, bytes and line breaks, or cut short, from a file and from a pipe. Each got the right scores, or the right line for its first mistake.
- **The largest input:** tables of 1,048,576 effects, 524,288 peaks, one plateau of every combination, names of 20,000 bytes, 5,000 environments in one CSV, and the largest `--top`. Nothing crashed, and no command that I timed on the tables took over 1.3 s.
- **Files and output:** a link, a slow pipe, a model that's replaced as it's read, a model pasted twice, the CSV fed back in, a slow reader, a full disk and a closed output. Also repeated, empty and non-UTF-8 options.

### For the owner to decide
README.md or NOTES.md names each of these, so none is counted as a bug.
1. **An effect that's pasted twice counts twice, with no warning.** `genes a b`, `+3 a`, `+3 a` scores `a` as 6. An exact repeat within one environment could get a notice.
2. **The two ways of typing `é` give two columns that look the same.** `genes caf\u00e9 cafe\u0301` is accepted, and `scores` prints the header `café,café,fitness`. You've settled that names are compared byte for byte, but such a pair could still be refused.
3. **An environment that's named like a gene can't be in a list.** With a gene `heat` and environments `heat` and `cold`, `scores -e heat,cold` exits with 2. That's a natural model for a student. It's the open question in NOTES.md.
4. **A long list can take far more memory than README.md's "32 to 128 KB for each environment".** That leaves out the effects. With twenty genes and 10,240 shared effects, `scores` took 101 MB for 100 environments, and 1.1 GB for 1,000. With 20 shared effects, 100 environments took at most 15 MB.
