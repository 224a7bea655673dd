# Reviews

## 2027-01-08, at fc57c66
**No bug found.**

### What I tried
All of it ran on the built program, against plain versions that I wrote apart from the project's tests.
- **Every command,** on about 66,000 generated models of 1 to 20 genes, of which 14 had twenty. They had many ties, open plateaus, long winding paths, scores at the edges of 16 and 32 bits, names that look like keywords, and odd spacing. Every score, peak, path, comparison and chance agreed. So did the chance of the top through a series of 1,000 environments, against exact fractions.
- **40,000 damaged models,** with stray words, bytes and line breaks, or cut short, from a file and from a pipe. Each got the right scores, or the right line for its first mistake.
- **The largest input:** tables of 1,048,576 effects, 524,288 peaks, one plateau of every combination, names of 20,000 bytes, 5,000 environments in one CSV, and the largest `--top`. Nothing crashed, and no command that I timed on the tables took over 1.3 s.
- **Files and output:** a link, a slow pipe, a model that's replaced as it's read, a model pasted twice, the CSV fed back in, a slow reader, a full disk and a closed output. Also repeated, empty and non-UTF-8 options.

### For the owner to decide
README.md or NOTES.md names each of these, so none is counted as a bug.
1. **An effect that's pasted twice counts twice, with no warning.** `genes a b`, `+3 a`, `+3 a` scores `a` as 6. An exact repeat within one environment could get a notice.
2. **The two ways of typing `é` give two columns that look the same.** `genes caf\u00e9 cafe\u0301` is accepted, and `scores` prints the header `café,café,fitness`. You've settled that names are compared byte for byte, but such a pair could still be refused.
3. **An environment that's named like a gene can't be in a list.** With a gene `heat` and environments `heat` and `cold`, `scores -e heat,cold` exits with 2. That's a natural model for a student. It's the open question in NOTES.md.
4. **A long list can take far more memory than README.md's "32 to 128 KB for each environment".** That leaves out the effects. With twenty genes and 10,240 shared effects, `scores` took 101 MB for 100 environments, and 1.1 GB for 1,000. With 20 shared effects, 100 environments took at most 15 MB.

## 2027-01-08, at ec6a0c4
**No bug found.** I looked where the review above didn't.

### What I tried
- **Large models, on other builds.** About 1,240 generated models of 13 to 20 genes, of which 257 had twenty, where the search for paths and the sifting of peaks take their shortcuts. I compared whole reports of all five commands, apart from spacing, with a plain version of my own. Each ran on the usual build, the release build and one with `--no-avx512`, as most laptops would run it. Another 113 ran on the usual build under valgrind, which has no AVX-512. All agreed. I left out 13 `odds` reports that had a chance halfway between two tenths. I didn't try ARM, or a processor without AVX2.
- **Models that are built to be slow:** shortest paths of over a thousand steps, long paths that end on wide plateaus, and one peak on a flat landscape. None took over 0.3 s. Tables of about 300 MB that need the plain reader (tabs, twelve digits, a pipe, a mistake on the last line) took at most 2.8 s.
- **The system:** non-blocking pipes, a model typed at a terminal, a writer or reader that waits 75 s, stopping and resuming during output, signals, and a file size limit one byte short. The output was either whole, or the exit code said that it wasn't.
- **Options and text:** other spellings that might slip an option in twice (`-eclean`, `--members=false`, `--mem`, `--`), odd `--from` values, Greek, Cyrillic and Japanese names, scores of ±(2^63 - 1), and the output that README.md shows.

### For the owner to decide
None of these breaks a rule, so none is counted as a bug. The four above still stand.
1. **`compare` doesn't show that a peak has stopped being a trap.** Take `genes a b`, `environment x`, `-1 a`, `-1 b`, `environment y`, `+1 a and b`. `compare m x y` lists `00` under "Peaks that stay" as a `lone peak`, with "fitness 0" in y. But in y it's an open plateau, which drift can leave. The row gives only its kind in x, and could give its kind in y too.
2. **Two peaks with exactly the same chance can print different ones.** With `genes a b c`, `+1 a and not b and not c`, `+1 b and not a and not c` and `+78 c and not a and not b`, both `a` and `b` have 1 in 80. `odds` prints 1.3% for `b` and 1.2% for `a`, and lists `b` first. The ticket for `odds` lets a halfway chance round either way, but neither README.md nor NOTES.md says so, and a student who checks by hand would see it.
3. **The advice to "add --top" is refused if you already gave one.** `peaks examples/hare.txt --top 2` ends with "To see them all, add --top 16." Adding it exits with 2, and "--top was given twice". "Use" would be right in both cases.
4. **An invisible character makes a mistake hard to see.** With `genes a b`, and a zero-width space pasted after `+3 a`, the line is rightly refused, but the message reads `there's no gene named "a"`.
5. **One environment can take 140 MB,** which adds to point 4 of the review above. That was `scores` on 2,187 twelve-digit effects, each with genes 6 to 13 off and a different condition on genes 14 to 20. It's a contrived model.
