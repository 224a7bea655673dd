#!/usr/bin/env python3
# Runs the built program, $PROGRAM, on models of twenty genes, and compares all 1,048,576
# combinations with a plain version. Only the built program uses the real vector instructions.
import itertools
import math
import os
import pathlib
import random
import re
import subprocess

GENES = 20
ALL = range(1 << GENES)
BITS = [1 << gene for gene in range(GENES)]
NAMES = [f"g{gene}" for gene in range(GENES)]
HARE = str(pathlib.Path(__file__).resolve().parent.parent / "examples" / "hare.txt")


def run(*arguments):
    command = [os.environ["PROGRAM"], *arguments]
    return subprocess.run(command, check=True, capture_output=True, text=True).stdout


def effect_lines(effects):
    lines = []
    for amount, on, off in effects:
        terms = [NAMES[gene] for gene in on] + ["not " + NAMES[gene] for gene in off]
        lines.append(f"{amount} {' and '.join(terms) or 'always'}")
    return lines


def write_model(effects, **environments):
    lines = ["genes " + " ".join(NAMES), *effect_lines(effects)]
    for name, own_effects in environments.items():
        lines += [f"environment {name}", *effect_lines(own_effects)]
    pathlib.Path("model").write_text("\n".join(lines))


def random_effects(rng, count, largest):
    effects = []
    for _ in range(count):
        genes = rng.sample(range(GENES), rng.randint(0, 4))
        split = rng.randint(0, len(genes))
        effects.append((rng.randint(-largest, largest), genes[:split], genes[split:]))
    return effects


def plain_scores(effects):
    scores = [0] * len(ALL)
    for amount, on, off in effects:
        needed, barred = sum(BITS[gene] for gene in on), sum(BITS[gene] for gene in off)
        for genotype in ALL:
            if genotype & needed == needed and not genotype & barred:
                scores[genotype] += amount
    return scores


def pattern(genotype):
    return format(genotype, "020b")[::-1]


def check_scores(scores):
    lines = run("scores", "model").splitlines()[1:]
    assert len(lines) == len(ALL)
    for genotype, line in enumerate(lines):
        assert line == f"{','.join(pattern(genotype))},{scores[genotype]}", line


def check_columns(**columns):
    header, *lines = run("scores", "model", "-e", ",".join(columns)).splitlines()
    assert header == ",".join([*NAMES, *columns]) and len(lines) == len(ALL)
    for genotype, (line, *scores) in enumerate(zip(lines, *columns.values())):
        assert line == ",".join([*pattern(genotype), *map(str, scores)]), line


# Returns the printed peak's number for each combination that's listed.
def check_peaks(scores):
    listed, number = {}, None
    for line in run("peaks", "model", "--members", "--top", "9999999").splitlines():
        if heading := re.match(r" *(\d+) +-?\d+  (?:lone|open|plateau)|Peak (\d+) has", line):
            number = int(heading[1] or heading[2])
        if bits := re.search(r" ([01]{20}) ", line):
            listed[int(bits[1][::-1], 2)] = number
    assert set(listed) == {g for g in ALL if all(scores[g ^ bit] <= scores[g] for bit in BITS)}
    for genotype, number in listed.items():
        assert all(listed.get(genotype ^ bit, number) == number for bit in BITS), "a split plateau"
    return listed


def check_climb(scores, listed, ancestor):
    fewest, frontier, seen, steps = {}, {ancestor}, {ancestor}, 0
    while frontier:
        for genotype in frontier & listed.keys():
            fewest.setdefault(listed[genotype], steps)
        frontier = {g ^ bit for g in frontier for bit in BITS if scores[g ^ bit] > scores[g]} - seen
        seen |= frontier
        steps += 1

    printed = {}
    for line in run("climb", "model", "--from", pattern(ancestor), "--top", "9999999").splitlines():
        if "  start " not in line:
            continue
        here, changes = ancestor, re.findall(r", ([+-])g(\d+) (-?\d+)", line)
        for sign, gene, fitness in changes:
            after = here ^ BITS[int(gene)]
            assert (after > here) == (sign == "+") and int(fitness) == scores[after] > scores[here]
            here = after
        assert listed[here] == int(line.split()[0])
        printed[listed[here]] = len(changes)
    assert printed == fewest


# Small amounts make many ties, and large ones use the whole width of a score.
for seed, largest in [(1, 3), (2, 1 << 56)]:
    rng = random.Random(seed)
    effects = random_effects(rng, 60, largest)
    write_model(effects)
    scores = plain_scores(effects)
    check_scores(scores)
    check_climb(scores, check_peaks(scores), rng.choice(ALL))

# Each gene has a table of effects with five others. That makes a file of several pieces, with scores
# of 32 bits, and paths that reach most of the landscape.
rng = random.Random(3)
effects, scores = [], [0] * len(ALL)
for _ in range(GENES):
    genes = rng.sample(range(GENES), 6)
    table = {}
    for state in itertools.product([False, True], repeat=len(genes)):
        on = [gene for gene, is_on in zip(genes, state) if is_on]
        off = [gene for gene in genes if gene not in on]
        effects.append((rng.randint(-9999, 9999), on, off))
        table[sum(BITS[gene] for gene in on)] = effects[-1][0]
    mask = sum(BITS[gene] for gene in genes)
    scores = [score + table[genotype & mask] for genotype, score in enumerate(scores)]
write_model(effects)
check_scores(scores)
check_climb(scores, check_peaks(scores), rng.choice(ALL))

# Alone, these would have scores of 16, 32 and 64 bits. The list isn't in the model's order.
rng = random.Random(4)
shared = random_effects(rng, 3, 99)
largest = {"small": 999, "middling": 1 << 24, "large": 1 << 58}
environments = {name: random_effects(rng, 15, amount) for name, amount in largest.items()}
write_model(shared, **environments)
small, middling, large = (plain_scores(shared + own) for own in environments.values())
check_columns(middling=middling, large=large, small=small)

# The only way up is a path of 1,534 steps, which undoes its own changes hundreds of times.
path = [0, 1]
for gene in range(1, GENES - 1, 2):
    path += [path[-1] | BITS[gene]] + [g | BITS[gene] | BITS[gene + 1] for g in reversed(path)]
states = [[[gene for gene in range(GENES) if g >> gene & 1 == bit] for bit in (1, 0)] for g in path]
write_model([(step + 1, on, off) for step, (on, off) in enumerate(states)])
last_line = run("climb", "model").splitlines()[-1]
assert [int(n) for n in re.findall(r"g\d+ (\d+)", last_line)] == list(range(2, len(path) + 1))

# With no effects, everything ties.
write_model([])
assert "plateau of 1,048,576  " + "*" * GENES in run("peaks", "model")

# With k genes on, the score is k * (20 - k), so each way of having ten on is a lone peak.
pairs = [(-2, [a, b], []) for a in range(GENES) for b in range(a)]
write_model([(19, [gene], []) for gene in range(GENES)] + pairs)
peak_count = math.comb(GENES, 10)
assert run("peaks", "model", "--top", "9999999").count(" 100  lone peak ") == peak_count
assert f"reach {peak_count:,} of {peak_count:,} peaks" in run("climb", "model")

# The same with 19 genes. Once the last gene stops helping, each of those peaks is a plateau.
effects = [(19, [gene], []) for gene in range(GENES - 1)] + [p for p in pairs if 19 not in p[1]]
write_model(effects, x=[(1, [19], [])], y=[])
comparison = run("compare", "model", "x", "y", "--top", "9999999")
assert comparison.count(" fitness 100, now plateau of 2 ") == math.comb(GENES - 1, 10)

write_model([], x=[(1, [gene], []) for gene in range(GENES)], y=[])
assert " fitness 0, now plateau of 1,048,576 " in run("compare", "model", "x", "y")

comparison = run("compare", HARE, "snow", "thaw")
assert "vanish: 8 of the 16 in snow" in comparison and "appear: 24 of the 32 in thaw" in comparison
