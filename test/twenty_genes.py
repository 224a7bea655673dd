#!/usr/bin/env python3
# Runs the built program, $PROGRAM, on models of twenty genes, and compares all 1,048,576
# combinations with a plain version. Only the built program uses the real vector instructions.
import math
import pathlib
import random
import re

from twenty import ALL, BITS, GENES, NAMES, any_ten_of, rugged, run, when_like, when_on, write_model

HARE = str(pathlib.Path(__file__).resolve().parent.parent / "examples" / "hare.txt")


def random_effects(rng, count, largest):
    effects = []
    for _ in range(count):
        genes = rng.sample(range(GENES), rng.randint(0, 4))
        split = rng.randint(0, len(genes))
        condition = [(gene, at < split) for at, gene in enumerate(genes)]
        effects.append((rng.randint(-largest, largest), condition))
    return effects


# Puts the `not`s last, so that the quick reader meets the same genes in a changing order.
def with_nots_last(effects):
    return [(amount, sorted(terms, key=lambda term: not term[1])) for amount, terms in effects]


def plain_scores(effects):
    scores = [0] * len(ALL)
    for amount, condition in effects:
        needed = sum(BITS[gene] for gene, is_on in condition if is_on)
        barred = sum(BITS[gene] for gene, is_on in condition if not is_on)
        for genotype in ALL:
            if genotype & needed == needed and not genotype & barred:
                scores[genotype] += amount
    return scores


def pattern(genotype):
    return format(genotype, "020b")[::-1]


def check_scores(scores):
    lines = run("scores", "model").splitlines()[1:]
    assert len(lines) == len(ALL)
    for genotype, line in enumerate(lines):
        assert line == f"{','.join(pattern(genotype))},{scores[genotype]}", line


def check_columns(**columns):
    header, *lines = run("scores", "model", "-e", ",".join(columns)).splitlines()
    assert header == ",".join([*NAMES, *columns]) and len(lines) == len(ALL)
    for genotype, (line, *scores) in enumerate(zip(lines, *columns.values())):
        assert line == ",".join([*pattern(genotype), *map(str, scores)]), line


# Returns the printed peak's number for each combination that's listed.
def check_peaks(scores):
    listed, number = {}, None
    for line in run("peaks", "model", "--members", "--top", "9999999").splitlines():
        if heading := re.match(r" *(\d+) +-?\d+  (?:lone|open|plateau)|Peak (\d+) has", line):
            number = int(heading[1] or heading[2])
        if bits := re.search(r" ([01]{20}) ", line):
            listed[int(bits[1][::-1], 2)] = number
    assert set(listed) == {g for g in ALL if all(scores[g ^ bit] <= scores[g] for bit in BITS)}
    for genotype, number in listed.items():
        assert all(listed.get(genotype ^ bit, number) == number for bit in BITS), "a split plateau"
    return listed


def check_climb(scores, listed, ancestor):
    fewest, frontier, seen, steps = {}, {ancestor}, {ancestor}, 0
    while frontier:
        for genotype in frontier & listed.keys():
            fewest.setdefault(listed[genotype], steps)
        frontier = {g ^ bit for g in frontier for bit in BITS if scores[g ^ bit] > scores[g]} - seen
        seen |= frontier
        steps += 1

    printed = {}
    for line in run("climb", "model", "--from", pattern(ancestor), "--top", "9999999").splitlines():
        if "  start " not in line:
            continue
        here, changes = ancestor, re.findall(r", ([+-])g(\d+) (-?\d+)", line)
        for sign, gene, fitness in changes:
            after = here ^ BITS[int(gene)]
            assert (after > here) == (sign == "+") and int(fitness) == scores[after] > scores[here]
            here = after
        assert listed[here] == int(line.split()[0])
        printed[listed[here]] = len(changes)
    assert printed == fewest


# Small amounts make many ties, and large ones use the whole width of a score.
for seed, largest in [(1, 3), (2, 1 << 56)]:
    rng = random.Random(seed)
    effects = random_effects(rng, 60, largest)
    write_model(effects)
    scores = plain_scores(effects)
    check_scores(scores)
    check_climb(scores, check_peaks(scores), rng.choice(ALL))

# Each gene has a table of effects with five others. That makes a file of several pieces, with scores
# of 32 bits, and paths that reach most of the landscape.
rng = random.Random(3)
effects, scores = rugged(
    GENES, lambda _: rng.sample(range(GENES), 6), lambda: rng.randint(-9999, 9999)
)
write_model(with_nots_last(effects))
check_scores(scores)
check_climb(scores, check_peaks(scores), rng.choice(ALL))

# Alone, these would have scores of 16, 32 and 64 bits. The list isn't in the model's order.
rng = random.Random(4)
shared = random_effects(rng, 3, 99)
largest = {"small": 999, "middling": 1 << 24, "large": 1 << 58}
environments = {name: random_effects(rng, 15, amount) for name, amount in largest.items()}
write_model(shared, **environments)
small, middling, large = (plain_scores(shared + own) for own in environments.values())
check_columns(middling=middling, large=large, small=small)

# The only way up is a path of 1,534 steps, which undoes its own changes hundreds of times.
path = [0, 1]
for gene in range(1, GENES - 1, 2):
    path += [path[-1] | BITS[gene]] + [g | BITS[gene] | BITS[gene + 1] for g in reversed(path)]
write_model(with_nots_last([(step + 1, when_like(here)) for step, here in enumerate(path)]))
last_line = run("climb", "model").splitlines()[-1]
assert [int(n) for n in re.findall(r"g\d+ (\d+)", last_line)] == list(range(2, len(path) + 1))

# With no effects, everything ties.
write_model([])
assert "plateau of 1,048,576  " + "*" * GENES in run("peaks", "model")

# Each way of having ten genes on is a lone peak.
write_model(any_ten_of(GENES))
peak_count = math.comb(GENES, 10)
assert run("peaks", "model", "--top", "9999999").count(" 100  lone peak ") == peak_count
assert f"reach {peak_count:,} of {peak_count:,} peaks" in run("climb", "model")

# The same with 19 genes. Once the last gene stops helping, each of those peaks is a plateau.
write_model(any_ten_of(GENES - 1), x=[(1, when_on(19))], y=[])
comparison = run("compare", "model", "x", "y", "--top", "9999999")
assert comparison.count(" fitness 100, now plateau of 2 ") == math.comb(GENES - 1, 10)

write_model([], x=[(1, when_on(gene)) for gene in range(GENES)], y=[])
assert " fitness 0, now plateau of 1,048,576 " in run("compare", "model", "x", "y")

comparison = run("compare", HARE, "snow", "thaw")
assert "vanish: 8 of the 16 in snow" in comparison and "appear: 24 of the 32 in thaw" in comparison
