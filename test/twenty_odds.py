#!/usr/bin/env python3
# Runs `odds` in the built program, $PROGRAM, on models of twenty genes.
import itertools
import math
import os
import pathlib
import random
import re
import subprocess

GENES = 20
ALL = range(1 << GENES)
BITS = [1 << gene for gene in range(GENES)]


def effect(amount, genes, genotype):
    terms = [f"g{gene}" if genotype & BITS[gene] else f"not g{gene}" for gene in genes]
    return f"{amount} {' and '.join(terms)}"


# Returns each section's first line, and its printed chance for each combination that has a row.
def odds(lines, *options):
    genes = "genes " + " ".join(f"g{gene}" for gene in range(GENES))
    pathlib.Path("model").write_text("\n".join([genes, *lines]))
    command = [os.environ["PROGRAM"], "odds", "model", "--top", "9999999", *options]
    output = subprocess.run(command, check=True, capture_output=True, text=True).stdout
    sections = []
    for text in output.split("\n\nThen "):
        rows = re.findall(r"(\S+%) +-?\d+  lone peak +([01]{20}) ", text)
        sections.append((text.split("\n")[0], {int(bits[::-1], 2): chance for chance, bits in rows}))
    return sections


# Each of `count` genes has a table of effects with eight others. The amounts are too large to tie.
def rugged(rng, count):
    lines, scores = [], [0] * len(ALL)
    for gene in range(count):
        genes = [gene] + rng.sample([other for other in range(GENES) if other != gene], 8)
        states = itertools.product(*[(0, BITS[member]) for member in genes])
        table = {sum(state): rng.getrandbits(48) for state in states}
        lines += [effect(amount, genes, state) for state, amount in table.items()]
        mask = max(table)
        scores = [score + table[genotype & mask] for genotype, score in enumerate(scores)]
    return lines, scores


def climb_by_gain(chances, scores):
    for here in sorted(ALL, key=scores.__getitem__):
        if not chances[here]:
            continue
        score = scores[here]
        gains = [(here ^ bit, gain) for bit in BITS if (gain := scores[here ^ bit] - score) > 0]
        if gains:
            per_gain, chances[here] = chances[here] / sum(gain for _, gain in gains), 0
            for there, gain in gains:
                chances[there] += per_gain * gain


def percent(chance):
    digits = f"{chance:.1%}"
    return {"0.0%": "<0.1%", "100.0%": ">99.9%"}.get(digits, digits)


# Two environments with thousands of peaks each, against a plain version.
rng = random.Random(4)
(shared, first_scores), (extra, extra_scores) = rugged(rng, GENES), rugged(rng, 3)
second_scores = [a + b for a, b in zip(first_scores, extra_scores)]
sections = odds([*shared, "environment a", "environment b", *extra], "-e", "a,b", "--from-all")
assert len(sections) == 2
chances = [1 / len(ALL)] * len(ALL)
for (summary, rows), scores in zip(sections, [first_scores, second_scores]):
    climb_by_gain(chances, scores)
    assert rows == {genotype: percent(chance) for genotype, chance in enumerate(chances) if chance}
    assert len(rows) > 2000 and f"can end on {len(rows):,} of " in summary
    assert summary.endswith(f"the top is {percent(chances[scores.index(max(scores))])}.")

# A path of 19 steps has a trap beside each, so the chance of its end is too small for a float.
path = [(1 << steps) - 1 for steps in range(GENES)]
lines = [effect(steps + 1, range(GENES), here) for steps, here in enumerate(path)]
lines += [effect(4 * 10**17, range(GENES), here | BITS[-1]) for here in path[:-1]]
[(summary, rows)] = odds(lines)
assert summary.endswith("The chance of the top is >99.9%.") and rows == {path[-1]: "<0.1%"}

# With k genes on, the score is k * (20 - k), so each way of having ten on is a lone peak.
lines = [f"19 g{gene}" for gene in range(GENES)]
lines += [f"-2 g{a} and g{b}" for a in range(GENES) for b in range(a)]
[(summary, rows)] = odds(lines, "--rule", "equal")
assert summary.endswith("the top is 100%.") and len(rows) == math.comb(GENES, 10)
[(summary, rows)] = odds(lines, "--rule", "steepest")
assert rows == {(1 << 10) - 1: "100%"}

# With no effects, everything ties.
[(summary, _)] = odds([], "--from-all")
assert summary.endswith("1 of 1 peak. The chance of the top is 100%.")
