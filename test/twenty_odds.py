#!/usr/bin/env python3
# Runs `odds` in the built program, $PROGRAM, on models of twenty genes.
import math
import random
import re

from twenty import ALL, BITS, GENES, any_ten_of, rugged, run, when_like, write_model


# Returns each section's first line, and its printed chance for each combination that has a row.
def odds(*options):
    output = run("odds", "model", "--top", "9999999", *options)
    sections = []
    for text in output.split("\n\nThen "):
        rows = re.findall(r"(\S+%) +-?\d+  lone peak +([01]{20}) ", text)
        sections.append((text.split("\n")[0], {int(bits[::-1], 2): chance for chance, bits in rows}))
    return sections


# Each of `count` genes has a table of effects with eight others. The amounts are too large to tie.
def tables_of_nine(rng, count):
    def draw_genes(gene):
        return [gene] + rng.sample([other for other in range(GENES) if other != gene], 8)

    return rugged(count, draw_genes, lambda: rng.getrandbits(48))


def climb_by_gain(chances, scores):
    for here in sorted(ALL, key=scores.__getitem__):
        if not chances[here]:
            continue
        score = scores[here]
        gains = [(here ^ bit, gain) for bit in BITS if (gain := scores[here ^ bit] - score) > 0]
        if gains:
            per_gain, chances[here] = chances[here] / sum(gain for _, gain in gains), 0
            for there, gain in gains:
                chances[there] += per_gain * gain


def percent(chance):
    digits = f"{chance:.1%}"
    return {"0.0%": "<0.1%", "100.0%": ">99.9%"}.get(digits, digits)


# Two environments with thousands of peaks each, against a plain version.
rng = random.Random(4)
shared, first_scores = tables_of_nine(rng, GENES)
extra, extra_scores = tables_of_nine(rng, 3)
second_scores = [a + b for a, b in zip(first_scores, extra_scores)]
write_model(shared, a=[], b=extra)
sections = odds("-e", "a,b", "--from-all")
assert len(sections) == 2
chances = [1 / len(ALL)] * len(ALL)
for (summary, rows), scores in zip(sections, [first_scores, second_scores]):
    climb_by_gain(chances, scores)
    assert rows == {genotype: percent(chance) for genotype, chance in enumerate(chances) if chance}
    assert len(rows) > 2000 and f"can end on {len(rows):,} of " in summary
    assert summary.endswith(f"the top is {percent(chances[scores.index(max(scores))])}.")

# A path of 19 steps has a trap beside each, so the chance of its end is too small for a float.
path = [(1 << steps) - 1 for steps in range(GENES)]
effects = [(steps + 1, when_like(here)) for steps, here in enumerate(path)]
write_model(effects + [(4 * 10**17, when_like(here | BITS[-1])) for here in path[:-1]])
[(summary, rows)] = odds()
assert summary.endswith("The chance of the top is >99.9%.") and rows == {path[-1]: "<0.1%"}

# Each way of having ten genes on is a lone peak.
write_model(any_ten_of(GENES))
[(summary, rows)] = odds("--rule", "equal")
assert summary.endswith("the top is 100%.") and len(rows) == math.comb(GENES, 10)
[(summary, rows)] = odds("--rule", "steepest")
assert rows == {(1 << 10) - 1: "100%"}

# With no effects, everything ties.
write_model([])
[(summary, _)] = odds("--from-all")
assert summary.endswith("1 of 1 peak. The chance of the top is 100%.")
