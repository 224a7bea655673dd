# What the scripts share: writing a model of twenty genes, and running the built program, $PROGRAM.
#
# An effect is an amount and a condition. A condition is a list of terms, each of which is a gene
# and whether it has to be on.
import itertools
import os
import pathlib
import subprocess

GENES = 20
ALL = range(1 << GENES)
BITS = [1 << gene for gene in range(GENES)]
NAMES = [f"g{gene}" for gene in range(GENES)]


def run(*arguments):
    command = [os.environ["PROGRAM"], *arguments]
    return subprocess.run(command, check=True, capture_output=True, text=True).stdout


def effect_line(effect):
    amount, condition = effect
    terms = [NAMES[gene] if is_on else f"not {NAMES[gene]}" for gene, is_on in condition]
    return f"{amount} {' and '.join(terms) or 'always'}"


# Writes the file "model".
def write_model(shared, **environments):
    lines = ["genes " + " ".join(NAMES), *map(effect_line, shared)]
    for name, effects in environments.items():
        lines += [f"environment {name}", *map(effect_line, effects)]
    pathlib.Path("model").write_text("\n".join(lines))


def when_on(*genes):
    return [(gene, True) for gene in genes]


# The condition that these genes are as they are in `genotype`.
def when_like(genotype, genes=range(GENES)):
    return [(gene, genotype & BITS[gene] != 0) for gene in genes]


# Returns the effects of `count` tables, and every combination's score under them. A table has an
# effect for each state of its genes, which `draw_genes` picks from the table's number.
def rugged(count, draw_genes, draw_amount):
    effects, scores = [], [0] * len(ALL)
    for number in range(count):
        genes = draw_genes(number)
        states = itertools.product(*[(0, BITS[gene]) for gene in genes])
        table = {sum(state): draw_amount() for state in states}
        effects += [(amount, when_like(state, genes)) for state, amount in table.items()]
        mask = sum(BITS[gene] for gene in genes)
        scores = [score + table[genotype & mask] for genotype, score in enumerate(scores)]
    return effects, scores


# With k of the first `count` genes on, the score is k * (20 - k), so it's best to have any ten on.
def any_ten_of(count):
    benefits = [(19, when_on(gene)) for gene in range(count)]
    return benefits + [(-2, when_on(a, b)) for a in range(count) for b in range(a)]
