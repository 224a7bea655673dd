#!/usr/bin/env python3
# Times builds of the program on a class's homework, and checks that they all print the same.
#
#     bench/homework.py [--rounds N] PROGRAM...
#
# There are ten models of each of four kinds, with twenty genes and three environments. The programs
# take turns on each command, so that a busy machine slows them alike, and the best round counts.
import argparse
import collections
import hashlib
import itertools
import os
import pathlib
import random
import tempfile
import time

NAMES = """white molt thick_fur fat big_ears pale big_feet long_legs big_heart freeze
dig nocturnal night_eyes bark_gut detox kidneys early litter alarm social""".split()
GENES = range(len(NAMES))
ENVIRONMENTS = ["snow", "thaw", "desert"]


def effect(amount, terms):
    condition = " and ".join(NAMES[gene] if is_on else f"not {NAMES[gene]}" for gene, is_on in terms)
    return f"{amount:+} {condition}"


def small_effects(rng, count, largest):
    def terms():
        return [(gene, rng.random() < 0.8) for gene in rng.sample(GENES, rng.randint(1, 3))]

    return [effect(rng.choice([-1, 1]) * rng.randint(1, largest), terms()) for _ in range(count)]


# Each kind of model returns the shared effects, and then each environment's own.
def handwritten(rng, _):
    count = rng.randint(50, 100)
    shared = ["100 always"] + small_effects(rng, count * 2 // 3, 15)
    return shared, [small_effects(rng, count // 3, 15) for _ in ENVIRONMENTS]


def pairwise(rng, _):
    groups = [(gene,) for gene in GENES] + list(itertools.combinations(GENES, 2))

    def effects():
        return [effect(rng.randint(-100, 100), [(gene, True) for gene in group]) for group in groups]

    return [], [effects() for _ in ENVIRONMENTS]


def rugged(rng, number):
    def table(gene):
        group = [gene] + rng.sample([other for other in GENES if other != gene], 4 + number % 5)
        states = itertools.product([False, True], repeat=len(group))
        return [effect(rng.randint(0, 999), zip(group, state)) for state in states]

    return [], [[line for gene in GENES for line in table(gene)] for _ in ENVIRONMENTS]


def tied(rng, _):
    return small_effects(rng, 20, 2), [small_effects(rng, 10, 2) for _ in ENVIRONMENTS]


# Writes the models, and returns each command with its kind of model.
def write_homework(folder):
    commands = []
    for kind, number in itertools.product([handwritten, pairwise, rugged, tied], range(10)):
        name = f"{kind.__name__}{number}"
        rng = random.Random(name)
        shared, own = kind(rng, number)
        lines = ["genes " + " ".join(NAMES), *shared]
        for environment, effects in zip(ENVIRONMENTS, own):
            lines += [f"environment {environment}", *effects]
        model = folder / f"{name}.txt"
        model.write_text("\n".join(lines) + "\n")

        work = [["peaks", model, "-e", environment] for environment in ENVIRONMENTS]
        for turn in range(5):
            ancestor = format(rng.getrandbits(len(NAMES)), "020b")
            work.append(["climb", model, "-e", ENVIRONMENTS[turn % 3], "--from", ancestor])
        work += [["compare", model, *pair] for pair in itertools.combinations(ENVIRONMENTS, 2)]
        work.append(["scores", model])
        commands += [(kind.__name__, arguments) for arguments in work]
    return commands


# Returns how long the command took, and a digest of what it printed.
def run(program, arguments, output):
    with output.open("wb") as file:
        start = time.perf_counter()
        redirect = [(os.POSIX_SPAWN_DUP2, file.fileno(), 1)]
        child = os.posix_spawn(program, [program, *arguments], {}, file_actions=redirect)
        _, status = os.waitpid(child, 0)
        seconds = time.perf_counter() - start
    assert status == 0, (program, arguments)
    digest = hashlib.sha1(output.read_bytes()).digest()
    output.unlink()
    return seconds, digest


def main():
    parser = argparse.ArgumentParser()
    parser.add_argument("--rounds", type=int, default=3)
    parser.add_argument("programs", nargs="+")
    options = parser.parse_args()

    rows = collections.defaultdict(lambda: [0] * len(options.programs))
    with tempfile.TemporaryDirectory() as name:
        folder = pathlib.Path(name)
        for kind, arguments in write_homework(folder):
            rounds = [
                [run(program, arguments, folder / "output") for program in options.programs]
                for _ in range(options.rounds)
            ]
            digests = {digest for results in rounds for _, digest in results}
            assert len(digests) == 1, f"the outputs differ for {arguments}"
            for column, results in enumerate(zip(*rounds)):
                for row in [(arguments[0], kind), ("total", "")]:
                    rows[row][column] += min(seconds for seconds, _ in results)

    for (command, kind), times in sorted(rows.items()):
        print(f"{command:8}{kind:12}" + "".join(f"{seconds * 1000:10.1f} ms" for seconds in times))


if __name__ == "__main__":
    main()
