#!/usr/bin/env python3
"""Checks plans for 10 males and 50 females, among 3,000 line-bred animals, against their 500 trials.

A plan has to agree with them, and take no longer. Run this as full_notebook.py is run.
"""
import pathlib
import random
import sys
import time
from fractions import Fraction

sys.path.append(str(pathlib.Path(__file__).resolve().parent.parent / "test"))
from keeper import ask, dialogue

sys.set_int_max_str_digits(0)
TRAITS = list("abcdef")


def breed_colony(stream):
    """Breeds 30 generations of 100, each from 2 sires and 4 dams, and returns the last."""
    rng = random.Random(1)
    males, females = ["m0-0", "m0-1"], [f"f0-{number}" for number in range(4)]
    founders = males + females
    for name in founders:
        ask(stream, f"ANIMAL {name} {'male' if name in males else 'female'}")
    for generation in range(1, 31):
        pairs = [(rng.choice(males[:2]), dam) for dam in females[:4]]
        males = [f"m{generation}-{number}" for number in range(50)]
        females = [f"f{generation}-{number}" for number in range(50)]
        for sex, names in [("male", males), ("female", females)]:
            for name in names:
                sire, dam = rng.choice(pairs)
                ask(stream, f"ANIMAL {name} {sex} SIRE {sire} DAM {dam}")

    # The traits come last, so that filling the notebook is quick.
    for trait in TRAITS:
        ask(stream, f"TRAIT {trait} recessive")
    for name in founders:
        ask(stream, f"MORPH {name} " + " ".join(f"50% het {trait}" for trait in TRAITS))
    return males[:10], females


def timed(work):
    start = time.monotonic()
    return work(), time.monotonic() - start


def check_speed(stream, limit, expected):
    for morph in ["a", " ".join(TRAITS)]:
        _, seconds = timed(lambda: ask(stream, f"PLAN {morph} IN 50 PERCENT", expected))
        print(f"PLAN {morph}: {seconds:.1f} s, and the trials: {limit:.1f} s")
        assert seconds <= limit


def one_egg_line(sire, dam, trial):
    """Returns what PLAN a IN 1 should say of a pair, after the key that it's ranked by."""
    chance = next(line for line in trial if line.startswith("a: ")).split()[1]
    inbreeding = trial[-1].removeprefix("inbreeding coefficient: ")
    line = f"{sire} x {dam}: {chance} in 1 egg, {chance} each, inbreeding {inbreeding}"
    return -Fraction(chance), Fraction(inbreeding), sire, dam, line


with dialogue(timeout=120) as (_, stream):
    males, females = breed_colony(stream)
    ask(stream, "BREEDER " + " ".join(males + females), "OK 60 breeders")
    pairs = [(sire, dam) for sire in males for dam in females]

    ranked = sorted(one_egg_line(*pair, ask(stream, "TRIAL %s %s" % pair)) for pair in pairs)
    assert ask(stream, "PLAN a IN 1", "OK 500 pairs") == [row[-1] for row in ranked[:20]]

    _, limit = timed(lambda: [ask(stream, "TRIAL %s %s PERCENT" % pair) for pair in pairs])
    check_speed(stream, limit, "OK 500 pairs")

    # A trial that's refused is much quicker.
    ask(stream, "UNHEALTHY a")
    _, limit = timed(lambda: [ask(stream, "TRIAL %s %s" % pair, "ERR unhealthy") for pair in pairs])
    check_speed(stream, limit, "OK 0 pairs")
