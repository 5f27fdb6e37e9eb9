#!/usr/bin/env python3
"""Checks the built server's answers for large line-bred colonies, and how long they take."""
import pathlib
import shutil
import signal
import sys

sys.path.append(str(pathlib.Path(__file__).resolve().parent.parent / "slow"))
from keeper import ask, dialogue

ALL_HETS = "het albino het eclipse het blizzard"


def breed_colony(stream, sires, dams, generations, hets):
    """Enters what `line_bred` does in src/dialogue.tests."""
    for number in range(sires):
        ask(stream, f"ANIMAL m0-{number} male")
    for number in range(dams):
        ask(stream, f"ANIMAL f0-{number} female")
    for generation in range(1, generations + 1):
        for number in range(dams):
            sire = f"m{generation - 1}-{(number + generation) % sires}"
            parents = f"SIRE {sire} DAM f{generation - 1}-{number}"
            ask(stream, f"ANIMAL m{generation}-{number} male {parents}")
            ask(stream, f"ANIMAL f{generation}-{number} female {parents}")

    # The traits come last, so that filling the notebook is quick.
    for trait in ["albino recessive", "eclipse recessive", "blizzard recessive", "snow blended"]:
        ask(stream, f"TRAIT {trait}")
    for number in range(sires):
        ask(stream, f"MORPH m0-{number} {hets}")


def ask_promptly(stream, request, expected="OK"):
    def give_up(*_):
        raise AssertionError(f"{request} took over ten seconds")

    signal.signal(signal.SIGALRM, give_up)
    signal.alarm(10)
    lines = ask(stream, request, expected)
    signal.alarm(0)
    return lines


def lists_each_label(stream):
    breed_colony(stream, 8, 8, 5, "het albino")
    for label in ask_promptly(stream, "ANIMALS", "OK 96 animals"):
        assert ask(stream, f"LABEL {label.split(',')[0]}") == [label]


def lists_a_tangled_colony(stream):
    breed_colony(stream, 15, 100, 7, "het albino")
    labels = ask_promptly(stream, "ANIMALS", "OK 1,515 animals")
    assert sum("chance unknown" in label for label in labels) == 1415


def plans_with_a_mark(stream):
    breed_colony(stream, 6, 50, 6, ALL_HETS)
    males = [f"new{number}" for number in range(10)]
    for name in males:
        ask(stream, f"ANIMAL {name} male snow")
    ask(stream, "BREEDER " + " ".join(males + [f"f6-{number}" for number in range(50)]))
    figures = "15/16 in 4 eggs, 1/2 each, inbreeding 0"
    unmarked = ask_promptly(stream, "PLAN snow IN 4", "OK 500 pairs")
    assert unmarked[0] == f"new0 x f6-0: {figures}"

    ask(stream, "UNHEALTHY albino eclipse blizzard")
    assert ask_promptly(stream, "PLAN snow IN 4", "OK 500 pairs") == unmarked

    ask(stream, f"MORPH new0 snow {ALL_HETS}")
    offers = [f"{name} x f6-0: {figures}" for name in males[1:]]
    mates = ask_promptly(stream, "MATES f6-0 snow IN 4", "OK 9 pairs")
    assert mates == offers + ["left out as unhealthy: 1"]


for check in [lists_each_label, lists_a_tangled_colony, plans_with_a_mark]:
    with dialogue() as stream:
        check(stream)
    shutil.rmtree("data")
