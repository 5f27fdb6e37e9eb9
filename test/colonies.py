#!/usr/bin/env python3
"""Checks the built server's answers for large line-bred colonies, and how long they take."""
import pathlib
import shutil
import sys
import time

sys.path.append(str(pathlib.Path(__file__).resolve().parent.parent / "slow"))
from keeper import ask, dialogue


def breed_colony(stream, sires, dams, generations, hets):
    """Enters what `line_bred` does in src/dialogue.tests."""
    for number in range(sires):
        ask(stream, f"ANIMAL m0-{number} male")
    for number in range(dams):
        ask(stream, f"ANIMAL f0-{number} female")
    for generation in range(1, generations + 1):
        for number in range(dams):
            sire = f"m{generation - 1}-{(number + generation) % sires}"
            parents = f"SIRE {sire} DAM f{generation - 1}-{number}"
            ask(stream, f"ANIMAL m{generation}-{number} male {parents}")
            ask(stream, f"ANIMAL f{generation}-{number} female {parents}")

    # The traits come last, so that filling the notebook is quick.
    for trait in ["albino recessive", "eclipse recessive", "blizzard recessive", "snow blended"]:
        ask(stream, f"TRAIT {trait}")
    for number in range(sires):
        ask(stream, f"MORPH m0-{number} {hets}")


def ask_promptly(stream, request, expected="OK"):
    start = time.monotonic()
    lines = ask(stream, request, expected)
    seconds = time.monotonic() - start
    assert seconds < 10, f"{request} took {seconds:.0f} s"
    return lines


def lists_each_label(stream):
    breed_colony(stream, 8, 8, 5, "het albino")
    for label in ask_promptly(stream, "ANIMALS", "OK 96 animals"):
        assert ask(stream, f"LABEL {label.split(',')[0]}") == [label]


def lists_a_tangled_colony(stream):
    breed_colony(stream, 15, 100, 7, "het albino")
    labels = ask_promptly(stream, "ANIMALS", "OK 1,515 animals")
    assert sum("chance unknown" in label for label in labels) == 1415


for check in [lists_each_label, lists_a_tangled_colony]:
    with dialogue() as stream:
        check(stream)
    shutil.rmtree("data")
