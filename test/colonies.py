#!/usr/bin/env python3
"""Checks the built server's answers for large line-bred colonies, and how long they take."""
import shutil
import signal

from keeper import ask, dialogue

GENES = ["albino", "eclipse", "blizzard"]
ALL_HETS = " ".join(f"het {gene}" for gene in GENES)


def breed_colony(stream, sires, dams, generations, hets, female_look=""):
    """Enters what `line_bred` does in src/dialogue.tests."""
    ask(stream, "TRAIT snow blended")
    for number in range(sires):
        ask(stream, f"ANIMAL m0-{number} male")
    for number in range(dams):
        ask(stream, f"ANIMAL f0-{number} female {female_look}")
    for generation in range(1, generations + 1):
        for number in range(dams):
            sire = f"m{generation - 1}-{(number + generation) % sires}"
            parents = f"SIRE {sire} DAM f{generation - 1}-{number}"
            ask(stream, f"ANIMAL m{generation}-{number} male {parents}")
            ask(stream, f"ANIMAL f{generation}-{number} female {parents} {female_look}")

    # The hidden genes come last, so that filling the notebook is quick.
    for gene in GENES:
        ask(stream, f"TRAIT {gene} recessive")
    for number in range(sires):
        ask(stream, f"MORPH m0-{number} {hets}")


def ask_promptly(stream, request, expected="OK"):
    def give_up(*_):
        raise AssertionError(f"{request} took over ten seconds")

    signal.signal(signal.SIGALRM, give_up)
    signal.alarm(10)
    lines = ask(stream, request, expected)
    signal.alarm(0)
    return lines


def lists_each_label(stream):
    breed_colony(stream, 8, 8, 5, "het albino")
    for label in ask_promptly(stream, "ANIMALS", "OK 96 animals"):
        assert ask(stream, f"LABEL {label.split(',')[0]}") == [label]


def lists_a_tangled_colony(stream):
    breed_colony(stream, 15, 100, 7, "het albino")
    labels = ask_promptly(stream, "ANIMALS", "OK 1,515 animals")
    assert sum("chance unknown" in label for label in labels) == 1415


def plans_with_a_mark(stream):
    breed_colony(stream, 6, 50, 6, ALL_HETS)
    males = [f"new{number}" for number in range(10)]
    for name in males:
        ask(stream, f"ANIMAL {name} male snow")
    ask(stream, "BREEDER " + " ".join(males + [f"f6-{number}" for number in range(50)]))
    figures = "15/16 in 4 eggs, 1/2 each, inbreeding 0"
    unmarked = ask_promptly(stream, "PLAN snow IN 4", "OK 500 pairs")
    assert unmarked[0] == f"new0 x f6-0: {figures}"

    ask(stream, "UNHEALTHY albino eclipse blizzard")
    assert ask_promptly(stream, "PLAN snow IN 4", "OK 500 pairs") == unmarked

    ask(stream, f"MORPH new0 snow {ALL_HETS}")
    offers = [f"{name} x f6-0: {figures}" for name in males[1:]]
    mates = ask_promptly(stream, "MATES f6-0 snow IN 4", "OK 9 pairs")
    assert mates == offers + ["left out as unhealthy: 1"]


def enter_outsiders(stream):
    """Returns four unrelated males of each kind, with the genes that each may give."""
    males = {}
    for at in range(4):
        for count in range(4):
            hets = " ".join(f"1/3 het {gene}" for gene in GENES[:count])
            ask(stream, f"ANIMAL het{count}-{at} male {hets}")
            males[f"het{count}-{at}"] = set(GENES[:count])

        # These two are grandfathers of a surprise, but its one grandmother clears them.
        ask(stream, f"ANIMAL gran{at} female")
        for child, sex in [("son", "male"), ("daughter", "female")]:
            ask(stream, f"ANIMAL {child}s-sire{at} male")
            ask(stream, f"ANIMAL {child}{at} {sex} SIRE {child}s-sire{at} DAM gran{at}")
            males[f"{child}s-sire{at}"] = set()
        ask(stream, f"ANIMAL odd{at} male SIRE son{at} DAM daughter{at} {' '.join(GENES)}")
    return males


def plans_with_any_marks(stream, is_stated):
    """The colony's genes are stated by a seller, or only suspected because of one hatchling."""
    breed_colony(stream, 6, 50, 6, ALL_HETS if is_stated else "normal", female_look="snow")
    males = enter_outsiders(stream) | {f"m6-{number}": set(GENES) for number in range(10, 20)}
    dams = [f"f6-{number}" for number in range(50)]
    if not is_stated:
        ask(stream, f"ANIMAL pop male SIRE m6-7 DAM f6-3 {' '.join(GENES)}")
    ask(stream, "BREEDER " + " ".join([*males, *dams]))

    for count in range(1, 4):
        mark = GENES[:count]
        ask(stream, f"UNHEALTHY {' '.join(mark)}")
        unhealthy = len(dams) * sum(genes >= set(mark) for genes in males.values())
        plan = ask_promptly(stream, "PLAN snow IN 4", f"OK {len(dams) * len(males) - unhealthy:,} ")
        assert plan[-1] == f"left out as unhealthy: {unhealthy}"
        ask(stream, f"FORGET UNHEALTHY {' '.join(mark)}")


for check in [
    lists_each_label,
    lists_a_tangled_colony,
    plans_with_a_mark,
    lambda stream: plans_with_any_marks(stream, is_stated=True),
    lambda stream: plans_with_any_marks(stream, is_stated=False),
]:
    with dialogue() as (_, stream):
        check(stream)
    shutil.rmtree("data")
