#!/usr/bin/env python3
"""Fills the built server's notebook to each limit, checks its odds, and kills and restarts it.

Run it in an empty folder, with the program's path in PROGRAM and a free port in PORT.
"""
import pathlib
import sys
from fractions import Fraction

sys.path.append(str(pathlib.Path(__file__).resolve().parent.parent / "test"))
from keeper import ask, dialogue

with dialogue(timeout=120) as (_, stream):
    ask(stream, "ANIMAL pa male")
    for number in range(1000):
        ask(stream, f"ANIMAL dam{number} female")
        ask(stream, f"TRIAL pa dam{number}")
        ask(stream, "CONFIRM")
    ask(stream, "ANIMAL ma female")
    ask(stream, "TRIAL pa ma")
    ask(stream, "CONFIRM", "ERR full")

    # The traits come last, so that filling the notebook is quick.
    for number in range(3997):
        ask(stream, f"HATCH {1 + number % 1000} egg{number}")
    ask(stream, "TRAIT albino recessive")
    for number in range(31):
        ask(stream, f"TRAIT t{number} blended")
    ask(stream, "TRAIT more blended", "ERR full")
    for number in range(100):
        ask(stream, f"UNHEALTHY t30 t{number % 10} t{10 + number // 10}")
    ask(stream, "UNHEALTHY t30", "ERR full")
    ask(stream, "MORPH pa albino " + " ".join(f"t{number}" for number in range(30)))
    ask(stream, "MORPH dam0 1/2 het albino")

    # This is her fifth normal hatchling from an albino sire.
    assert "dam0's chance of het albino: was 1/17, now 1/33" in ask(stream, "HATCH 1 last")
    ask(stream, "HATCH 1 more", "ERR full")

    looks = [line for line in ask(stream, "TRIAL pa dam0") if line[0].isdigit()]
    assert len(looks) == 101 and sum(Fraction(line.split()[0]) for line in looks) == 1

    reply = ask(stream, "MORPH pa albino " + " ".join(f"t{number}" for number in range(31)))
    assert sum(line.startswith("warning") for line in reply) == 1000
    ask(stream, "TRIAL pa ma", "ERR unhealthy")
    ask(stream, "CLOSE 1000")
    ask(stream, "REOPEN 1000", "ERR unhealthy")
    assert len(ask(stream, "REOPEN 1", "OK season 1: pa x dam0, open, 5 hatchlings")) == 999
    labels = ask(stream, "ANIMALS", "OK 5,000 animals")

with dialogue(timeout=120) as (_, stream):
    assert ask(stream, "ANIMALS") == labels
    ask(stream, "SEASONS", "OK 1,000 seasons")

    # These two dams each have four normal hatchlings, which is too many for a het and an albino.
    ask(stream, "MORPH pa het albino")
    assert "pa, male: normal, presumed het albino" in ask(stream, "SHOW pa")
    ask(stream, "MORPH dam1 albino")
    ask(stream, "MORPH dam2 albino")
    assert "chance of het albino: 1 (presumed, doubtful)" in ask(stream, "SHOW pa")
    assert ask(stream, "TRIAL pa ma")[-2].startswith("doubtful: pa's presumed het albino")
    assert sum("(doubtful)" in label for label in ask(stream, "ANIMALS")) == 1

    # The last season's pair is healthy again.
    labels = ask(stream, "ANIMALS")
    ask(stream, "REOPEN 1000", "OK season 1000: pa x dam999, open, 3 hatchlings")
    assert ask(stream, "ANIMALS") == labels

    # The most breeders, with the most pairs, the most wanted traits and the most eggs.
    everything = " ".join(f"t{number}" for number in range(30))
    for number in range(50):
        ask(stream, f"SEX egg{number} male")
        ask(stream, f"BREEDER egg{number} dam{number}")
    ask(stream, "BREEDER pa", "ERR full")
    ask(stream, f"MORPH pa het albino {everything}")
    for number in range(50):
        ask(stream, f"MORPH egg{number} {everything}")
    plan = ask(stream, f"PLAN het albino {everything} IN 50", "OK 2,500 pairs")
    assert sum(" in 50 eggs, " in line for line in plan) == 20
    assert "season 2 is open" in ask(stream, "MATES pa albino IN 50", "OK 3 pairs")[0]
