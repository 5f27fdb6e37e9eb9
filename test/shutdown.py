#!/usr/bin/env python3
"""Stops the built server while it's wording the reply to a write that it has saved, or a query.

No scenario test can do this, since work takes no time there.
"""
from keeper import ask, dialogue, stop

MAY_CARRY_ALL = " ".join(f"499999/999983 het t{trait}" for trait in range(32))


def enter_tangled_family(stream):
    """Breeds each of 12 sires, who may carry any of 32 traits, with each of old's 12 daughters."""
    ask(stream, "ANIMAL pa male")
    ask(stream, "ANIMAL ma female")
    ask(stream, "TRIAL pa ma")
    ask(stream, "CONFIRM")
    ask(stream, "HATCH 1 old male")
    for number in range(12):
        ask(stream, f"ANIMAL m{number} male")
        ask(stream, f"ANIMAL f{number} female SIRE old")
        ask(stream, f"TRIAL m{number} f{number}")
        ask(stream, "CONFIRM")
    for number in range(33 * 144):
        ask(stream, f"ANIMAL h{number} unsexed SIRE m{number // 12 % 12} DAM f{number % 12}")
    for trait in range(32):
        ask(stream, f"TRAIT t{trait} recessive")
        ask(stream, f"UNHEALTHY t{trait}")
    for number in range(12):
        ask(stream, f"MORPH m{number} {MAY_CARRY_ALL}")


def reply_during_shutdown(server, stream, request):
    # The reply to TRAITS shows that the server has read the request behind it.
    ask(stream, f"TRAITS\n{request}")
    stop(server)
    return stream.read()


with dialogue() as (server, stream):
    enter_tangled_family(stream)
    ask(stream, f"ANIMAL elder male {MAY_CARRY_ALL}")

    # This unsettles old and his daughters too, so its label and warnings take about ten times
    # as long to work out as a shutdown waits.
    reply = reply_during_shutdown(server, stream, "PARENTS old SIRE elder")
    assert reply == "  old is no longer in season 1\nOK that is saved\n", reply

with dialogue() as (server, stream):
    ask(stream, "FORGET ANIMAL elder", "ERR needed: the record of old mentions elder")

    reply = reply_during_shutdown(server, stream, "SEASONS")
    assert reply == "ERR down: the server is stopping\n", reply
