#!/usr/bin/env python3
"""Plays README.md's dialogues against the built server, and restarts it to see what was saved."""
import pathlib

from keeper import connect, running_server, stop


def replies_to(requests):
    """Starts the server, sends requests that end with QUIT, and stops it."""
    with running_server("--data", "data") as server, connect() as stream:
        stream.writelines(f"{request}\n" for request in requests)
        stream.flush()
        replies = stream.read().splitlines()
        stop(server)
        return replies


readme = (pathlib.Path(__file__).resolve().parent.parent / "README.md").read_text()
for block in readme.split("```text\n")[1:]:
    dialogue = block.split("```")[0].splitlines()
    replies = replies_to(line[2:] for line in dialogue if line.startswith("> "))
    assert replies == [line for line in dialogue if not line.startswith("> ")], "\n".join(replies)
assert "  pip, female: snow, 66% possible het albino" in replies_to(["SEASON 1", "QUIT"])
assert "OK 4 breeders" in replies_to(["BREEDERS", "QUIT"])
