#!/usr/bin/env python3
"""Plays README.md's dialogues against the built server, and restarts it to see what was saved."""
import os
import pathlib
import socket
import subprocess


def replies_to(requests):
    """Starts the server, sends requests that end with QUIT, and stops it."""
    port = os.environ["PORT"]
    command = [os.environ["PROGRAM"], "--port", port, "--data", "data"]
    server = subprocess.Popen(command, stdout=subprocess.PIPE)
    try:
        assert server.stdout.readline().startswith(b"listening")
        with socket.create_connection(("127.0.0.1", int(port)), timeout=60) as connection:
            connection.sendall("".join(f"{request}\n" for request in requests).encode())
            return connection.makefile().read().splitlines()
    finally:
        server.terminate()
        assert server.wait(30) == 0


readme = (pathlib.Path(__file__).resolve().parent.parent / "README.md").read_text()
for block in readme.split("```text\n")[1:]:
    dialogue = block.split("```")[0].splitlines()
    replies = replies_to(line[2:] for line in dialogue if line.startswith("> "))
    assert replies == [line for line in dialogue if not line.startswith("> ")], "\n".join(replies)
assert "  pip, female: snow, 66% possible het albino" in replies_to(["SEASON 1", "QUIT"])
assert "OK 4 breeders" in replies_to(["BREEDERS", "QUIT"])
