"""Starts the built server and talks to it, for the scripts in this folder."""
import contextlib
import os
import socket
import subprocess


@contextlib.contextmanager
def dialogue():
    port = os.environ["PORT"]
    server = subprocess.Popen([os.environ["PROGRAM"], "--port", port], stdout=subprocess.PIPE)
    try:
        assert server.stdout.readline().startswith(b"listening")
        with socket.create_connection(("127.0.0.1", int(port)), timeout=120) as connection:
            stream = connection.makefile("rw")
            assert stream.readline().startswith("OK Gecko")
            yield stream
    finally:
        server.kill()
        server.wait()


def ask(stream, request, expected="OK"):
    """Returns a reply's indented lines, and checks how its last line begins."""
    stream.write(request + "\n")
    stream.flush()
    lines = []
    while (line := stream.readline()).startswith("  "):
        lines.append(line.strip())
    assert line.startswith(expected), (request, line)
    return lines
