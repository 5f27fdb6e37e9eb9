"""Starts the built server and talks to it, for the scripts in this folder and in slow/."""
import contextlib
import os
import socket
import subprocess

PORT = os.environ["PORT"]


@contextlib.contextmanager
def running_server(*flags):
    """Kills the server at the end, as a crash would, unless it has been stopped."""
    command = [os.environ["PROGRAM"], "--port", PORT, *flags]
    server = subprocess.Popen(command, stdout=subprocess.PIPE)
    try:
        assert server.stdout.readline().startswith(b"listening")
        yield server
    finally:
        server.kill()
        server.wait()


def stop(server):
    """Shuts the server down in good order."""
    server.terminate()
    assert server.wait(30) == 0


def connect(timeout=60):
    """Returns a connection, whose greeting is still to be read."""
    with socket.create_connection(("127.0.0.1", int(PORT)), timeout=timeout) as connection:
        return connection.makefile("rw")


@contextlib.contextmanager
def dialogue(timeout=60):
    """Starts the server, and returns it with a connection that's ready for requests."""
    with running_server() as server, connect(timeout) as stream:
        assert stream.readline().startswith("OK Gecko")
        yield server, stream


def ask(stream, request, expected="OK"):
    """Returns a reply's indented lines, and checks how its last line begins."""
    stream.write(request + "\n")
    stream.flush()
    lines = []
    while (line := stream.readline()).startswith("  "):
        lines.append(line.strip())
    assert line.startswith(expected), (request, line)
    return lines
