"""Starts the built server and talks to it, for the scripts here and in slow/.

The test runner sets PROGRAM and PORT, and starts each script in an empty folder.
"""
import os
import socket
import subprocess

PORT = int(os.environ["PORT"])
EDITOR = "eve"


def token(client):
    return f"{client}-0123456789abcdef"


def start_server(sources, before_start=None):
    """The new process calls before_start, if there is one, before it runs the server."""
    environment = dict(
        os.environ,
        EDITOR_TOKENS=f"{EDITOR}:{token(EDITOR)}",
        SOURCE_TOKENS=",".join(f"{source}:{token(source)}" for source in sources),
    )
    with open("server.log", "a") as log:
        server = subprocess.Popen(
            [os.environ["PROGRAM"], "--listen", f"127.0.0.1:{PORT}"],
            env=environment, stdout=subprocess.PIPE, stderr=log, preexec_fn=before_start,
        )
    assert server.stdout.readline().startswith(b"listening on"), "the server didn't start"
    return server


def connect():
    return socket.create_connection(("127.0.0.1", PORT), timeout=60).makefile("rw")


class Client:
    """A connection that has signed in."""

    def __init__(self, name):
        self.stream = connect()
        role = "editor" if name == EDITOR else "source"
        reply = self.send(f"AUTH {token(name)}")
        assert reply == f"OK {role} {name}", reply

    def send(self, request):
        self.stream.write(request + "\n")
        self.stream.flush()
        return self.stream.readline().rstrip("\n")

    def listing(self, command):
        """Returns every line of a listing, from all of its pages."""
        lines, request = [], command
        while True:
            header = self.send(request).split()
            assert header[0] == "OK", header
            lines += [self.stream.readline().rstrip("\n") for _ in range(int(header[1]))]
            if header[2:] != ["more"]:
                return lines
            request = f"{command} {lines[-1].split()[0]}"
