#!/usr/bin/env python3
"""Fills the built server with connections that are left open, as a feed that leaks them would, and
checks that others can still get in. The server gets few file descriptors, so that it fills quickly.

The test runner sets PROGRAM and PORT.
"""
import os
import resource
import socket
import subprocess
import time

PORT = int(os.environ["PORT"])
MAX_FILES = 256
IDLE_SECONDS = 7  # A full listener gives a quiet connection 5 s.


def token(client):
    return f"{client}-0123456789abcdef"


def start_server():
    server = subprocess.Popen(
        [os.environ["PROGRAM"], "--listen", f"127.0.0.1:{PORT}"],
        env=dict(
            os.environ,
            EDITOR_TOKENS=f"eve:{token('eve')}",
            SOURCE_TOKENS=f"county:{token('county')},wire:{token('wire')}",
        ),
        stdout=subprocess.PIPE,
        preexec_fn=lambda: resource.setrlimit(resource.RLIMIT_NOFILE, (MAX_FILES, MAX_FILES)),
    )
    assert server.stdout.readline().startswith(b"listening on"), "the server didn't start"
    return server


def connect(text):
    stream = socket.create_connection(("127.0.0.1", PORT), timeout=60).makefile("rw")
    stream.write(text)
    stream.flush()
    return stream


def sign_in(role, name):
    stream = connect(f"AUTH {token(name)}\n")
    reply = stream.readline()
    assert reply == f"OK {role} {name}\n", reply
    return stream


def check_room_after(last_words):
    """Each leaked connection sends last_words, and then nothing."""
    server = start_server()
    try:
        eve = sign_in("editor", "eve")
        left_open = [connect(last_words) for _ in range(MAX_FILES)]
        time.sleep(IDLE_SECONDS)
        left_open += [sign_in("editor", "eve"), sign_in("source", "county")]

        # The editor who has been quiet for the longest still has her connection.
        eve.write("SOURCES\n")
        eve.flush()
        assert eve.readline() == "OK 0\n"
    finally:
        server.kill()
        server.wait()


# A client may stop before it signs in, right after that, after a request or partway through one.
AUTH = f"AUTH {token('wire')}\n"
for last_words in ["", AUTH, AUTH + "REPORT north/1 ann=1 bob=2\n", AUTH + "REPORT nor"]:
    check_room_after(last_words)
