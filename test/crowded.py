#!/usr/bin/env python3
"""Fills the built server with connections that are left open, as a feed that leaks them would, and
checks that others can still get in. The server gets few file descriptors, so that it fills quickly.
"""
import resource
import time

from harness import Client, connect, start_server, token

MAX_FILES = 256
IDLE_SECONDS = 7  # A full listener gives a quiet connection 5 s.


def limit_files():
    resource.setrlimit(resource.RLIMIT_NOFILE, (MAX_FILES, MAX_FILES))


def leak(last_words):
    stream = connect()
    stream.write(last_words)
    stream.flush()
    return stream


def check_room_after(last_words):
    """Each leaked connection sends last_words, and then nothing."""
    server = start_server(["county", "wire"], before_start=limit_files)
    try:
        eve = Client("eve")
        left_open = [leak(last_words) for _ in range(MAX_FILES)]
        time.sleep(IDLE_SECONDS)
        left_open += [Client("eve"), Client("county")]

        # The editor who has been quiet for the longest still has her connection.
        assert eve.send("SOURCES") == "OK 0"
    finally:
        server.kill()
        server.wait()


# A client may stop before it signs in, right after that, after a request or partway through one.
AUTH = f"AUTH {token('wire')}\n"
for last_words in ["", AUTH, AUTH + "REPORT north/1 ann=1 bob=2\n", AUTH + "REPORT nor"]:
    check_room_after(last_words)
