#!/usr/bin/env python3
"""Goes on from the election in test/largest.py. Sources replay their counts and figures in its most
crowded precinct, and then editors drop every precinct, change the candidates and add them all again.

This takes over a minute, so the gate leaves it out.
"""
import sys
from pathlib import Path

sys.path.insert(0, str(Path(__file__).resolve().parent.parent / "test"))
from harness import Client
from largest import (
    CAST, CLIENTS, PLACES, REGISTERED, SOURCES, at_once, counts_of, run, set_up, timed, votes_text,
)

CROWDED = PLACES[0]


def replay(share):
    request = f"REPORT {CROWDED} {votes_text(counts_of(0))}"
    for name in SOURCES[share::CLIENTS]:
        source = Client(name)
        reply = source.send(request)
        assert reply.endswith(" accepted"), reply
        assert source.send(f"REPORT {CROWDED} {votes_text([0] * 32)}").endswith(" held:decrease")
        assert source.send(request) == reply

        reply = source.send(f"CAST {CROWDED} {CAST}")
        assert reply.endswith(" accepted"), reply
        assert source.send(f"CAST {CROWDED} {CAST - 1}").endswith(" held:decrease")
        assert source.send(f"CAST {CROWDED} {CAST}") == reply
        assert source.send(f"CAST {CROWDED} {CAST - 1}").endswith(" held:resent")
        assert source.send(f"CAST {CROWDED} {CAST}") == reply


def drop(share):
    editor = Client("eve")
    for place in PLACES[share::CLIENTS]:
        for line in editor.listing(f"SHOW {place}")[1:]:
            assert editor.send(f"REJECT {place} {line.split()[0]}") == "OK"
        assert editor.send(f"DROP {place}") == "OK"


def replay_and_drop():
    eve = Client("eve")

    # Each source is left with its count above registration, its accepted one and its figure.
    timed("1,000 replays in one precinct", lambda: at_once(replay))
    assert len(eve.listing(f"SHOW {CROWDED}")[1:]) == 3_000

    timed("dropping every precinct", lambda: at_once(drop))
    assert eve.send(f"PRECINCT {CROWDED} {REGISTERED}") == "OK"
    assert len(eve.listing(f"SHOW {CROWDED}")[1:]) == 3_000
    assert eve.send(f"DROP {CROWDED}") == "OK"

    assert timed("OPEN", lambda: eve.send("OPEN ann bob")) == "OK"
    timed("adding them again", lambda: at_once(set_up))
    assert Client(SOURCES[0]).send(f"REPORT {PLACES[-1]} ann=1 bob=2") == "OK 3 accepted"


run(replay_and_drop)
