#!/usr/bin/env python3
"""Runs the largest election through the built server: 50,000 precincts, 32 candidates and 1,000
sources, all with the longest names. Then kills it, and checks that the totals come back. It does
that again with a figure of the ballots cast in every precinct. Last, the sources confirm each other's
count in one precinct, and some replay a long night in another.
"""
import time
from concurrent.futures import ThreadPoolExecutor

from harness import Client, start_server

CLIENTS = 100
REGISTERED = 100_000_000
CAST = 99_000_000


def name(prefix, number):
    return f"{prefix}{number:031}"


PLACES = [f"{name('r', i // 50)}/{name('p', i)}" for i in range(50_000)]
CANDIDATES = [name("c", i) for i in range(32)]
SOURCES = [name("s", i) for i in range(1_000)]


def timed(label, work):
    began = time.monotonic()
    result = work()
    print(f"{label}: {time.monotonic() - began:.2f} s", flush=True)
    return result


def at_once(work):
    with ThreadPoolExecutor(CLIENTS) as pool:
        list(pool.map(work, range(CLIENTS)))


def votes_text(counts):
    return " ".join(f"{candidate}={votes}" for candidate, votes in zip(CANDIDATES, counts))


def counts_of(precinct):
    return [3_000_000 + precinct * candidate % 1_009 for candidate in range(32)]


def set_up(share):
    editor = Client("eve")
    for place in PLACES[share::CLIENTS]:
        assert editor.send(f"PRECINCT {place} {REGISTERED}") == "OK"
    for source in SOURCES[share::CLIENTS]:
        assert editor.send(f"RANK {source} 1") == "OK"


def report(share):
    source = Client(SOURCES[share])
    for i in range(share, len(PLACES), CLIENTS):
        assert source.send(f"REPORT {PLACES[i]} {votes_text(counts_of(i))}") == "OK 1 accepted"


def crowd_one_precinct(share):
    for source in SOURCES[share::CLIENTS]:
        reply = Client(source).send(f"REPORT {PLACES[0]} {votes_text([999_999_999_999] * 32)}")
        assert reply.endswith(" held:over_registration"), reply


def trust(share):
    editor = Client("eve")
    for source in SOURCES[share::CLIENTS]:
        assert editor.send(f"TRUST {source}") == "OK"


def cast(share):
    source = Client(SOURCES[share])
    for place in PLACES[share::CLIENTS]:
        assert source.send(f"CAST {place} {CAST}").endswith(" accepted")


def confirm():
    """Source 1 is left out, since it has the count that this one looks like a typo of."""
    first, *middle, last = counts_of(1)
    request = f"REPORT {PLACES[1]} {votes_text([last, *middle, first])}"
    assert Client(SOURCES[0]).send(request).endswith(" held:swapped")

    def agree(share):
        for source in SOURCES[2:][share::CLIENTS]:
            assert Client(source).send(request).endswith(" accepted")

    at_once(agree)


def replay_long_night(share):
    """Sends as many counts as the desk has to remember, and then the same again."""
    source = Client(SOURCES[share])
    night = [[votes + step for votes in counts_of(2)] for step in range(1, 101)]
    *earlier, latest = [f"REPORT {PLACES[2]} {votes_text(counts)}" for counts in night]
    replies = [source.send(request) for request in [*earlier, latest]]
    assert all(reply.endswith(" accepted") for reply in replies), replies
    for request in earlier:
        assert source.send(request).endswith(" held:resent")
    assert source.send(latest) == replies[-1]


def check_total(editor, ruled_out=0):
    [line] = timed("TOTAL", lambda: editor.listing("TOTAL"))
    sums = [sum(column) for column in zip(*map(counts_of, range(len(PLACES))))]
    assert line.endswith(f" votes {votes_text(sums)}"), line
    outstanding = REGISTERED * len(PLACES) - sum(sums) - ruled_out
    following = f"ruled_out={ruled_out} " if ruled_out else "at_stake="
    assert f" outstanding={outstanding} {following}" in line, line


def restart(server):
    server.kill()
    server.wait()
    return timed("restart", lambda: start_server(SOURCES))


def run(afterward=lambda: None):
    server = start_server(SOURCES)
    try:
        timed("setting up", lambda: at_once(set_up))
        eve = Client("eve")
        assert eve.send("PRECINCT one/more 1").startswith("ERR full ")
        assert eve.send(f"OPEN {' '.join(CANDIDATES)}") == "OK"
        timed("50,000 reports", lambda: at_once(report))
        timed("1,000 reports on one precinct", lambda: at_once(crowd_one_precinct))

        check_total(eve)
        timed("TOTAL from 100 editors", lambda: at_once(lambda _: Client("eve").listing("TOTAL")))
        sizes = {"REGIONS": 1_000, "PRECINCTS": 50_000, "DISPUTES": 1, "SOURCES": 1_000}
        sizes[f"SHOW {PLACES[0]}"] = 1_002
        for command, size in sizes.items():
            assert len(timed(command.split()[0], lambda: eve.listing(command))) == size, command

        server = restart(server)
        check_total(Client("eve"))

        timed("trusting every source", lambda: at_once(trust))
        timed("50,000 figures", lambda: at_once(cast))
        server = restart(server)

        # The crowded precinct is disputed, so it goes by its registration.
        check_total(Client("eve"), ruled_out=(REGISTERED - CAST) * (len(PLACES) - 1))
        timed("998 confirmed counts on one precinct", confirm)
        timed("100 nights of 100 counts, each replayed", lambda: at_once(replay_long_night))
        afterward()
        server.terminate()
        assert server.wait(20) == 0, "the server didn't stop cleanly"
    finally:
        server.kill()


if __name__ == "__main__":
    run()
