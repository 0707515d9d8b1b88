#!/usr/bin/env python3
"""Plays boards against the built program, with real sockets, files and signals."""
import socket
from concurrent.futures import ThreadPoolExecutor

from club import (HUB_LIMIT, IDS, SENDERS, Line, answer_bundles, call, collect, deliver, flatten,
                  neighbor, post, running_hub, status)

CALLERS, DIALED = ["cellar", "den"], "shed"


def drop_at_bundle_10(board):
    """Returns the ids that were confirmed."""
    return flatten(call(board, lambda number, ids: None if number == 10 else "GOT")[:9])


def pick_up(phone):
    with Line(phone.accept()[0]) as line:
        line.say(f"CONNECT {DIALED}")
        assert line.hear() == "HELLO hub secret"
        line.say("WELCOME")
        ids = flatten(answer_bundles(line))
        line.say("DONE")
        return ids


def neighbors(phone, hours):
    number = f"127.0.0.1:{phone.getsockname()[1]}"
    return [neighbor(name, areas=["c64"]) for name in [*SENDERS, *CALLERS]] + [
        neighbor(DIALED, areas=["c64"], phone=number, hours=hours)]


def main():
    posts = [post(post_id) for post_id in IDS]
    phone = socket.create_server(("127.0.0.1", 0))
    phone.settimeout(60)
    pool = ThreadPoolExecutor()
    with running_hub(neighbors(phone, hours=[])):
        # The largest bundle arrives by two routes at once.
        assert deliver("attic", [*posts, post("999999")]) == f"REFUSED it's over {HUB_LIMIT} bytes"
        assert list(pool.map(lambda board: deliver(board, posts), SENDERS)) == ["GOT 1"] * 2

        # Both callers' lines drop partway through their mail, and then the hub is killed.
        before = list(pool.map(drop_at_bundle_10, CALLERS))

    with running_hub(neighbors(phone, hours=["00:00-24:00"])) as hub:
        dialed = pool.submit(pick_up, phone)
        for first, rest in zip(before, pool.map(collect, CALLERS)):
            assert first + rest == IDS
        assert dialed.result() == IDS

        report = status()
        assert sum(": 0 waiting" in line for line in report) == 5, report
        hub.terminate()
        assert hub.wait(10) == 0


if __name__ == "__main__":
    main()
