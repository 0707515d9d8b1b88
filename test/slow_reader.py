#!/usr/bin/env python3
"""Boards read a bundle steadily, but take longer over it than the silence limit.

The system takes a small bundle from the hub at once, so the hub is waiting for GOT while the board
reads. With a large one it's still writing. The simulated network shows no progress in either case.

A board with a baud is given time even when its buffers hide its progress, but only so much.
"""
import json
import socket
import time
from concurrent.futures import ThreadPoolExecutor

from club import PORT, Line, call_in, collect, deliver, neighbor, running_hub

SILENCE_SECONDS = 4
TRANSIT_SECONDS = 6

# Each board has an area of its own name.
WITHOUT_BAUD = {"barn": 500_000, "cellar": 16_000_000}
WITH_BAUD = {"den": 9000, "loft": 16_000_000, "shed": 16_000_000}
BODY_BYTES = WITHOUT_BAUD | WITH_BAUD


def read_slowly(board):
    connection = socket.socket()
    connection.setsockopt(socket.SOL_SOCKET, socket.SO_RCVBUF, 8192)
    connection.connect(("127.0.0.1", PORT))
    with Line(connection) as line:
        line.say(f"HELLO {board} secret\nDONE")
        assert [line.hear() for _ in range(3)] == ["CONNECT hub", "WELCOME", "BUNDLE 1"]
        for _ in range(100):
            assert line.reader.read(BODY_BYTES[board] // 100), "the hub hung up"
            time.sleep(2 * SILENCE_SECONDS / 100)
        assert line.hear().endswith('x"}') and line.hear() == "END"
        line.say("GOT 1")
        assert line.hear() == "DONE"
    assert collect(board) == []


def pause_and_confirm(board):
    with call_in(board) as line:
        line.say("DONE")
        time.sleep(SILENCE_SECONDS + TRANSIT_SECONDS / 2)
        assert line.hear() == "BUNDLE 1" and line.hear().endswith('x"}') and line.hear() == "END"
        line.say("GOT 1")
        assert line.hear() == "DONE"
    assert collect(board) == []


def stall(board):
    """Reads some of the bundle late in its time, which mustn't start that time again."""
    with call_in(board) as line:
        began = time.monotonic()
        line.say("DONE")
        time.sleep(TRANSIT_SECONDS - 1)
        line.reader.read(BODY_BYTES[board] // 4)
        with call_in(board) as second:  # It's told BUSY until the hub has hung up.
            overtime = time.monotonic() - began - TRANSIT_SECONDS - SILENCE_SECONDS
            assert 0 <= overtime < TRANSIT_SECONDS / 2, overtime
            second.say("DONE")
            assert second.hear() == "BUNDLE 1"


def main():
    neighbors = [neighbor(name, max_bundle_bytes=16 << 20, areas=[name])
                 for name in ["attic", *BODY_BYTES]]
    for entry in neighbors:
        if entry["name"] in WITH_BAUD:
            entry["baud"] = BODY_BYTES[entry["name"]] * 10 // TRANSIT_SECONDS

    with running_hub(neighbors, modems=6, silence_seconds=SILENCE_SECONDS):
        for area, size in BODY_BYTES.items():
            post = {"type": "public", "area": area, "origin": "attic", "id": "1", "seen_by": [],
                    "body": "x" * size}
            assert deliver("attic", [json.dumps(post)]) == "GOT 1"
        plays = {"barn": read_slowly, "cellar": read_slowly, "den": pause_and_confirm,
                 "loft": pause_and_confirm, "shed": stall}
        list(ThreadPoolExecutor(len(plays)).map(lambda board: plays[board](board), plays))


if __name__ == "__main__":
    main()
