#!/usr/bin/env python3
"""Boards read a bundle steadily, but take longer over it than the silence limit.

The system takes a small bundle from the hub at once, so the hub is waiting for GOT while the board
reads. With a large one it's still writing. The simulated network shows no progress in either case.
"""
import json
import socket
import subprocess
import time
from concurrent.futures import ThreadPoolExecutor

from relay import OPTIONS, PORT, PROGRAM, Line, collect, deliver

SILENCE_SECONDS = 4
BODY_BYTES = {"barn": 500_000, "cellar": 16_000_000}  # Each board has an area of its own name.


def read_slowly(board):
    connection = socket.socket()
    connection.setsockopt(socket.SOL_SOCKET, socket.SO_RCVBUF, 8192)
    connection.connect(("127.0.0.1", PORT))
    with Line(connection) as line:
        line.say(f"HELLO {board} secret\nDONE")
        assert [line.hear() for _ in range(3)] == ["CONNECT hub", "WELCOME", "BUNDLE 1"]
        for _ in range(100):
            assert line.reader.read(BODY_BYTES[board] // 100), "the hub hung up"
            time.sleep(2 * SILENCE_SECONDS / 100)
        assert line.hear().endswith('x"}') and line.hear() == "END"
        line.say("GOT 1")
        assert line.hear() == "DONE"
    assert collect(board) == []


def main():
    neighbors = [{"name": name, "password": "secret", "max_bundle_bytes": 16 << 20, "areas": [name]}
                 for name in ["attic", *BODY_BYTES]]
    with open("hub.json", "w") as config:
        json.dump({"name": "hub", "listen": f"127.0.0.1:{PORT}", "modems": 3,
                   "silence_seconds": SILENCE_SECONDS, "neighbors": neighbors}, config)

    hub = subprocess.Popen([PROGRAM, "run", *OPTIONS])
    try:
        for area, size in BODY_BYTES.items():
            post = {"type": "public", "area": area, "origin": "attic", "id": "1", "seen_by": [],
                    "body": "x" * size}
            assert deliver("attic", [json.dumps(post)]) == "GOT 1"
        list(ThreadPoolExecutor().map(read_slowly, BODY_BYTES))
    finally:
        hub.kill()


if __name__ == "__main__":
    main()
