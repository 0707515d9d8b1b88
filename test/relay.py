#!/usr/bin/env python3
"""Plays boards against the built program, $PROGRAM, with real sockets, files and signals."""
import json
import os
import socket
import subprocess
import time
from concurrent.futures import ThreadPoolExecutor

PROGRAM, PORT = os.environ["PROGRAM"], int(os.environ["PORT"])
OPTIONS = ["--config", "hub.json", "--spool", "spool"]
HUB_LIMIT = 16 << 20  # The default for bundles that the hub takes.
BOARD_LIMIT = 256 << 10
SENDERS, CALLERS, DIALED = ["attic", "barn"], ["cellar", "den"], "shed"


class Line:
    def __init__(self, connection):
        connection.settimeout(60)
        self.connection, self.reader = connection, connection.makefile("r")

    def __enter__(self):
        return self

    def __exit__(self, *_):
        self.reader.close()
        self.connection.close()

    def say(self, text):
        self.connection.sendall(f"{text}\n".encode())

    def hear(self):
        text = self.reader.readline()
        assert text, "the hub hung up"
        return text[:-1]


def call_in(board):
    """Redials until the hub is up and isn't busy."""
    for _ in range(1200):
        try:
            line = Line(socket.create_connection(("127.0.0.1", PORT)))
            if line.hear() == "CONNECT hub":
                line.say(f"HELLO {board} secret")
                if line.hear() == "WELCOME":
                    return line
            line.__exit__()
        except ConnectionRefusedError:
            pass
        time.sleep(0.05)
    raise AssertionError(f"{board} never got through")


def post(number):
    return json.dumps({"type": "public", "area": "c64", "origin": "far", "id": f"{number:06}",
                       "seen_by": SENDERS, "body": "x" * 500})


def deliver(board, posts):
    with call_in(board) as line:
        line.say("\n".join(["BUNDLE 1", *posts, "END"]))
        return line.hear()


def take_mail(line, drop_at=None):
    """Returns the ids that were confirmed. Stops before confirming bundle number `drop_at`."""
    ids = []
    while (header := line.hear()) != "DONE":
        number = int(header.removeprefix("BUNDLE "))
        texts = list(iter(line.hear, "END"))
        assert sum(len(text) + 1 for text in texts) <= BOARD_LIMIT
        if number == drop_at:
            break
        ids += [int(json.loads(text)["id"]) for text in texts]
        line.say(f"GOT {number}")
    return ids


def collect(board, drop_at=None):
    with call_in(board) as line:
        line.say("DONE")
        return take_mail(line, drop_at)


def answer(phone):
    with Line(phone.accept()[0]) as line:
        line.say(f"CONNECT {DIALED}")
        assert line.hear() == "HELLO hub secret"
        line.say("WELCOME")
        ids = take_mail(line)
        line.say("DONE")
        return ids


def start_hub(phone, hours):
    neighbors = [{"name": name, "password": "secret", "max_bundle_bytes": BOARD_LIMIT,
                  "areas": ["c64"]} for name in [*SENDERS, *CALLERS, DIALED]]
    neighbors[-1].update(phone=f"127.0.0.1:{phone.getsockname()[1]}", hours=hours)
    with open("hub.json", "w") as config:
        json.dump({"name": "hub", "listen": f"127.0.0.1:{PORT}", "neighbors": neighbors}, config)
    return subprocess.Popen([PROGRAM, "run", *OPTIONS])


def main():
    count = HUB_LIMIT // (len(post(0)) + 1)
    posts = [post(number) for number in range(count)]
    phone = socket.create_server(("127.0.0.1", 0))
    phone.settimeout(60)
    pool = ThreadPoolExecutor()
    hub = start_hub(phone, hours=[])
    try:
        # The largest bundle arrives by two routes at once.
        assert deliver("attic", [*posts, post(count)]) == f"REFUSED it's over {HUB_LIMIT} bytes"
        assert list(pool.map(lambda board: deliver(board, posts), SENDERS)) == ["GOT 1"] * 2

        # Both callers' lines drop partway through their mail, and then the hub is killed.
        before = list(pool.map(lambda board: collect(board, drop_at=10), CALLERS))
        hub.kill()
        hub.wait()

        hub = start_hub(phone, hours=["00:00-24:00"])
        dialed = pool.submit(answer, phone)
        for first, rest in zip(before, pool.map(collect, CALLERS)):
            assert first + rest == list(range(count))
        assert dialed.result() == list(range(count))

        status = subprocess.check_output([PROGRAM, "status", *OPTIONS], text=True)
        assert status.count(": 0 waiting") == 5, status
        hub.terminate()
        assert hub.wait(10) == 0
    finally:
        hub.kill()


if __name__ == "__main__":
    main()
