"""Helpers for the scripts, which run the built program, $PROGRAM, and play its neighbors."""
import json
import os
import socket
import subprocess
import sys
import time
from contextlib import contextmanager

PROGRAM, PORT = os.environ["PROGRAM"], int(os.environ["PORT"])
OPTIONS = ["--config", "hub.json", "--spool", "spool"]
HUB_LIMIT = 16 << 20  # The default for bundles that the hub takes.
BOARD_LIMIT = 256 << 10
SENDERS = ["attic", "barn"]  # These have seen every `post`.
MAX_SECONDS = 10  # Each step that's timed takes about a second or less.


def neighbor(name, **settings):
    return {"name": name, "password": "secret", "max_bundle_bytes": BOARD_LIMIT, **settings}


@contextmanager
def running_hub(neighbors, *options, **settings):
    """Starts the hub with a new log, and kills it at the end. The spool is kept for the next."""
    with open("hub.json", "w") as config:
        json.dump({"name": "hub", "listen": f"127.0.0.1:{PORT}", "neighbors": neighbors,
                   **settings}, config)
    with open("hub.log", "w") as log, \
            subprocess.Popen([PROGRAM, "run", *OPTIONS, *options], stderr=log) as hub:
        try:
            yield hub
        except Exception:
            print("The hub's log ends:", *log_lines()[-20:], sep="\n", file=sys.stderr)
            raise
        finally:
            hub.kill()


def log_lines():
    with open("hub.log") as log:
        return log.read().splitlines()


def count_logged(text):
    return sum(text in line for line in log_lines())


def status():
    return subprocess.check_output([PROGRAM, "status", *OPTIONS], text=True).splitlines()


@contextmanager
def promptly(step):
    began = time.monotonic()
    yield
    seconds = time.monotonic() - began
    assert seconds < MAX_SECONDS, f"{step} took {seconds:.0f} s"


def post(post_id):
    return json.dumps({"type": "public", "area": "c64", "origin": "far", "id": post_id,
                       "seen_by": SENDERS, "body": "x" * 500})


# The ids of as many posts as fit in the largest bundle that the hub takes.
IDS = [f"{number:06}" for number in range(HUB_LIMIT // (len(post("000000")) + 1))]


class Line:
    def __init__(self, connection):
        connection.settimeout(60)
        self.connection, self.reader = connection, connection.makefile("r")

    def __enter__(self):
        return self

    def __exit__(self, *_):
        self.reader.close()
        self.connection.close()

    def say(self, text):
        self.connection.sendall(f"{text}\n".encode())

    def hear(self):
        text = self.reader.readline()
        assert text, "the hub hung up"
        return text[:-1]


def call_in(board):
    """Redials until the hub is up and isn't busy."""
    for _ in range(1200):
        try:
            line = Line(socket.create_connection(("127.0.0.1", PORT)))
            if line.hear() == "CONNECT hub":
                line.say(f"HELLO {board} secret")
                if line.hear() == "WELCOME":
                    return line
            line.__exit__()
        except ConnectionRefusedError:
            pass
        time.sleep(0.05)
    raise AssertionError(f"{board} never got through")


def deliver(board, messages):
    """Makes a call that sends one bundle, and returns the hub's answer."""
    with call_in(board) as line:
        line.say("\n".join(["BUNDLE 1", *messages, "END"]))
        return line.hear()


def confirm(number, ids):
    return "GOT"


def answer_bundles(line, answer=confirm):
    """Plays the hub's turn, and returns the ids of each bundle that was offered.

    `answer` is given a bundle's number and ids. It returns "GOT", "REFUSED", or None to hang up.
    """
    offers = []
    while (header := line.hear()) != "DONE":
        number = len(offers) + 1
        assert header == f"BUNDLE {number}", header
        texts = list(iter(line.hear, "END"))
        assert sum(len(text) + 1 for text in texts) <= BOARD_LIMIT
        offers.append([json.loads(text)["id"] for text in texts])
        if (reply := answer(number, offers[-1])) is None:
            break
        line.say(f"{reply} {number}")
    return offers


def call(board, answer=confirm):
    """Makes a call that sends nothing, and returns the ids of each bundle that was offered."""
    with call_in(board) as line:
        line.say("DONE")
        return answer_bundles(line, answer)


def flatten(offers):
    return [message_id for ids in offers for message_id in ids]


def collect(board):
    """Makes a call that confirms all that it's offered, and returns the ids."""
    return flatten(call(board))


def collect_within_limit(board, limit):
    """Calls until the board has all of IDS, and expects each call to be as full as it may be."""
    for first in range(0, len(IDS), limit):
        assert collect(board) == IDS[first:first + limit]
    assert collect(board) == []
