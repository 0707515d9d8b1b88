#!/usr/bin/env python3
"""Makes each kind of change in bulk, to a large backlog.

No call is served during a change, so its time mustn't grow as its size times the backlog's.
"""
import json
import subprocess
import time
from contextlib import contextmanager

from relay import OPTIONS, PORT, PROGRAM, collect, deliver

AREAS = [f"area{number}" for number in range(50_000)]
POSTS_PER_AREA = 3
MAX_SECONDS = 10  # Each step takes about a second or less.

slow_steps = []


@contextmanager
def promptly(step):
    began = time.monotonic()
    yield
    seconds = time.monotonic() - began
    if seconds >= MAX_SECONDS:
        slow_steps.append(f"{step} took {seconds:.0f} s")


@contextmanager
def running_hub(*options, **areas_by_board):
    neighbors = [{"name": name, "password": "secret", "max_bundle_bytes": 256 << 10, "areas": areas}
                 for name, areas in areas_by_board.items()]
    with open("hub.json", "w") as config:
        json.dump({"name": "hub", "listen": f"127.0.0.1:{PORT}", "neighbors": neighbors}, config)
    with open("hub.log", "w") as log, \
            subprocess.Popen([PROGRAM, "run", *OPTIONS, *options], stderr=log) as hub:
        try:
            yield hub
        finally:
            hub.kill()


def count_logged(text):
    with open("hub.log") as log:
        return sum(text in line for line in log)


def requests(*kinds):
    return [json.dumps({"type": kind, "area": area}) for area in AREAS for kind in kinds]


def main():
    posts = [json.dumps({"type": "public", "area": area, "origin": "far", "id": str(number),
                         "seen_by": []}) for number, area in enumerate(AREAS * POSTS_PER_AREA)]
    with running_hub(attic=[], barn=AREAS, cellar=AREAS, den=AREAS, loft=AREAS, shed=AREAS):
        for step, board, messages in [
            ("posting", "attic", posts),
            ("subscribing", "attic", requests("subscribe")),
            ("unsubscribing", "barn", requests("unsubscribe")),
            ("leaving and rejoining", "cellar", requests("unsubscribe", "subscribe")),
            ("sending second copies", "den", posts),
        ]:
            with promptly(step):
                assert deliver(board, messages) == "GOT 1"

    fewer = dict(attic=[], barn=AREAS, cellar=AREAS, den=AREAS, loft=[], shed=AREAS)
    with running_hub(**fewer) as hub, promptly("refusing to start with fewer areas"):
        assert hub.wait(60) == 2
    assert count_logged(f"posts: {POSTS_PER_AREA}") == len(AREAS)

    with running_hub("--cancel-mail", **fewer):
        with promptly("restarting with fewer areas"):
            assert collect("loft") == []
        assert count_logged(f"posts cancelled: {POSTS_PER_AREA}") == len(AREAS)
        with promptly("collecting"):
            assert collect("shed") == list(range(len(posts)))
        for board in ["attic", "barn", "cellar", "den"]:
            assert collect(board) == []

    assert not slow_steps, slow_steps


if __name__ == "__main__":
    main()
