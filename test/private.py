#!/usr/bin/env python3
"""Passes on, returns, holds and reroutes the most private messages that fit in a bundle."""
import json
import subprocess
from contextlib import contextmanager

from backlog import count_logged, promptly, slow_steps
from relay import BOARD_LIMIT, HUB_LIMIT, OPTIONS, PORT, PROGRAM, call_in, deliver


@contextmanager
def running_hub(boards, **settings):
    neighbors = [{"name": name, "password": "secret", "max_bundle_bytes": BOARD_LIMIT}
                 for name in boards]
    with open("hub.json", "w") as config:
        json.dump({"name": "hub", "listen": f"127.0.0.1:{PORT}", "neighbors": neighbors,
                   **settings}, config)
    with open("hub.log", "w") as log, \
            subprocess.Popen([PROGRAM, "run", *OPTIONS], stderr=log) as hub:
        try:
            yield
        finally:
            hub.kill()


def private(number, initial="t"):
    """Each is to and from a board of its own."""
    return json.dumps({"type": "private", "to": f"{initial}{number:06}",
                       "origin": f"o{number:06}", "id": "1", "seen_by": []}, separators=(",", ":"))


def collect_ids(board):
    ids = []
    with call_in(board) as line:
        line.say("DONE")
        while (header := line.hear()) != "DONE":
            ids += [json.loads(text)["id"] for text in iter(line.hear, "END")]
            line.say(header.replace("BUNDLE", "GOT"))
    return ids


def status():
    return subprocess.check_output([PROGRAM, "status", *OPTIONS], text=True).splitlines()


def main():
    numbers = range(HUB_LIMIT // (len(private(0)) + 1))
    held = [f"no route to o{number:06}: 1 held" for number in numbers]
    with running_hub(["attic"]):
        with promptly("returning"):
            assert deliver("attic", [private(number) for number in numbers]) == "GOT 1"
        assert count_logged("returned the private") == len(numbers)
        assert count_logged("holding the private") == len(numbers)
        with promptly("reporting"):
            assert status()[1:] == held

    with running_hub(["attic", "barn"], default_route="barn"), promptly("releasing"):
        assert collect_ids("attic") == []
        assert status()[1:] == [f"barn: {len(numbers)} waiting; no areas"]

    with running_hub(["attic"]), promptly("holding again"):
        assert collect_ids("attic") == []
        assert count_logged("holding the private") == len(numbers)

    with running_hub(["attic", "den"], default_route="den"), promptly("collecting"):
        assert collect_ids("den") == [f"t{number:06} 1" for number in numbers]
        assert status() == ["attic: 0 waiting; no areas", "den: 0 waiting; no areas"]

    with running_hub(["attic", "den"], default_route="den"), promptly("handing back"):
        messages = [private(number, "u") for number in numbers]
        assert deliver("attic", messages) == "GOT 1"
        assert len(collect_ids("den")) == len(numbers)
        for _ in range(2):
            assert deliver("den", messages) == "GOT 1"
        assert count_logged(f"already known: {len(numbers)}") == 2
        assert collect_ids("den") == [f"u{number:06} 1" for number in numbers]

    assert not slow_steps, slow_steps


if __name__ == "__main__":
    main()
