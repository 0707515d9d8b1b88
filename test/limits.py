#!/usr/bin/env python3
"""Spreads the largest bundle that the hub takes over several calls, to boards that call at once.

One of them refuses everything at first, and another hangs up at one post.
"""
import json
import subprocess
from concurrent.futures import ThreadPoolExecutor

from relay import BOARD_LIMIT, HUB_LIMIT, OPTIONS, PORT, PROGRAM, call_in, collect, deliver, post

IDS = list(range(HUB_LIMIT // (len(post(0)) + 1)))
LIMITS = {"cellar": 5000, "den": len(IDS) - 1, "shed": 2**63 - 1}
FUSSY_LIMIT = 20_000


def drain(board):
    limit = LIMITS[board]
    for first in range(0, len(IDS), limit):
        assert collect(board) == IDS[first:first + limit]
    assert collect(board) == []


def call(board, answer):
    """Returns the ids of each bundle. It hangs up if `answer` gives None."""
    offers = []
    with call_in(board) as line:
        line.say("DONE")
        while (header := line.hear()) != "DONE":
            offers.append([int(json.loads(text)["id"]) for text in iter(line.hear, "END")])
            if (reply := answer(offers[-1])) is None:
                break
            line.say(header.replace("BUNDLE", reply))
    return offers


def refuse_and_relent(board):
    offers = call(board, lambda ids: "REFUSED")
    assert [ids[0] for ids in offers if len(ids) == 1] == IDS[:FUSSY_LIMIT]
    assert set().union(*offers) == set(IDS[:FUSSY_LIMIT])
    assert collect(board) + collect(board) == IDS[FUSSY_LIMIT:] + IDS[:FUSSY_LIMIT]


def crash_at_post_2(board):
    calls = [call(board, lambda ids: None if 2 in ids else "GOT") for _ in range(4)]
    assert calls[2] == [[0], [1], [2]]
    assert [number for ids in calls[3] for number in ids] == IDS[3:] + [2]
    assert collect(board) == [2]


def main():
    entry = {"password": "secret", "max_bundle_bytes": BOARD_LIMIT, "areas": ["c64"]}
    neighbors = [{"name": name, **entry} for name in ["attic", "porch"]] + [
        {"name": name, "max_messages_per_call": limit, **entry}
        for name, limit in {**LIMITS, "loft": FUSSY_LIMIT}.items()]
    with open("hub.json", "w") as config:
        json.dump({"name": "hub", "listen": f"127.0.0.1:{PORT}", "neighbors": neighbors}, config)
    with open("hub.log", "w") as log, \
            subprocess.Popen([PROGRAM, "run", *OPTIONS], stderr=log) as hub:
        try:
            assert deliver("attic", map(post, IDS)) == "GOT 1"
            with ThreadPoolExecutor() as pool:
                plays = [pool.submit(drain, board) for board in LIMITS]
                plays.append(pool.submit(refuse_and_relent, "loft"))
                plays.append(pool.submit(crash_at_post_2, "porch"))
                for play in plays:
                    play.result()
        finally:
            hub.kill()


if __name__ == "__main__":
    main()
