#!/usr/bin/env python3
"""Spreads the largest bundle that the hub takes over several calls, to boards that call at once.

One of them refuses everything at first, and another hangs up at one post.
"""
from concurrent.futures import ThreadPoolExecutor

from club import IDS, call, collect, deliver, flatten, neighbor, post, running_hub

LIMITS = {"cellar": 5000, "den": len(IDS) - 1, "shed": 2**63 - 1}
FUSSY_LIMIT = 20_000


def drain(board):
    limit = LIMITS[board]
    for first in range(0, len(IDS), limit):
        assert collect(board) == IDS[first:first + limit]
    assert collect(board) == []


def refuse_and_relent(board):
    offers = call(board, lambda number, ids: "REFUSED")
    assert [ids[0] for ids in offers if len(ids) == 1] == IDS[:FUSSY_LIMIT]
    assert set().union(*offers) == set(IDS[:FUSSY_LIMIT])
    assert collect(board) + collect(board) == IDS[FUSSY_LIMIT:] + IDS[:FUSSY_LIMIT]


def crash_at_post_2(board):
    calls = [call(board, lambda number, ids: None if IDS[2] in ids else "GOT") for _ in range(4)]
    assert calls[2] == [[IDS[0]], [IDS[1]], [IDS[2]]]
    assert flatten(calls[3]) == IDS[3:] + [IDS[2]]
    assert collect(board) == [IDS[2]]


def main():
    neighbors = [neighbor(name, areas=["c64"]) for name in ["attic", "porch"]] + [
        neighbor(name, areas=["c64"], max_messages_per_call=limit)
        for name, limit in {**LIMITS, "loft": FUSSY_LIMIT}.items()]
    with running_hub(neighbors), ThreadPoolExecutor() as pool:
        assert deliver("attic", map(post, IDS)) == "GOT 1"
        plays = [pool.submit(drain, board) for board in LIMITS]
        plays.append(pool.submit(refuse_and_relent, "loft"))
        plays.append(pool.submit(crash_at_post_2, "porch"))
        for play in plays:
            play.result()


if __name__ == "__main__":
    main()
