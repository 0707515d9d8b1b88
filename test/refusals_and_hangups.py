#!/usr/bin/env python3
"""Offers the largest bundle that the hub takes to three boards that call at once.

One refuses everything at first, one hangs up at one post, and neither disturbs the third.
"""
from concurrent.futures import ThreadPoolExecutor

from club import (IDS, call, collect, collect_within_limit, deliver, flatten, neighbor, post,
                  running_hub)

FUSSY_LIMIT = 20_000
SOUND_LIMIT = 5000


def refuse_and_relent(board):
    offers = call(board, lambda number, ids: "REFUSED")
    assert [ids[0] for ids in offers if len(ids) == 1] == IDS[:FUSSY_LIMIT]
    assert set().union(*offers) == set(IDS[:FUSSY_LIMIT])
    assert collect(board) + collect(board) == IDS[FUSSY_LIMIT:] + IDS[:FUSSY_LIMIT]


def crash_at_post_2(board):
    calls = [call(board, lambda number, ids: None if IDS[2] in ids else "GOT") for _ in range(4)]
    assert calls[2] == [[IDS[0]], [IDS[1]], [IDS[2]]]
    assert flatten(calls[3]) == IDS[3:] + [IDS[2]]
    assert collect(board) == [IDS[2]]


def main():
    neighbors = [
        neighbor("attic", areas=["c64"]),
        neighbor("loft", areas=["c64"], max_messages_per_call=FUSSY_LIMIT),
        neighbor("porch", areas=["c64"]),
        neighbor("cellar", areas=["c64"], max_messages_per_call=SOUND_LIMIT),
    ]
    with running_hub(neighbors), ThreadPoolExecutor() as pool:
        assert deliver("attic", map(post, IDS)) == "GOT 1"
        for play in [
            pool.submit(refuse_and_relent, "loft"),
            pool.submit(crash_at_post_2, "porch"),
            pool.submit(collect_within_limit, "cellar", SOUND_LIMIT),
        ]:
            play.result()


if __name__ == "__main__":
    main()
