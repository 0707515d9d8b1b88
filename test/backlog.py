#!/usr/bin/env python3
"""Makes each kind of change in bulk, to a large backlog.

No call is served during a change, so its time mustn't grow as its size times the backlog's.
"""
import json

from club import collect, count_logged, deliver, neighbor, promptly, running_hub

AREAS = [f"area{number}" for number in range(50_000)]
POSTS_PER_AREA = 3


def subscribed(**areas_by_board):
    return [neighbor(name, areas=areas) for name, areas in areas_by_board.items()]


def requests(*kinds):
    return [json.dumps({"type": kind, "area": area}) for area in AREAS for kind in kinds]


def main():
    posts = [json.dumps({"type": "public", "area": area, "origin": "far", "id": str(number),
                         "seen_by": []}) for number, area in enumerate(AREAS * POSTS_PER_AREA)]
    everyone = subscribed(attic=[], barn=AREAS, cellar=AREAS, den=AREAS, loft=AREAS, shed=AREAS)
    with running_hub(everyone):
        for step, board, messages in [
            ("posting", "attic", posts),
            ("subscribing", "attic", requests("subscribe")),
            ("unsubscribing", "barn", requests("unsubscribe")),
            ("leaving and rejoining", "cellar", requests("unsubscribe", "subscribe")),
            ("sending second copies", "den", posts),
        ]:
            with promptly(step):
                assert deliver(board, messages) == "GOT 1"

    fewer = subscribed(attic=[], barn=AREAS, cellar=AREAS, den=AREAS, loft=[], shed=AREAS)
    with running_hub(fewer) as hub, promptly("refusing to start with fewer areas"):
        assert hub.wait(60) == 2
    assert count_logged(f"posts: {POSTS_PER_AREA}") == len(AREAS)

    with running_hub(fewer, "--cancel-mail"):
        with promptly("restarting with fewer areas"):
            assert collect("loft") == []
        assert count_logged(f"posts cancelled: {POSTS_PER_AREA}") == len(AREAS)
        with promptly("collecting"):
            assert collect("shed") == [str(number) for number in range(len(posts))]
        for board in ["attic", "barn", "cellar", "den"]:
            assert collect(board) == []


if __name__ == "__main__":
    main()
