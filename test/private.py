#!/usr/bin/env python3
"""Passes on, returns, holds and reroutes the most private messages that fit in a bundle."""
import json

from club import (HUB_LIMIT, collect, count_logged, deliver, neighbor, promptly, running_hub,
                  status)

ATTIC, BARN, DEN = neighbor("attic"), neighbor("barn"), neighbor("den")


def private(number, initial="t"):
    """Each is to and from a board of its own."""
    return json.dumps({"type": "private", "to": f"{initial}{number:06}",
                       "origin": f"o{number:06}", "id": "1", "seen_by": []}, separators=(",", ":"))


def main():
    numbers = range(HUB_LIMIT // (len(private(0)) + 1))
    held = [f"no route to o{number:06}: 1 held" for number in numbers]
    with running_hub([ATTIC]):
        with promptly("returning"):
            assert deliver("attic", [private(number) for number in numbers]) == "GOT 1"
        assert count_logged("returned the private") == len(numbers)
        assert count_logged("holding the private") == len(numbers)
        with promptly("reporting"):
            assert status()[1:] == held

    with running_hub([ATTIC, BARN], default_route="barn"), promptly("releasing"):
        assert collect("attic") == []
        assert status()[1:] == [f"barn: {len(numbers)} waiting; no areas"]

    with running_hub([ATTIC]), promptly("holding again"):
        assert collect("attic") == []
        assert count_logged("holding the private") == len(numbers)

    with running_hub([ATTIC, DEN], default_route="den"), promptly("collecting"):
        assert collect("den") == [f"t{number:06} 1" for number in numbers]
        assert status() == ["attic: 0 waiting; no areas", "den: 0 waiting; no areas"]

    with running_hub([ATTIC, DEN], default_route="den"), promptly("handing back"):
        messages = [private(number, "u") for number in numbers]
        assert deliver("attic", messages) == "GOT 1"
        assert len(collect("den")) == len(numbers)
        for _ in range(2):
            assert deliver("den", messages) == "GOT 1"
        assert count_logged(f"already known: {len(numbers)}") == 2
        assert collect("den") == [f"u{number:06} 1" for number in numbers]


if __name__ == "__main__":
    main()
