#!/usr/bin/env python3
"""Spreads the largest bundle that the hub takes over several calls, to boards that call at once."""
import json
import subprocess
from concurrent.futures import ThreadPoolExecutor

from relay import BOARD_LIMIT, HUB_LIMIT, OPTIONS, PORT, PROGRAM, collect, deliver, post

IDS = list(range(HUB_LIMIT // (len(post(0)) + 1)))
LIMITS = {"cellar": 5000, "den": len(IDS) - 1, "shed": 2**63 - 1}


def drain(board):
    limit = LIMITS[board]
    for first in range(0, len(IDS), limit):
        assert collect(board) == IDS[first:first + limit]
    assert collect(board) == []


def main():
    entry = {"password": "secret", "max_bundle_bytes": BOARD_LIMIT, "areas": ["c64"]}
    neighbors = [{"name": "attic", **entry}] + [
        {"name": name, "max_messages_per_call": limit, **entry} for name, limit in LIMITS.items()]
    with open("hub.json", "w") as config:
        json.dump({"name": "hub", "listen": f"127.0.0.1:{PORT}", "neighbors": neighbors}, config)
    with open("hub.log", "w") as log, \
            subprocess.Popen([PROGRAM, "run", *OPTIONS], stderr=log) as hub:
        try:
            assert deliver("attic", map(post, IDS)) == "GOT 1"
            with ThreadPoolExecutor() as pool:
                list(pool.map(drain, LIMITS))
        finally:
            hub.kill()


if __name__ == "__main__":
    main()
