#!/usr/bin/env python3
"""Spreads the largest bundle that the hub takes over several calls, to boards that call at once."""
from concurrent.futures import ThreadPoolExecutor

from club import IDS, collect_within_limit, deliver, neighbor, post, running_hub

LIMITS = {"cellar": 5000, "den": len(IDS) - 1, "shed": 2**63 - 1}


def main():
    neighbors = [neighbor("attic", areas=["c64"])] + [
        neighbor(name, areas=["c64"], max_messages_per_call=limit)
        for name, limit in LIMITS.items()]
    with running_hub(neighbors), ThreadPoolExecutor() as pool:
        assert deliver("attic", map(post, IDS)) == "GOT 1"
        list(pool.map(collect_within_limit, LIMITS, LIMITS.values()))


if __name__ == "__main__":
    main()
