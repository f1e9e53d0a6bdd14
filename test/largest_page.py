#!/usr/bin/env python3
"""The largest page of precincts: each has a swing for 100 parties, with the longest names."""
import os
import sys
import time
from concurrent.futures import ThreadPoolExecutor

sys.dont_write_bytecode = True
from support.desk import hire, ok, server

PORT = int(os.environ["PORT"])
PRECINCTS, PAGE, MOST_VOTERS = 20_000, 1000, 10_000_000
codes = [f"P{number:05}" for number in range(PRECINCTS)]

with server(PORT):
    researcher, clerk = hire(PORT, "researcher"), hire(PORT, "clerk")

    # The first takes the most memory, and the second the most JSON.
    for letter in ["\U0001F5F3", "\x01"]:
        names = [f"{letter * 98}{number:02}" for number in range(100)]
        race = ok(PORT, researcher, "POST", "/races", {
            "name": "Longest",
            "parties": names[:50],
            "former_parties": names[50:],
            "precincts": [{"code": code, "type": "town", "registered": MOST_VOTERS} for code in codes],
            "previous_results": [
                {"code": code, "votes": {names[-1]: MOST_VOTERS} if at < PAGE else {}} for at, code in enumerate(codes)
            ],
            "boundary_changes": [{"from": [code], "to": [code]} for code in codes],
        })["id"]

        path = f"/races/{race}/precincts"
        entry = {"votes": {party: MOST_VOTERS // 50 for party in names[:50]}, "is_complete": True}
        with ThreadPoolExecutor(8) as pool:
            list(pool.map(lambda code: ok(PORT, clerk, "PUT", f"{path}/{code}/return", entry), codes[:PAGE]))

        began = time.monotonic()
        page = ok(PORT, clerk, "GET", path)
        print(f"GET {path}: {time.monotonic() - began:.2f} s")

        figures = [(0, 2, 2)] * 50 + [(0, 0, 0)] * 49 + [(100, 0, -100)]
        swing = [
            {"party": party, "previous_share": before, "share": now, "points": points}
            for party, (before, now, points) in zip(names, figures)
        ]
        assert len(page["items"]) == PAGE and all(item["swing"] == swing for item in page["items"])
