#!/usr/bin/env python3
"""Invalid setups that nearly fill a request are refused, and don't run it out of memory."""
import json
import os
import string
import sys

sys.dont_write_bytecode = True
from support.desk import call, hire, ok, server

PORT = int(os.environ["PORT"])
MAX_BODY = 16 << 20
VALID = {
    "name": "Smallshire",
    "parties": ["Amber", "Blue"],
    "former_parties": ["Green"],
    "precincts": [{"code": "A", "type": "town", "registered": 1000}],
    "previous_results": [],
    "boundary_changes": [{"from": [], "to": ["A"]}],
    "central_counts": [],
    "revision": 1,
}


def as_many_as_fit(item):
    return [item] * ((MAX_BODY - 1000) // len(json.dumps(item, separators=(",", ":")) + ","))


def expect_refused(member, items):
    for method, path in [("POST", "/races"), ("PUT", "/races/1/setup")]:
        status, refusal = call(PORT, researcher, method, path, {**VALID, member: items})
        assert status == 422 and refusal["field"].startswith(member), (method, member, len(items), status, refusal)


with server(PORT):
    researcher = hire(PORT, "researcher")
    ok(PORT, researcher, "POST", "/races", VALID)
    races = ok(PORT, researcher, "GET", "/races")

    expect_refused("boundary_changes", [{"from": [""] * 5_000_000, "to": ["A"]}])

    # The shortest items take the most memory for their size, so each list is filled with its own.
    shortest = {
        "parties": "a",
        "former_parties": "a",
        "precincts": {"code": "a", "type": "a", "registered": 0},
        "previous_results": {"code": "a", "votes": {}},
        "boundary_changes": {"from": [], "to": []},
        "central_counts": {"code": "a", "ballots": 0},
    }
    for member, value in ok(PORT, researcher, "GET", "/races/1/setup").items():
        if isinstance(value, list):
            expect_refused(member, as_many_as_fit(shortest[member]))

    # The lists and maps inside them take the most just after they've doubled their room.
    for size in [9, 33, 65]:
        votes = dict.fromkeys(string.printable[:size], 0)
        expect_refused("previous_results", as_many_as_fit({"code": "a", "votes": votes}))
        expect_refused("central_counts", as_many_as_fit({"code": "a", "ballots": 0, "previous_votes": votes}))
        for code in ["", "a"]:
            expect_refused("boundary_changes", as_many_as_fit({"from": [code] * size, "to": []}))
            expect_refused("boundary_changes", as_many_as_fit({"from": [], "to": [code] * size}))

    assert ok(PORT, researcher, "GET", "/races") == races
    assert ok(PORT, researcher, "GET", "/races/1/setup") == VALID
