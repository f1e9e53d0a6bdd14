#!/usr/bin/env python3
"""Invalid setups that nearly fill a request are refused, and don't run it out of memory."""
import os
import sys

sys.dont_write_bytecode = True
from support.desk import call, hire, ok, server

PORT = int(os.environ["PORT"])
VALID = {
    "name": "Smallshire",
    "parties": ["Amber", "Blue"],
    "former_parties": ["Green"],
    "precincts": [{"code": "A", "type": "town", "registered": 1000}],
    "previous_results": [],
    "boundary_changes": [{"from": [], "to": ["A"]}],
    "central_counts": [],
    "revision": 1,
}


def expect_refused(member, items):
    for method, path in [("POST", "/races"), ("PUT", "/races/1/setup")]:
        status, refusal = call(PORT, researcher, method, path, {**VALID, member: items})
        assert status == 422 and refusal["field"].startswith(member), (method, member, len(items), status, refusal)


with server(PORT):
    researcher = hire(PORT, "researcher")
    ok(PORT, researcher, "POST", "/races", VALID)
    races = ok(PORT, researcher, "GET", "/races")

    expect_refused("boundary_changes", [{"from": [""] * 5_000_000, "to": ["A"]}])

    assert ok(PORT, researcher, "GET", "/races") == races
    assert ok(PORT, researcher, "GET", "/races/1/setup") == VALID
