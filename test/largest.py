#!/usr/bin/env python3
"""The largest race that the limits allow, through each route that handles a whole race."""
import os
import string
import sys
import time
from concurrent.futures import ThreadPoolExecutor

sys.dont_write_bytecode = True
from support.desk import call, hire, ok, server

PORT = int(os.environ["PORT"])
PRECINCTS, CENTRAL_COUNTS, MOST_VOTERS = 20_000, 200, 10_000_000
# The central votes leave room for 19,950. Entering those takes minutes, so it's left for runs by hand.
RETURNS = int(os.environ.get("RETURNS", 1000))
# With names this short, a setup of just under 16 MiB has every party in every previous result.
NAMES = [letter for letter in string.printable[:94] if letter not in '"\\'] + [f"a{digit}" for digit in range(8)]
PARTIES, FORMER = NAMES[:50], NAMES[50:]

codes = [f"P{number}" for number in range(PRECINCTS)]
previous = {**{party: 10 for party in NAMES}, "a": MOST_VOTERS}
setup = {
    "name": "Largest",
    "parties": PARTIES,
    "former_parties": FORMER,
    "precincts": [{"code": code, "type": f"{at % 100:016}", "registered": MOST_VOTERS} for at, code in enumerate(codes)],
    "previous_results": [{"code": code, "votes": previous} for code in codes],
    "boundary_changes": [{"from": codes[PRECINCTS // 2:], "to": codes[PRECINCTS // 2:]}],
    "central_counts": [{"code": code, "ballots": MOST_VOTERS, "previous_votes": previous} for code in codes[:CENTRAL_COUNTS]],
}


def timed(token, method, path, body=None):
    began = time.monotonic()
    answer = ok(PORT, token, method, path, body)
    print(f"{method} {path}: {time.monotonic() - began:.2f} s")
    return answer


with server(PORT) as process:
    researcher, clerk, editor = (hire(PORT, role) for role in ["researcher", "clerk", "editor"])
    timed(researcher, "POST", "/races", setup)

    # Half of the central counts are half counted, so each later return is checked against the whole race.
    half = {"votes": {party: MOST_VOTERS // 100 for party in PARTIES}, "is_complete": False}
    for code in codes[:CENTRAL_COUNTS // 2]:
        ok(PORT, clerk, "PUT", f"/races/1/central_counts/{code}/return", half)
    central_votes = CENTRAL_COUNTS // 2 * MOST_VOTERS // 2

    entry = {"votes": {party: MOST_VOTERS // 50 for party in PARTIES}, "is_complete": True}
    began = time.monotonic()
    with ThreadPoolExecutor(8) as pool:
        list(pool.map(lambda code: ok(PORT, clerk, "PUT", f"/races/1/precincts/{code}/return", entry), codes[:RETURNS]))
    print(f"{RETURNS} returns: {time.monotonic() - began:.2f} s")

    # Only a previous result differs, so all of the setup has to be compared. The second is a retry.
    results = setup["previous_results"][:-1] + [{"code": codes[-1], "votes": {**previous, "b": 2}}]
    for _ in range(2):
        timed(researcher, "PUT", "/races/1/setup", {**setup, "previous_results": results, "revision": 1})
    status, refusal = call(PORT, researcher, "PUT", "/races/1/setup", {**setup, "revision": 1})
    assert (status, refusal["code"]) == (409, "stale")

    saved = timed(researcher, "GET", "/races/1/setup")
    assert (saved["revision"], len(saved["previous_results"])) == (2, PRECINCTS)
    assert len(timed(clerk, "GET", "/races/1/precincts")["items"]) == 1000
    assert len(timed(clerk, "GET", "/races/1/central_counts")["items"]) == CENTRAL_COUNTS
    assert len(timed(clerk, "GET", "/races/1/central_counts/P0/returns")["items"]) == 1
    assert timed(editor, "GET", "/races/1/board")["precincts_complete"] == RETURNS

    desk = timed(editor, "GET", "/races/1/desk")
    assert desk["max_outstanding"] == (PRECINCTS - RETURNS) * MOST_VOTERS - central_votes

    # Each party's figure in each estimate loses less than a vote as it shrinks.
    projection = desk["projection"]
    figures = len(PARTIES) * len(projection["by_type"] + projection["by_central_count"])
    assert 0 <= PRECINCTS * MOST_VOTERS - sum(row["votes"] for row in projection["totals"]) < figures
    status, refusal = call(PORT, editor, "POST", "/races/1/calls", {"party": "a", "basis": "count"})
    assert (status, refusal["code"]) == (409, "not_proposed")

    # With every central count closed empty, nothing shrinks, and every voter is projected to vote.
    empty = {"votes": {party: 0 for party in PARTIES}, "is_complete": True, "confirms_no_votes": True}
    for found in ok(PORT, clerk, "GET", "/races/1/central_counts")["items"]:
        ok(PORT, clerk, "PUT", f"/races/1/central_counts/{found['code']}/return", {**empty, "replaces": found["revision"]})
    totals = timed(editor, "GET", "/races/1/desk")["projection"]["totals"]
    assert sum(row["votes"] for row in totals) == PRECINCTS * MOST_VOTERS

    setup["precincts"].append({"code": "extra", "type": "0" * 16, "registered": 1})
    status, refusal = call(PORT, researcher, "POST", "/races", setup)
    assert (status, refusal["field"]) == (422, "precincts")
