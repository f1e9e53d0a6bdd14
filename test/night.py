#!/usr/bin/env python3
"""A whole election night, on two copies of the server that share a database.

The region is a row of streets, and each election draws its own precincts over them. Rural precincts
report first, and favor the party that loses. Clerks work at once, and mistype some returns. After
each wave the desk is compared with figures that are worked out here, from the streets.
"""
import os
import random
import sys
from concurrent.futures import ThreadPoolExecutor
from fractions import Fraction

sys.dont_write_bytecode = True
from support.desk import call, hire, ok, server

PARTIES = ["Amber", "Blue", "Coral"]
STREETS, RURAL_STREETS = 1200, 600
PORTS = [int(os.environ["PORT"]), int(os.environ["PORT"]) + 1]
rng = random.Random(2027)


def vote(street, voters, swing):
    amber = (0.60 if street < RURAL_STREETS else 0.33) + 0.08 * (street % 50 / 25 - 1) + swing
    ballots = rng.choices(PARTIES, [amber, 0.9 - amber, 0.1], k=voters * rng.randint(55, 65) // 100)
    return {party: ballots.count(party) for party in PARTIES}


def add_up(counts):
    counts = list(counts)
    return {party: sum(votes[party] for votes in counts) for party in PARTIES}


def draw(cuts):
    """Each precinct's streets, by its code. One keeps its code if it keeps its first street."""
    edges = sorted(cuts | {0, RURAL_STREETS, STREETS})
    return {f"P{start}": range(start, end) for start, end in zip(edges, edges[1:])}


voters = [rng.randint(20, 60) * (1 if street < RURAL_STREETS else 5) for street in range(STREETS)]
before = [vote(street, voters[street], 0) for street in range(STREETS)]
now = [vote(street, voters[street], 0.03 if street < RURAL_STREETS else -0.02) for street in range(STREETS)]
old_cuts = set(range(0, STREETS, 4))
old, new = draw(old_cuts), draw(old_cuts ^ set(rng.sample(range(STREETS), 80)))
registered = {code: sum(voters[street] for street in streets) for code, streets in new.items()}
truth = {code: add_up(now[street] for street in streets) for code, streets in new.items()}

# The stretches between the boundaries that both elections have.
stretches = draw({streets.start for streets in old.values()} & {streets.start for streets in new.values()})


def within(precincts, stretch):
    return [code for code, streets in precincts.items() if streets.start in stretch]


changes = [{"from": within(old, stretch), "to": within(new, stretch)} for stretch in stretches.values()]
setup = {
    "name": "Longshire",
    "parties": PARTIES,
    "precincts": [
        {"code": code, "type": "rural" if streets.start < RURAL_STREETS else "urban", "registered": registered[code]}
        for code, streets in new.items()
    ],
    "previous_results": [
        {"code": code, "votes": add_up(before[street] for street in streets)} for code, streets in old.items()
    ],
    "boundary_changes": [change for change in changes if len(change["from"] + change["to"]) > 2],
}


def percent(votes, party):
    return round(Fraction(100 * votes[party], sum(votes.values())), 2)


def report(clerk, code):
    """Enters a wrong return, and then has both copies race to correct it."""
    path = f"/races/1/precincts/{code}/return"
    right = {"votes": truth[code], "is_complete": True, "replaces": 1}
    ok(PORTS[0], clerk, "PUT", path, {"votes": {**truth[code], "Coral": 0, "Blue": 0}, "is_complete": True})
    with ThreadPoolExecutor(2) as pool:
        replies = list(pool.map(lambda port: call(port, clerk, "PUT", path, right), PORTS))
    assert replies == [(200, {"revision": 2})] * 2, replies


def check(desk, reported):
    counted = add_up(truth[code] for code in reported)
    assert {row["party"]: row["votes"] for row in desk["counted"]} == counted

    outstanding = sum(registered[code] for code in new if code not in reported)
    first, second = sorted(counted.values(), reverse=True)[:2]
    assert desk["max_outstanding"] == outstanding and desk["lead"]["margin"] == first - second
    assert desk["lead"]["is_unbeatable"] == (first - second > outstanding)

    ground = [street for stretch in stretches.values() if set(within(new, stretch)) <= reported for street in stretch]
    for row in desk["swing"]["parties"]:
        swing = percent(add_up(now[s] for s in ground), row["party"]) - percent(add_up(before[s] for s in ground), row["party"])
        assert row["points"] == float(swing), (row, swing)


final = add_up(truth.values())
order = sorted(new, key=lambda code: new[code].start // RURAL_STREETS + rng.random())
with server(PORTS[0]), server(PORTS[1]):
    researcher, clerk, editor = (hire(PORTS[0], role) for role in ["researcher", "clerk", "editor"])
    ok(PORTS[1], researcher, "POST", "/races", setup)
    story = []
    for start in range(0, len(order), 25):
        with ThreadPoolExecutor(8) as pool:
            list(pool.map(lambda code: report(clerk, code), order[start:start + 25]))

        desk = ok(PORTS[1], editor, "GET", "/races/1/desk")
        check(desk, set(order[:start + 25]))
        proposed = desk["proposed_call"]
        story.append((desk["lead"]["party"], proposed and proposed["basis"]))
        print(story[-1], desk["precincts_complete"], [row["share"] for row in desk["projection"]["totals"]])
        if proposed:
            assert proposed["party"] == "Blue"
            for row in desk["projection"]["totals"]:
                assert abs(row["share"] - percent(final, row["party"])) < 1, row

    assert story[0] == ("Amber", None) and story[-1] == ("Blue", "count")
    assert any(basis == "projection" for _, basis in story)
    assert {row["party"]: row["votes"] for row in desk["projection"]["totals"]} == final
    ok(PORTS[0], editor, "POST", "/races/1/calls", desk["proposed_call"])

# The count and the call outlast both copies.
with server(PORTS[0]):
    board = ok(PORTS[0], hire(PORTS[0], "presenter"), "GET", "/races/1/board")
    assert board["counted"] == desk["counted"] and board["call"]["party"] == "Blue"
