#!/usr/bin/env python3
"""A large race that's loaded after Postgres last took its statistics.

Postgres then expects the race to have one row, and plans its statements for that. No route may be
much slower than it is with fresh statistics.
"""
import os
import shutil
import subprocess
import sys
import time

sys.dont_write_bytecode = True
from support.desk import hire, ok, server

PORT = int(os.environ["PORT"])
PRECINCTS, RETURNS = 20_000, 10_000
TABLES = ["race", "precinct", "previous_result", "current_return", "return_log"]
TABLES += ["central_count", "central_return", "central_log"]

if not shutil.which("psql"):
    with open(os.environ["SKIP_FILE"], "w") as reason:
        reason.write("psql isn't on the PATH")
    sys.exit()


def sql(statements):
    subprocess.run(["psql", "-Xq", os.environ["DATABASE_URL"], "-c", statements], check=True)


def take_statistics():
    sql(f"analyze {', '.join(TABLES)}")


def setup(precincts, registered=lambda number: 101):
    codes = [f"P{number}" for number in range(precincts)]
    return {
        "name": "Newshire",
        "parties": ["Amber", "Blue"],
        "precincts": [{"code": code, "type": "urban", "registered": registered(at)} for at, code in enumerate(codes)],
        "previous_results": [{"code": code, "votes": {"Amber": 50, "Blue": 50}} for code in codes],
        "boundary_changes": [{"from": [code], "to": [code]} for code in codes[::2]],
        "central_counts": [{"code": code, "ballots": 1} for code in codes[:200]],
    }


def fill_returns(race, count):
    """Saves what clerks would have, in much less time."""
    rows = f"select {race}, 'P' || number, 1, array[90, 10], true"
    numbers = f"from generate_series(0, {count - 1}) number"
    sql(f"insert into current_return {rows} {numbers}; insert into return_log {rows}, 3 {numbers}")


def seconds(token, method, path, body=None):
    began = time.monotonic()
    ok(PORT, token, method, path, body)
    return time.monotonic() - began


def time_routes(race, precincts, registered):
    """Each route that touches a race's precincts, central counts or returns."""
    path = f"/races/{race}"
    mended = {**setup(precincts, registered), "revision": 1}
    entry = {"votes": {"Amber": 90, "Blue": 10}, "is_complete": True}
    postal = {"votes": {"Amber": 1, "Blue": 0}, "is_complete": True}
    return {
        "central return": seconds(clerk, "PUT", f"{path}/central_counts/P0/return", postal),
        "central counts": seconds(clerk, "GET", f"{path}/central_counts"),
        "board": seconds(editor, "GET", f"{path}/board"),
        "desk": seconds(editor, "GET", f"{path}/desk"),
        "precincts": seconds(clerk, "GET", f"{path}/precincts"),
        "revisions": seconds(clerk, "GET", f"{path}/precincts/P0/returns"),
        "reading the setup": seconds(researcher, "GET", f"{path}/setup"),
        "mending the setup": seconds(researcher, "PUT", f"{path}/setup", mended),
        "return": seconds(clerk, "PUT", f"{path}/precincts/P{precincts - 1}/return", entry),
        "call": seconds(editor, "POST", f"{path}/calls", {"party": "Amber", "basis": "count"}),
    }


def time_race(precincts, returns, has_statistics):
    began = time.monotonic()
    race = ok(PORT, researcher, "POST", "/races", setup(precincts))["id"]
    loading = time.monotonic() - began
    fill_returns(race, returns)
    if has_statistics:
        take_statistics()

    # The mended setup drops a quarter of the precincts. It lowers the complete ones' registers, and raises the rest.
    return {"loading": loading, **time_routes(race, precincts * 3 // 4, lambda number: 100 if number < returns else 102)}


with server(PORT):
    researcher, clerk, editor = (hire(PORT, role) for role in ["researcher", "clerk", "editor"])
    for table in TABLES:
        sql(f"alter table {table} set (autovacuum_enabled = false)")

    # Rehearsals leave each connection with plans for tables that are nearly empty.
    for rehearsal in range(30):
        time_race(4, 2, has_statistics=rehearsal == 0)
    after_rehearsals = time_race(PRECINCTS, RETURNS, has_statistics=False)

    take_statistics()
    usual = time_race(PRECINCTS, RETURNS, has_statistics=True)
    after_large_races = time_race(PRECINCTS, RETURNS, has_statistics=False)

    slow = [
        f"{route}: {taken:.1f} s, against {usual[route]:.1f} s"
        for times in [after_rehearsals, after_large_races]
        for route, taken in times.items()
        if taken > 3 * usual[route] + 2
    ]
    assert not slow, slow
