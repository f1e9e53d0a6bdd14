#!/usr/bin/env python3
"""A large race that's loaded after Postgres last took its statistics.

Postgres then expects the race to have one row, and plans its statements for that.
"""
import os
import shutil
import subprocess
import sys
import time

sys.dont_write_bytecode = True
from support.desk import hire, ok, server

PORT = int(os.environ["PORT"])
PRECINCTS, RETURNS = 20_000, 10_000
TABLES = ["race", "precinct", "previous_result", "current_return", "return_log"]

if not shutil.which("psql"):
    with open(os.environ["SKIP_FILE"], "w") as reason:
        reason.write("psql isn't on the PATH")
    sys.exit()


def sql(statements):
    subprocess.run(["psql", "-Xq", os.environ["DATABASE_URL"], "-c", statements], check=True)


def take_statistics():
    sql(f"analyze {', '.join(TABLES)}")


def setup(precincts, registered=100):
    codes = [f"P{number}" for number in range(precincts)]
    return {
        "name": "Newshire",
        "parties": ["Amber", "Blue"],
        "precincts": [{"code": code, "type": "urban", "registered": registered} for code in codes],
        "previous_results": [{"code": code, "votes": {"Amber": 50, "Blue": 50}} for code in codes],
    }


def fill_returns(race, count):
    """Saves what clerks would have, in much less time."""
    rows = f"select {race}, 'P' || number, 1, array[90, 10], true"
    numbers = f"from generate_series(0, {count - 1}) number"
    sql(f"insert into current_return {rows} {numbers}; insert into return_log {rows}, 3 {numbers}")


def seconds(token, method, path, body=None):
    began = time.monotonic()
    ok(PORT, token, method, path, body)
    return time.monotonic() - began


with server(PORT):
    researcher, clerk, editor = (hire(PORT, role) for role in ["researcher", "clerk", "editor"])
    for table in TABLES:
        sql(f"alter table {table} set (autovacuum_enabled = false)")

    ok(PORT, researcher, "POST", "/races", setup(500))
    fill_returns(1, 500)
    take_statistics()

    ok(PORT, researcher, "POST", "/races", setup(PRECINCTS))
    fill_returns(2, RETURNS)
    taken = seconds(editor, "GET", "/races/2/board")
    assert taken < 5, f"the board took {taken:.1f} s"
