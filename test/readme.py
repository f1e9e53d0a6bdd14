#!/usr/bin/env python3
"""README.md's night runs as it's shown, and gives the figures that it tells the reader to look for."""
import json
import os
import pathlib
import re
import shutil
import subprocess
import sys

sys.dont_write_bytecode = True
from support.desk import ADMIN_TOKEN, server

PORT = int(os.environ["PORT"])

if not shutil.which("curl"):
    with open(os.environ["SKIP_FILE"], "w") as reason:
        reason.write("curl isn't on the PATH")
    sys.exit()

# The first step starts a server and the last stops it, which this script does itself.
readme = (pathlib.Path(__file__).resolve().parent.parent / "README.md").read_text()
steps = re.findall(r"```sh\n(.*?)```", readme, re.DOTALL)[1:-1]
commands = "".join(steps).replace("127.0.0.1:8080", f"127.0.0.1:{PORT}")
with server(PORT):
    settings = {**os.environ, "ADMIN_TOKEN": ADMIN_TOKEN}
    printed = subprocess.run(["bash", "-ec", commands], env=settings, stdout=subprocess.PIPE, check=True).stdout

rural, early, mistyped, corrected, later, call, board = (json.loads(line) for line in printed.splitlines() if line)


def votes(parties):
    return {line["party"]: line["votes"] for line in parties}


assert [reply["revision"] for reply in [rural, mistyped, corrected]] == [1, 1, 2]

assert early["lead"] == {"party": "Amber", "margin": 40, "is_unbeatable": False} and early["max_outstanding"] == 2000
assert early["swing"]["parties"][0] == {"party": "Amber", "previous_share": 75, "share": 70, "points": -5}
assert votes(early["projection"]["totals"]) == {"Amber": 405, "Blue": 695}, early
assert early["proposed_call"] is None

assert later["lead"] == {"party": "Blue", "margin": 140, "is_unbeatable": False} and later["max_outstanding"] == 1000
assert votes(later["projection"]["totals"]) == {"Amber": 456, "Blue": 644}, later
assert later["proposed_call"] == {"party": "Blue", "basis": "projection"}

assert call == {"id": 1}
assert votes(board["counted"]) == {"Amber": 230, "Blue": 370} and board["call"]["party"] == "Blue"
