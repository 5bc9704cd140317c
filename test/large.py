#!/usr/bin/env python3
"""Runs the built program, $PROGRAM, on venues far larger than any real one."""
import json
import os
import pathlib
import subprocess
import tempfile

TRAVELLER = pathlib.Path(__file__).parent.parent / "examples" / "ines.json"


def judge(ways):
    """Takes (from, to, width) for each level passage, and returns the report's lines."""
    places = {name: {"space_mm": 2000} for way in ways for name in way[:2]}
    passages = {
        f"p{number}": {"from": a, "to": b, "width_mm": width, "steps_mm": [], "slope_percent": 0}
        for number, (a, b, width) in enumerate(ways)
    }
    venue = {"name": "Large", "places": places, "passages": passages}
    with tempfile.TemporaryDirectory() as scratch:
        file = pathlib.Path(scratch) / "venue.json"
        file.write_text(json.dumps(venue))
        command = [os.environ["PROGRAM"], TRAVELLER, file]
        finished = subprocess.run(command, capture_output=True, text=True, timeout=50)
    return finished.stdout.splitlines()


# A corridor of 20,000 passages, which she takes in and out again.
rooms = ["street"] + [f"room {number}" for number in range(19_999)] + ["table"]
lines = judge([(a, b, 900) for a, b in zip(rooms, rooms[1:])] + [("table", "toilet", 900)])
assert lines == [
    "Large: independent",
    "",
    "From street to table: independent",
    *(f"  by p{number} to {rooms[number + 1]}" for number in range(20_000)),
    "From table to toilet: independent",
    "  by p20000 to toilet",
    "From toilet to street: independent",
    *(f"  by p{number} to {rooms[number]}" for number in reversed(range(20_001))),
], lines[:10]

# One hall with 1,000 tables, and a toilet door that's too narrow.
tables = [("hall", f"table {number}", 900) for number in range(999)] + [("hall", "table", 900)]
lines = judge(tables + [("street", "hall", 900), ("hall", "toilet", 600)])
assert lines == [
    "Large: unsuitable",
    "",
    "From street to table: independent",
    "From table to toilet: unsuitable",
    "From toilet to street: unsuitable",
    "",
    "Obstacles:",
    "- p1001: the clear width is 600 mm, and I need 760 mm.",
], lines[:10]

# 100 entrances, each of which has to be asked about. They're equally promising, so any order will do.
lines = judge([("street", "table", None)] * 100 + [("table", "toilet", 900)])
assert lines[:7] == [
    "Large: unknown",
    "",
    "From street to table: unknown",
    "From table to toilet: independent",
    "From toilet to street: unknown",
    "",
    "Phone ahead to ask:",
], lines[:7]
assert sorted(lines[7:]) == sorted(
    f"- p{number}: what is the clear width? I need 760 mm." for number in range(100)
), lines[7:17]
