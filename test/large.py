#!/usr/bin/env python3
"""Runs the built program, $PROGRAM, on venues far larger than any real one."""
import json
import os
import pathlib
import subprocess
import tempfile

TRAVELLER = pathlib.Path(__file__).parent.parent / "examples" / "ines.json"


def level(a, b, width=900):
    return {"from": a, "to": b, "width_mm": width, "steps_mm": [], "slope_percent": 0}


def judge(ways):
    """Takes (from, to, width) for each level passage, and returns the report's lines."""
    return judge_venue({f"p{number}": level(*way) for number, way in enumerate(ways)}, {})


def judge_venue(passages, tight_places, reversing=None):
    """Any place that isn't given has plenty of room."""
    places = {way[end]: {"space_mm": 2000} for way in passages.values() for end in ("from", "to")}
    places.update(tight_places)
    venue = {"name": "Large", "places": places, "passages": passages}
    with tempfile.TemporaryDirectory() as scratch:
        file = pathlib.Path(scratch) / "venue.json"
        file.write_text(json.dumps(venue))
        her = pathlib.Path(scratch) / "traveller.json"
        her.write_text(json.dumps(json.loads(TRAVELLER.read_text()) | {"reversing": reversing}))
        command = [os.environ["PROGRAM"], her, file]
        finished = subprocess.run(command, capture_output=True, text=True, timeout=50)
    return finished.stdout.splitlines()


# A corridor of 20,000 passages, which she takes in and out again.
rooms = ["street"] + [f"room {number}" for number in range(19_999)] + ["table"]
lines = judge([(a, b, 900) for a, b in zip(rooms, rooms[1:])] + [("table", "toilet", 900)])
assert lines == [
    "Large: independent",
    "",
    "From street to table: independent",
    *(f"  by p{number} to {rooms[number + 1]}" for number in range(20_000)),
    "From table to toilet: independent",
    "  by p20000 to toilet",
    "From toilet to street: independent",
    *(f"  by p{number} to {rooms[number]}" for number in reversed(range(20_001))),
], lines[:10]

# One hall with 1,000 tables, and a toilet door that's too narrow.
tables = [("hall", f"table {number}", 900) for number in range(999)] + [("hall", "table", 900)]
lines = judge(tables + [("street", "hall", 900), ("hall", "toilet", 600)])
assert lines == [
    "Large: unsuitable",
    "",
    "From street to table: independent",
    "From table to toilet: unsuitable",
    "From toilet to street: unsuitable",
    "",
    "Obstacles:",
    "- p1001: the clear width is 600 mm, and I need 760 mm.",
], lines[:10]

# 100 entrances, each of which has to be asked about. They're equally promising, so any order will do.
lines = judge([("street", "table", None)] * 100 + [("table", "toilet", 900)])
assert lines[:7] == [
    "Large: unknown",
    "",
    "From street to table: unknown",
    "From table to toilet: independent",
    "From toilet to street: unknown",
    "",
    "Phone ahead to ask:",
], lines[:7]
assert sorted(lines[7:]) == sorted(
    f"- p{number}: what is the clear width? I need 760 mm." for number in range(100)
), lines[7:17]

# 100 pairs of unmeasured porches, one pair after another. Each porch has a cellar, which looks more
# promising than its side door, and there are 2 ** 100 ways to choose among the side doors.
rooms = ["street"] + [f"room {number}" for number in range(99)] + ["table"]
passages, porches, expected = {"wc": level("table", "toilet")}, {}, []
for before, after in zip(rooms, rooms[1:]):
    for porch in (f"left of {before}", f"right of {before}"):
        passages[f"{porch}, in"] = level(before, porch)
        passages[f"{porch}, out"] = level(porch, after)
        passages[f"{porch}, cellar"] = level(porch, f"cellar {porch}")
        passages[f"{porch}, side"] = {"from": porch, "to": after, "slope_percent": 0}
        porches[porch] = {"in_line": [[f"{porch}, in", f"{porch}, out"]]}
        expected += [
            f"- {porch}: what is the widest clear circle of floor? I need 760 mm.",
            f"- {porch}: what is the clear circle to turn in? I need 1400 mm.",
            f"- {porch}, side: what is the clear width? I need 760 mm.",
            f"- {porch}, side: going from {porch} to {after}, are there any steps? "
            "How high is each, and does it go up or down?",
        ]
lines = judge_venue(passages, porches)
assert lines[0] == "Large: unknown" and sorted(lines[7:]) == sorted(expected), lines[:17]

# A staircase of 20,000 passages with a cellar off every landing, which are short or unmeasured.
rooms = ["street"] + [f"landing {number}" for number in range(1, 20_000)] + ["table"]
passages = {"wc": level("table", "toilet")}
for number, (a, b) in enumerate(zip(rooms, rooms[1:])):
    passages[f"s{number + 1}"] = level(a, b) | {"steps_mm": [30]}
    passages[f"cellar door {number + 1}"] = level(b, f"cellar {number + 1}")


def judge_stairs(space):
    return judge_venue(passages, {
        rooms[number]: {"space_mm": space, "in_line": [[f"s{number}", f"s{number + 1}"]]}
        for number in range(1, 20_000)
    })


lines = judge_stairs(800)
assert lines[6:] == [
    "Obstacles:",
    "- s3: with the steps before it, that makes 3 steps up in a row, and I can take 2.",
    "- s19998: with the steps before it, that makes 3 steps down in a row, and I can take 2.",
], lines[:10]
lines = judge_stairs(None)
assert lines[6:] == [
    "Phone ahead to ask:",
    *(f"- {at}: what is the widest clear circle of floor? I need 1100 mm." for at in rooms[1:-1]),
], lines[:10]

# A narrow corridor of 20,000 passages, each 500 mm long, with a small toilet at its end.
rooms = ["toilet"] + [f"floor {number}" for number in range(1, 20_000)] + ["street"]
passages = {"aisle": level("street", "table")}
floors = {"toilet": {"space_mm": 1200}}
for number, (a, b) in enumerate(zip(rooms, rooms[1:])):
    passages[f"c{number + 1}"] = level(a, b) | {"distance_mm": 500}
    if number > 0:
        floors[a] = {"space_mm": 800, "in_line": [[f"c{number}", f"c{number + 1}"]]}
lines = judge_venue(passages, floors, {"distance_mm": 10_000_000, "step_mm": 0})
assert lines[0] == "Large: independent" and lines[-20_001:] == [
    "From toilet to street: independent",
    *(f"  by c{number} to {rooms[number]}, backwards" for number in range(1, 20_001)),
], lines[:10]
lines = judge_venue(passages, floors, {"distance_mm": 2000, "step_mm": 0})
assert lines[0] == "Large: unsuitable" and sorted(lines[7:]) == [
    "- c5: backing out, that makes 2500 mm, and I can back 2000 mm.",
    *(f"- {at}: the clear circle to turn in is 800 mm, and I need 1400 mm." for at in rooms[1:5]),
    "- toilet: the clear circle to turn in is 1200 mm, and I need 1400 mm.",
], lines[:17]

# The same corridor, with a 600 mm ramp over a high step in every passage.
for number in range(1, 20_001):
    size = {"run_mm": 600} if number % 2 else {"slope_percent": 5}
    passages[f"c{number}"] |= {"steps_mm": [30], "staff_ramp": {"width_mm": 800} | size}
lines = judge_venue(passages, floors, {"distance_mm": 12_000_000, "step_mm": 0})
assert lines[0] == "Large: with help" and [line for line in lines if "backwards" in line] == [
    f"  by c{number} to {rooms[number]}, backwards, on the staff ramp" for number in range(1, 20_001)
], lines[:10]
lines = judge_venue(passages, floors, {"distance_mm": 2000, "step_mm": 0})
assert lines[0] == "Large: unsuitable", lines[:10]
assert "- c4: backing out, that makes 2400 mm, and I can back 2000 mm." in lines, lines[:17]

# The steepest ramp that a percentage can hold, to within one step.
tower = {"steps_mm": [2**31 - 1] * 429_496, "staff_ramp": {"width_mm": 800, "run_mm": 1}}
lines = judge_venue({"door": level("street", "table") | tower, "wc": level("table", "toilet")}, {})
slope = 100 * sum(tower["steps_mm"])
assert lines[0] == "Large: unsuitable" and [line for line in lines if "ramp" in line] == [
    f"- door: the staff ramp's slope is {slope}% {way}, and I can take 15%."
    for way in ("uphill", "downhill")
], lines
