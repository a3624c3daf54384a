#!/usr/bin/env python3
"""Runs the built program, $PROGRAM, on a day with far more trains than a single track could carry.

It accepts a proposal and saves, and then checks the saved waits against the loops, and the order of
the saved timetables.
"""
import json
import random
import re

from planner import Planner

STATIONS, TRAINS = 40, 300

random.seed(1)
stations = [
    {"name": f"S{at}", "position": at * 8000, "loop_length": random.choice([0, 400, 800, 800])}
    for at in range(STATIONS)
]
trains = []
for number in range(TRAINS):
    origin, destination = random.sample(range(STATIONS), 2)
    trains.append({
        "name": f"T{number}",
        "origin": origin,
        "destination": destination,
        "start": random.randrange(24 * 60),
        "length": random.choice([100, 300, 700]),
        "speed": random.choice([50, 80, 100]),
        "priority": random.randint(1, 5),
        "calls": [{}] * STATIONS,
    })

planner = Planner("busy", {"stations": stations, "trains": trains}, seconds=50)
planner.press(b"", b"conflicts")

# Fit the whole day, propose, accept, undo, redo, thin out the chart, Tab, save and quit.
planner.finish(b"fp\rur2\tsq")

with open("busy/plan.json") as file:
    saved = json.load(file)
waits = [
    (train, station, call)
    for train in saved["trains"]
    for station, call in zip(stations, train["calls"])
    if call["minutes"] > 0
]
assert waits, "no proposal was saved"
for train, station, call in waits:
    assert call["in_loop"] and train["length"] <= station["loop_length"], (train["name"], station)
with open("busy/timetables.txt") as file:
    text = file.read()
assert text.count("(km ") == STATIONS
for at, section in enumerate(text.split("\n\n")[-STATIONS:]):
    rows = []
    for line in section.splitlines()[2:]:
        times = [
            (int(days or 0), clock) for clock, days in re.findall(r"(\d\d:\d\d)(?:\+(\d+))?", line)
        ]
        rows.append((times[0], times[-1], int(line.split()[2][1:])))
    assert rows == sorted(rows), f"S{at} is out of order"
    ends = [sorted([train["origin"], train["destination"]]) for train in trains]
    reaching = [number for number, (low, high) in enumerate(ends) if low <= at <= high]
    assert sorted(number for _, _, number in rows) == reaching, f"S{at} has the wrong trains"
