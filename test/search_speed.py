#!/usr/bin/env python3
"""Times `g` and `p` in the built program, $PROGRAM, with 200 trains on 30 stations.

It searches the whole day with the most waiting that's allowed, which has to take under two seconds.
Then it accepts the first offer and saves, and checks that only that train has changed. `p` has
two seconds too, for the conflicts that are left.
"""
import json
import random
import time

from planner import Planner

STATIONS, TRAINS = 30, 200
DOWN, CLEAR = b"\x1b[B", b"\x15"


def train(name, origin, destination, start):
    return {
        "name": name,
        "origin": origin,
        "destination": destination,
        "start": start,
        "length": 300,
        "speed": random.choice([80, 100, 120]),
        "priority": 3,
        "calls": [{"minutes": 0, "in_loop": False, "waiting": 0, "is_diverted": False}] * STATIONS,
    }


def search(folder, others):
    stations = [
        {"name": f"S{at}", "position": at * 2000, "loop_length": 800} for at in range(STATIONS)
    ]

    # The program opens on the earliest conflict's lesser train, which is Extra.
    extra = {**train("Extra", 0, STATIONS - 1, 0), "priority": 5}
    trains = [extra, train("First", 0, 1, 0)] + others
    planner = Planner(folder, {"stations": stations, "trains": trains}, seconds=25)

    def timed(name, keys, until):
        began = time.monotonic()
        planner.press(keys, until)
        seconds = time.monotonic() - began
        print(f"{folder}, {name}: {seconds:.2f} s")
        assert seconds < 2

    planner.press(b"", b"conflict")
    planner.press(b"g" + DOWN + DOWN + CLEAR + b"600", b"Latest")
    timed("g", b"\r", b"Path 1 of")
    planner.press(b"\rs", b"Saved")
    timed("p", b"p", b"discard")
    planner.finish(b"qq")

    with open(f"{folder}/plan.json") as file:
        saved = json.load(file)["trains"]
    assert saved[0] != trains[0] and saved[1:] == trains[1:]
    with open(f"{folder}/timetables.txt") as file:
        rows = [line for line in file if "Extra" in line]
    assert len(rows) == STATIONS and not any("conflict" in row for row in rows)


random.seed(1)
numbers = range(TRAINS - 2)
ends = [(0, STATIONS - 1), (STATIONS - 1, 0)]
search("mixed", [
    train(f"T{number}", *random.sample(range(STATIONS), 2), random.randrange(5, 24 * 60))
    for number in numbers
])

# Every train is on every track, and every loop is free for as long as it's wanted.
search("through", [
    train(f"T{number}", *random.choice(ends), random.randrange(5, 24 * 60)) for number in numbers
])

# Each train is close behind the last, so `p` proposes hundreds of waits, and has each to cut down.
search("convoy", [train(f"T{number}", *ends[0], 5 + number * 3) for number in numbers])
