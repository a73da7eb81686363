#!/usr/bin/env python3
"""PROGRAM=tmp/main PORT=9000 slow/valley.py

Asks 64 questions about a fine map of the demo's valley, in turn and then at once. Making the
squares takes over a minute, so this isn't in test/.
"""
import functools
import json
import os
import sys

sys.path.insert(0, os.path.join(os.path.dirname(os.path.realpath(__file__)), "..", "test"))
from harness import Planner, demo, running_server

DATES = demo.YEAR[:14]
SPOTS = [(x, y) for x in range(3000, 8601, 800) for y in range(6000, 16501, 1500)]
demo.SPACING, demo.SIDE, demo.UNSURVEYED = 2, 256, set()


@functools.cache
def elevations(key):
    return json.dumps(demo.square(*key)["elevations"])


def ask(at_a_time):
    """Returns the days, and the number of requests that they took."""
    planner = Planner(elevations, spacing=2, side=256, columns=47, rows=47, highest=2700)
    for date in DATES:
        positions = [demo.sun_position(date, minute) for minute in range(4 * 60, 12 * 60)]
        planner.send(type="sun", date=str(date), start="04:00", positions=positions)

    days, dates = {}, [str(date) for date in DATES]
    for first in range(0, len(SPOTS), at_a_time):
        for x, y in SPOTS[first : first + at_a_time]:
            conditions = [{"x": x, "y": y, "want": "lit"}]
            planner.send(type="ask", id=f"{x} {y}", dates=dates, conditions=conditions)
        for _ in range(at_a_time):
            while (reply := planner.receive())["type"] != "done":
                days[reply["id"], reply["date"]] = reply
    print(f"{at_a_time} at a time took {len(planner.requests)} requests")
    return days, len(planner.requests)


with running_server():
    in_turn, _ = ask(1)
    at_once, requests = ask(64)
assert len(in_turn) == 64 * 14 and at_once == in_turn
assert requests <= 4864
