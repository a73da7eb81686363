#!/usr/bin/env python3
"""Runs the demo's question on the built server, and checks it against the valley's own formula."""
import datetime
import math
import os
import subprocess
import sys

sys.dont_write_bytecode = True
sys.path.insert(0, os.path.join(os.path.dirname(os.path.realpath(__file__)), "..", "demo"))
import planner

EARTH_RADIUS = 7_320_000
TOLERANCE = 0.05  # degrees, since the server only sees the ground at posts 30 m apart


def sun_above_horizon(spot, azimuth, altitude):
    """Finds the skyline in the sun's direction, on a true sphere."""
    east, north = math.sin(math.radians(azimuth)), math.cos(math.radians(azimuth))
    eye = EARTH_RADIUS + planner.ground(spot["x"], spot["y"]) + spot["height"]
    skyline = -90
    for distance in range(15, 9000, 15):
        ground = planner.ground(spot["x"] + east * distance, spot["y"] + north * distance)
        radius, arc = EARTH_RADIUS + ground, distance / EARTH_RADIUS
        angle = math.atan2(radius * math.cos(arc) - eye, radius * math.sin(arc))
        skyline = max(skyline, math.degrees(angle))
    return altitude - skyline


def check_day(day):
    date = datetime.date.fromisoformat(day["date"])
    for minute in range(4 * 60, 10 * 60):
        clock = f"{minute // 60:02}:{minute % 60:02}"
        is_met = any(w["first"] <= clock <= w["last"] for w in day["windows"])
        is_unknown = any(w["first"] <= clock <= w["last"] for w in day["unknown"])
        sun = planner.sun_position(date, minute)
        waterfall = sun_above_horizon(planner.WATERFALL, *sun)
        margin = min(waterfall, -sun_above_horizon(planner.RIDGE, *sun))
        if margin > TOLERANCE:
            assert is_met or is_unknown, (day, clock, margin)
        if margin < -TOLERANCE:
            assert not is_met, (day, clock, margin)


port = int(os.environ["PORT"])
command = [os.environ["PROGRAM"], "--listen", f"127.0.0.1:{port}"]
server = subprocess.Popen(command, stdout=subprocess.PIPE)
try:
    assert server.stdout.readline().startswith(b"listening")
    dates = [datetime.date(2027, 1, 4), datetime.date(2027, 4, 26), datetime.date(2027, 6, 21)]
    messages = list(planner.find_mornings(("127.0.0.1", port), dates))
finally:
    server.terminate()
assert server.wait(10) == 0

days = [message for message in messages if message["type"] == "day"]
assert [(len(day["windows"]), len(day["unknown"])) for day in days] == [(0, 1), (1, 0), (0, 0)]
for day in days:
    check_day(day)

needs = [(message["column"], message["row"]) for message in messages if message["type"] == "need"]
assert len(needs) == len(set(needs))
assert all(column >= 5 for column, _ in needs), "the morning sun is never in the west"
