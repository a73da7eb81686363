#!/usr/bin/env python3
"""Runs the demo's question on the built server, and checks it against the valley's own formula."""
import datetime
import math

from harness import ADDRESS, demo, running_server

EARTH_RADIUS = 7_320_000
TOLERANCE = 0.05  # degrees, since the server only sees the ground at posts 30 m apart


def sun_above_horizon(spot, azimuth, altitude):
    """Finds the skyline in the sun's direction, on a true sphere."""
    east, north = math.sin(math.radians(azimuth)), math.cos(math.radians(azimuth))
    eye = EARTH_RADIUS + demo.ground(spot["x"], spot["y"]) + spot["height"]
    skyline = -90
    for distance in range(15, 9000, 15):
        ground = demo.ground(spot["x"] + east * distance, spot["y"] + north * distance)
        radius, arc = EARTH_RADIUS + ground, distance / EARTH_RADIUS
        angle = math.atan2(radius * math.cos(arc) - eye, radius * math.sin(arc))
        skyline = max(skyline, math.degrees(angle))
    return altitude - skyline


def minute_of(clock):
    return int(clock[:2]) * 60 + int(clock[3:])


def check_day(day, ridge, least_dark, minutes):
    date = datetime.date.fromisoformat(day["date"])
    for minute in minutes:
        clock = f"{minute // 60:02}:{minute % 60:02}"
        is_met = any(w["first"] <= clock <= w["last"] for w in day["windows"])
        is_unknown = any(w["first"] <= clock <= w["last"] for w in day["unknown"])
        sun = demo.sun_position(date, minute)
        waterfall = sun_above_horizon(demo.WATERFALL, *sun)
        darkest_first = sorted(sun_above_horizon(spot, *sun) for spot in ridge)
        margin = min(waterfall, -darkest_first[least_dark - 1])
        if margin > TOLERANCE:
            assert is_met or is_unknown, (day, clock, margin)
        if margin < -TOLERANCE:
            assert not is_met, (day, clock, margin)


with running_server():
    dates = [datetime.date(2027, 1, 4), datetime.date(2027, 4, 26), datetime.date(2027, 6, 21)]
    middle = demo.RIDGE[10]
    one_spot = [{**demo.WATERFALL, "want": "lit"}, {**middle, "want": "dark"}]
    messages = list(demo.find_mornings(ADDRESS, dates, one_spot))
    year = list(demo.find_mornings(ADDRESS, demo.YEAR, demo.CONDITIONS))

days = [message for message in messages if message["type"] == "day"]
assert [(len(day["windows"]), len(day["unknown"])) for day in days] == [(0, 1), (1, 0), (0, 0)]
for day in days:
    check_day(day, [middle], 1, range(4 * 60, 10 * 60))

# The owner counted 16 good minutes by hand, from 22 questions about single spots.
mornings = {message["date"]: message for message in year if message["type"] == "day"}
assert len(mornings) == 365
windows = [window for day in mornings.values() for window in day["windows"]]
assert sum(minute_of(w["last"]) - minute_of(w["first"]) + 1 for w in windows) == 16
assert mornings["2027-04-16"]["windows"] == [{"first": "06:26", "last": "06:27"}]
check_day(mornings["2027-04-16"], demo.RIDGE, 11, range(6 * 60 + 15, 6 * 60 + 40))

for replies in (messages, year):
    needs = [(reply["column"], reply["row"]) for reply in replies if reply["type"] == "need"]
    assert len(needs) == len(set(needs))
    assert all(column >= 5 for column, _ in needs), "the morning sun is never in the west"
