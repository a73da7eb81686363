#!/usr/bin/env python3
"""planner.py HOST:PORT

Asks on which mornings of 2027 a waterfall is lit while most of the ridge behind it is still dark.
The valley is made up, and lies at 46 degrees north. Times are local solar time.
"""
import datetime
import json
import math
import socket
import sys

LATITUDE = math.radians(46)
SPACING, SIDE, SQUARES, HIGHEST = 30, 32, 25, 2700
WATERFALL = {"x": 6000, "y": 12000, "height": 20}
RIDGE = [{"x": 5000, "y": y, "height": 2} for y in range(11600, 13601, 100)]
LEAST_DARK = 11  # of the ridge's 21 spots
CONDITIONS = [{**WATERFALL, "want": "lit"}, {"spots": RIDGE, "want": "dark", "least": LEAST_DARK}]
YEAR = [datetime.date(2027, 1, 1) + datetime.timedelta(days) for days in range(365)]
UNSURVEYED = {(9, 9)}


def ground(x, y):
    """A ridge in the west faces a range in the east, which has a pass between two peaks."""

    def bump(distance, width):
        return math.exp(-((distance / width) ** 2))

    crest = 700 + 1100 * bump(y - 13300, 900) + 900 * bump(y - 9500, 1000)
    ripples = 15 * math.sin(x / 170) * math.sin(y / 230)
    return 800 + 400 * bump(x - 5000, 900) + crest * bump(x - 10000, 1200) + ripples


def sun_position(date, minute):
    """Returns the azimuth and altitude to about a degree. A real planner would use an almanac."""
    day = date.timetuple().tm_yday
    declination = math.radians(-23.44) * math.cos(2 * math.pi * (day + 10) / 365)
    hour_angle = math.radians(minute / 4 - 180)
    outward = math.cos(declination) * math.cos(hour_angle)
    east = -math.cos(declination) * math.sin(hour_angle)
    north = math.cos(LATITUDE) * math.sin(declination) - math.sin(LATITUDE) * outward
    up = math.sin(LATITUDE) * math.sin(declination) + math.cos(LATITUDE) * outward
    azimuth, altitude = math.degrees(math.atan2(east, north)) % 360, math.degrees(math.asin(up))
    return round(azimuth, 3), round(altitude, 3)


def square(column, row):
    if (column, row) in UNSURVEYED:
        return {"type": "missing", "column": column, "row": row}
    xs = [(column * SIDE + post) * SPACING for post in range(SIDE + 1)]
    ys = [(row * SIDE + post) * SPACING for post in range(SIDE + 1)]
    elevations = [[round(ground(x, y), 2) for x in xs] for y in ys]
    return {"type": "square", "column": column, "row": row, "elevations": elevations}


def find_mornings(address, dates, conditions):
    """Yields each message from the server, up to the end of the question."""
    with socket.create_connection(address) as connection:

        def send(message):
            connection.sendall(json.dumps(message).encode() + b"\n")

        size = {"spacing": SPACING, "side": SIDE, "columns": SQUARES, "rows": SQUARES}
        send({"type": "map", **size, "highest": HIGHEST})
        for date in dates:
            positions = [sun_position(date, minute) for minute in range(4 * 60, 12 * 60)]
            send({"type": "sun", "date": str(date), "start": "04:00", "positions": positions})

        days = [str(date) for date in dates]
        send({"type": "ask", "id": "falls", "conditions": conditions, "dates": days})
        for line in connection.makefile():
            message = json.loads(line)
            if message["type"] in ("refused", "error"):
                sys.exit(message["reason"])
            if message["type"] == "done":
                return
            if message["type"] == "need":
                send(square(message["column"], message["row"]))
            yield message
        sys.exit("the connection closed before the question was done")


def main():
    if len(sys.argv) != 2:
        sys.exit(__doc__)
    host, _, port = sys.argv[1].rpartition(":")
    fetched = 0
    for message in find_mornings((host, int(port)), YEAR, CONDITIONS):
        fetched += message["type"] == "need"
        if message["type"] == "day":
            spans = [(w["first"], w["last"], "") for w in message["windows"]]
            spans += [(w["first"], w["last"], " (unknown)") for w in message["unknown"]]
            if spans:
                print(message["date"], ", ".join(f"{a}-{b}{note}" for a, b, note in sorted(spans)))
    print(f"The server asked for {fetched} of the map's {SQUARES * SQUARES} squares.")


if __name__ == "__main__":
    main()
