#!/usr/bin/env python3
"""PROGRAM=tmp/main PORT=9000 slow/valley.py

Asks 64 questions about a fine map of the demo's valley, in turn and then at once. Making the
squares takes over a minute, so this isn't in test/.
"""
import functools
import json
import os
import socket
import subprocess
import sys

sys.dont_write_bytecode = True
sys.path.insert(0, os.path.join(os.path.dirname(os.path.realpath(__file__)), "..", "demo"))
import planner

PORT = int(os.environ["PORT"])
DATES = planner.YEAR[:14]
SPOTS = [(x, y) for x in range(3000, 8601, 800) for y in range(6000, 16501, 1500)]
planner.SPACING, planner.SIDE, planner.UNSURVEYED = 2, 256, set()


def line(**message):
    return json.dumps(message).encode() + b"\n"


@functools.cache
def square(column, row):
    return line(**planner.square(column, row))


def ask(at_a_time):
    """Returns the days, and the number of requests that they took."""
    days, requests, dates = {}, 0, [str(date) for date in DATES]
    with socket.create_connection(("127.0.0.1", PORT), timeout=120) as connection:
        replies, send = map(json.loads, connection.makefile()), connection.sendall
        send(line(type="map", spacing=2, side=256, columns=47, rows=47, highest=2700))
        assert next(replies) == {"type": "ready"}
        for date in DATES:
            positions = [planner.sun_position(date, minute) for minute in range(4 * 60, 12 * 60)]
            send(line(type="sun", date=str(date), start="04:00", positions=positions))

        for first in range(0, len(SPOTS), at_a_time):
            for x, y in SPOTS[first : first + at_a_time]:
                conditions = [{"x": x, "y": y, "want": "lit"}]
                send(line(type="ask", id=f"{x} {y}", dates=dates, conditions=conditions))
            for _ in range(at_a_time):
                while (reply := next(replies))["type"] != "done":
                    if reply["type"] == "need":
                        requests += 1
                        send(square(reply["column"], reply["row"]))
                    else:
                        days[reply["id"], reply["date"]] = reply
    print(f"{at_a_time} at a time took {requests} requests")
    return days, requests


command = [os.environ["PROGRAM"], "--listen", f"127.0.0.1:{PORT}"]
server = subprocess.Popen(command, stdout=subprocess.PIPE)
try:
    assert server.stdout.readline().startswith(b"listening")
    in_turn, _ = ask(1)
    at_once, requests = ask(64)
finally:
    server.terminate()
assert server.wait(10) == 0
assert len(in_turn) == 64 * 14 and at_once == in_turn
assert requests <= 4864
