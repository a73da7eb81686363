#!/usr/bin/env python3
"""Asks the built server 64 questions that, between them, need more squares than it holds."""
import datetime
import json

from harness import Planner, running_server

DATES = [str(datetime.date(2027, 6, 22) + datetime.timedelta(days)) for days in range(1100)]
POSTS = range(257)

# Each row of three squares is a trough, with a wall across its east end.
COLUMNS = [
    json.dumps([[1000 * (column * 256 + x == 600 or y % 256 == 0) for x in POSTS] for y in POSTS])
    for column in range(3)
]


def connect(dates):
    layout = dict(spacing=10, side=256, columns=3, rows=64, highest=1000, wait=3600)
    planner = Planner(lambda key: COLUMNS[key[0]], timeout=60, **layout)
    positions = [[90, 5 + minute / 20] for minute in range(60)]
    for date in dates:
        planner.send(type="sun", date=date, start="06:00", positions=positions)
    return planner


def ask(planner, row, dates, **hours):
    conditions = [{"x": 100, "y": 1280 + 2560 * row, "want": "dark"}]
    planner.send(type="ask", id=str(row), dates=dates, conditions=conditions, **hours)


def answer(row, last="06:59"):
    windows = [{"first": "06:00", "last": last}]
    day = {"type": "day", "id": str(row), "date": DATES[0], "windows": windows, "unknown": []}
    return [day, {"type": "done", "id": str(row)}]


def leave_half_waiting(withholds):
    """`withholds` takes a square's column, and how many times that square has been requested."""
    planner = connect(DATES[:1])
    planner.ignores = lambda key: key[1] < 32 and withholds(key[0], planner.requests.count(key))
    for row in range(64):
        ask(planner, row, DATES[:1])
    expected = [message for row in range(32, 64) for message in answer(row)]
    while expected:
        if int((message := planner.receive())["id"]) >= 32:
            expected.remove(message)


def ask_among_long_questions():
    planner = connect(DATES)
    for row in range(63):
        ask(planner, row, DATES)
    assert planner.receive()["type"] == "day"
    ask(planner, 63, DATES[:1], to="06:00")
    for expected in answer(63, "06:00"):
        while (message := planner.receive())["id"] != "63":
            assert message["date"] < DATES[300], "the short question was held up"
        assert message == expected


with running_server():
    leave_half_waiting(lambda column, times: column == 2)

    # Here the server has to end each spell by its own clock, since the planner is silent.
    leave_half_waiting(lambda column, times: times > 1)
    leave_half_waiting(lambda column, times: times > 1 and column == 2)
    ask_among_long_questions()
