#!/usr/bin/env python3
"""Runs the largest sizes that the limits allow through the built server."""
import datetime
import json
import threading
import time

from harness import Planner, running_server

DATES = [str(datetime.date(2027, 1, 1) + datetime.timedelta(days)) for days in range(1100)]
SIDE = 256
POSTS = range(SIDE + 1)
ROUGH_PLAIN = json.dumps([[(7 * x + 13 * y) % 5 + 0.123456789 for x in POSTS] for y in POSTS])


def connect(spacing=10, only=None):
    """On the largest map, each square is the same rough plain. Given `only`, others are missing."""
    layout = dict(spacing=spacing, side=SIDE, columns=10_000, rows=10_000)
    return Planner(lambda key: ROUGH_PLAIN if only is None or key in only else None, **layout)


def ask(planner, name, dates, spots=1, **hours):
    conditions = [{"x": 1e6 + i, "y": 1e6, "height": 6, "want": "lit"} for i in range(spots)]
    planner.send(type="ask", id=name, dates=dates, conditions=conditions, **hours)


def ask_about_groups(planner, name, dates, groups, **ranges):
    """The question has 1,024 spots, and every one of them has to be tried."""
    size = 1024 // groups
    spots = [{"x": 1e6 + i, "y": 1e6, "height": 6} for i in range(size)]
    conditions = [{"spots": spots, "want": "lit", "least": size}] * groups
    planner.send(type="ask", id=name, dates=dates, conditions=conditions, **ranges)


def day(name, date, last):
    windows = [{"first": "00:00", "last": last}]
    return {"type": "day", "id": name, "date": date, "windows": windows, "unknown": []}


def fill_every_limit():
    planner = connect()
    positions = [[minute / 4, 60] for minute in range(1440)]
    for date in DATES[1:]:
        planner.send(type="sun", date=date, start="00:00", positions=positions)

    # Each of these lines crosses more squares than a connection holds, and two are the same.
    planner.send(type="sun", date=DATES[0], start="00:00", positions=[[30, 0], [30, 0]])
    ask(planner, "far", DATES[:1])
    assert planner.receive() == day("far", DATES[0], "00:01")
    assert planner.receive() == {"type": "done", "id": "far"}
    assert len(set(planner.requests)) < len(planner.requests), "there was room for every square"
    others = planner.requests[1:]
    assert len(set(others)) == len(others), "only the spot's comes twice"

    ask(planner, "years", DATES[1:])
    for date in DATES[1:]:
        assert planner.receive() == day("years", date, "23:59")
    assert planner.receive() == {"type": "done", "id": "years"}

    for groups in (1, 64):
        ask_about_groups(planner, "ridge", DATES[1:2], groups, azimuth=[360, 90], altitude=[60, 60])
        assert planner.receive() == day("ridge", DATES[1], "06:00")
        assert planner.receive() == {"type": "done", "id": "ridge"}

    # These would take many minutes, but a short question and a cancel don't wait for them.
    for number in range(63):
        if number % 3 == 0:
            ask(planner, f"long {number}", DATES[1:], spots=64)
        else:
            ask_about_groups(planner, f"long {number}", DATES[1:], 1 if number % 3 == 1 else 64)
    time.sleep(0.1)
    ask(planner, "short", DATES[1:2], to="00:00")
    while (message := planner.receive())["id"] != "short":
        assert message["date"] < DATES[10], "the short question was held up"
    assert message == day("short", DATES[1], "00:00")
    planner.send(type="cancel", id="long 0")
    while (message := planner.receive()) != {"type": "canceled", "id": "long 0"}:
        assert message["type"] == "done" or message["date"] < DATES[10], "the cancel was held up"
    return planner


def fill_the_answers(**limit):
    """Lines cross nearly 65,536 squares, and all but the spot's are missing."""
    planner = connect(0.1, only=[(0, 0)])
    positions = [[azimuth, 0] for azimuth in (0, 30, 60, 90)] + [[45, 2]]
    planner.send(type="sun", date=DATES[0], start="00:00", positions=positions)
    unknown = {"windows": [], "unknown": [{"first": "00:00", "last": "00:04"}]}
    for _ in range(2):
        conditions = [{"x": 1, "y": 2, "height": 500, "want": "lit"}]
        planner.send(type="ask", id="q", dates=DATES[:1], conditions=conditions, **limit)
        assert planner.receive() == {"type": "day", "id": "q", "date": DATES[0], **unknown}
        assert planner.receive() == {"type": "done", "id": "q"}
    count = len(planner.requests)
    assert 60_000 < len(set(planner.requests)) == count <= 65_536, count
    return planner.requests


def keep_to_a_reach():
    """Level lines run all the way round 1,024 spots, which are in two squares that are far apart."""
    homes = [(5000, 5000), (9999, 0)]
    planner = connect(0.1, only=homes)
    positions = [[minute / 4, 0] for minute in range(1440)]
    planner.send(type="sun", date=DATES[0], start="00:00", positions=positions)
    spots = [{"x": 25.6 * column + 12, "y": 25.6 * row + 12, "height": 6} for column, row in homes]
    group = {"spots": spots * 512, "want": "lit", "least": 1}
    planner.send(type="ask", id="q", dates=DATES[:1], conditions=[group], reach=10)
    unknown = {"windows": [], "unknown": [{"first": "00:00", "last": "23:59"}]}
    assert planner.receive() == {"type": "day", "id": "q", "date": DATES[0], **unknown}

    block = [(column, row) for column in range(4990, 5011) for row in range(4990, 5011)]
    corner = [(column, row) for column in range(9989, 10_000) for row in range(11)]
    assert sorted(planner.requests) == block + corner


def ask_at_the_far_corner(spacing):
    planner = connect(spacing)
    planner.send(type="sun", date=DATES[0], start="00:00", positions=[[225, 89.99]])
    end = spacing * SIDE * 10_000
    for x, y in [(end + 0.015, 0), (0, end + 0.015), (end - 0.015, end - 0.015)]:
        conditions = [{"x": x, "y": y, "height": 6, "want": "lit"}]
        planner.send(type="ask", id="q", dates=DATES[:1], conditions=conditions)
    refusal = {"type": "refused", "id": "q", "reason": "conditions[0] is off the map"}
    assert [planner.receive() for _ in range(3)] == [refusal, refusal, day("q", DATES[0], "00:00")]
    assert planner.requests == [(9999, 9999)]


def write_without_reading():
    """Both sides have more to write than the sockets hold."""
    planner = connect()
    count = 80_000
    for number in range(count):
        ask(planner, f"{number:064}", DATES[:1])
    for _ in range(count):
        assert planner.receive()["type"] == "refused"


def send_the_longest_lines():
    planner = connect()
    empty_rows = b'{"type":"square","column":0,"row":0,"elevations":[[]' + b",[]" * 699_000 + b"]}"
    planner.socket.sendall(empty_rows.ljust(2 << 20) + b"\n")
    assert planner.receive()["reason"] == "a square must have 257 rows of 257 elevations"

    planner = connect()
    spots = b'{"x":0,"y":0}' + b',{"x":0,"y":0}' * 149_000
    group = b'{"want":"lit","least":1,"spots":[%s]}' % spots
    planner.socket.sendall(b'{"type":"ask","id":"q","dates":[],"conditions":[%s]}\n' % group)
    assert planner.receive()["reason"] == '"conditions[0].spots": must have 1 to 1024 items'

    planner = connect()
    planner.socket.sendall(b" " * ((2 << 20) + 1))
    assert planner.receive()["reason"] == "a line is too long"


def ask_together():
    answers = []

    def visit():
        planner = connect()
        planner.send(type="sun", date=DATES[0], start="00:00", positions=[[90, 60]])
        ask(planner, "q", DATES[:1])
        answers.append(planner.receive())

    threads = [threading.Thread(target=visit) for _ in range(4)]
    for thread in threads:
        thread.start()
    for thread in threads:
        thread.join()
    assert answers == [day("q", DATES[0], "00:00")] * len(threads)


with running_server():
    write_without_reading()
    send_the_longest_lines()
    for spacing in [0.1, 0.1000000004, 3600 / 3937, 999.9999999994, 1000]:
        ask_at_the_far_corner(spacing)
    assert fill_the_answers() == fill_the_answers(reach=10_000)
    keep_to_a_reach()
    busy = fill_every_limit()
    ask_together()
while (goodbye := busy.receive())["type"] != "error":
    pass
assert goodbye["reason"] == "the server is shutting down"
