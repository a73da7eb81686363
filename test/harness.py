"""What the scripts in test/ and slow/ share: the built server, a client for it, and the demo."""
import contextlib
import json
import os
import socket
import subprocess
import sys

sys.path.insert(0, os.path.join(os.path.dirname(os.path.realpath(__file__)), "..", "demo"))
import planner as demo

HOST, PORT = ADDRESS = ("127.0.0.1", int(os.environ["PORT"]))


@contextlib.contextmanager
def running_server():
    """Runs $PROGRAM at ADDRESS, and afterward checks that it shuts down cleanly."""
    command = [os.environ["PROGRAM"], "--listen", f"{HOST}:{PORT}"]
    server = subprocess.Popen(command, stdout=subprocess.PIPE)
    try:
        assert server.stdout.readline().startswith(b"listening")
        yield
    finally:
        server.terminate()
    assert server.wait(10) == 0


class Planner:
    """One connection, whose map has the fields in `layout`.

    `elevations` takes a square's (column, row), and returns its rows as JSON, or None if it's
    missing. They're large, so a caller can encode them once and send them many times.
    """

    def __init__(self, elevations, timeout=120, **layout):
        self.socket = socket.create_connection(ADDRESS, timeout)
        self.lines = self.socket.makefile()
        self.elevations = elevations
        self.ignores = lambda key: False  # whether to leave the latest request unanswered
        self.requests = []
        self.send(type="map", **layout)
        assert self.receive() == {"type": "ready"}

    def send(self, **message):
        self.socket.sendall(json.dumps(message).encode() + b"\n")

    def receive(self):
        """Answers any requests for squares, and returns the next message that isn't one."""
        while (message := json.loads(self.lines.readline()))["type"] == "need":
            key = (message["column"], message["row"])
            self.requests.append(key)
            if not self.ignores(key):
                self.answer(key)
        return message

    def answer(self, key):
        if (rows := self.elevations(key)) is None:
            self.send(type="missing", column=key[0], row=key[1])
        else:
            line = '{"type":"square","column":%d,"row":%d,"elevations":%s}\n' % (*key, rows)
            self.socket.sendall(line.encode())
