#!/usr/bin/env python3
"""Checks the built server on real sockets."""
import json
import os
import socket
import subprocess

port = int(os.environ["PORT"])
command = [os.environ["PROGRAM"], "--listen", f"127.0.0.1:{port}"]
server = subprocess.Popen(command, stdout=subprocess.PIPE)
try:
    assert server.stdout.readline().startswith(b"listening")
    with socket.create_connection(("127.0.0.1", port), timeout=60) as planner:
        planner.sendall(b'{"type":"map","spacing":10,"side":64,"columns":9,"rows":9}\n')
        assert json.loads(planner.makefile().readline()) == {"type": "ready"}
finally:
    server.terminate()
assert server.wait(10) == 0
