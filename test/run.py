#!/usr/bin/env python3
"""Tries the built server on real sockets, files and time. The test runner sets PROGRAM and PORT."""
import json
import os
import socket
import subprocess
import time
from concurrent.futures import ThreadPoolExecutor
from pathlib import Path

PORT = int(os.environ["PORT"])
PAGERS = [f"{i:064}" for i in range(1000)]
LONGEST_MESSAGE = "\x01" * 1024  # Each of these takes six bytes in an outbox.


def start():
    flags = f"--listen 127.0.0.1:{PORT} --roster roster.txt --data data --outbox outbox"
    process = subprocess.Popen([os.environ["PROGRAM"], *flags.split()], stdout=subprocess.PIPE)
    assert process.stdout.readline().startswith(b"listening on")
    return process


def send(pagers, message, hold_until=None):
    """Makes one send on a connection of its own, and expects every command to be accepted."""
    commands = [f"PAGE {pager}" for pager in pagers] + [f"MESS {message}"]
    if hold_until is not None:
        commands.append(time.strftime("HOLD %y%m%d%H%M%S +0000", time.gmtime(hold_until)))
    commands += ["SEND", "QUIT"]
    with socket.create_connection(("127.0.0.1", PORT), timeout=30) as client:
        client.sendall("".join(f"{command}\r\n" for command in commands).encode())
        codes = [reply[:3] for reply in client.makefile()]
    assert codes == ["220"] + ["250"] * (len(commands) - 1) + ["221"], codes


def outbox(attendant):
    path = Path(f"outbox/{attendant}.jsonl")
    whole_lines = path.read_text().split("\n")[:-1] if path.exists() else []
    return [json.loads(line) for line in whole_lines]


def wait_for(attendant, count):
    """Returns the outbox once it has at least this many pages."""
    deadline = time.monotonic() + 60
    while len(pages := outbox(attendant)) < count:
        assert time.monotonic() < deadline, f"{attendant} has {len(pages)} of {count} pages"
        time.sleep(0.01)
    return pages


roster = ["101 maria", "102 jo"] + [f"{pager} sam" for pager in PAGERS]
Path("roster.txt").write_text("\n".join(roster))
server = start()
try:
    # A hundred desks send at once.
    rooms = [f"Room {number}" for number in range(100)]
    with ThreadPoolExecutor(len(rooms)) as desks:
        list(desks.map(lambda room: send(["101"], room), rooms))
    assert sorted(page["message"] for page in wait_for("maria", 100)) == sorted(rooms)

    # The largest send arrives once and in order, though the server is killed as it delivers.
    send(PAGERS, LONGEST_MESSAGE)
    for count in [0, 200, 400]:
        wait_for("sam", count)
        server.kill()
        server.wait()
        server = start()
    pages = wait_for("sam", len(PAGERS))
    assert [page["pager"] for page in pages] == PAGERS
    assert all(page["message"] == LONGEST_MESSAGE for page in pages)

    # A held page arrives after its time.
    hold_until = int(time.time()) + 2
    send(["102"], "Late checkout", hold_until)
    assert [page["message"] for page in wait_for("jo", 1)] == ["Late checkout"]
    assert time.time() >= hold_until

    server.terminate()
    assert server.wait(timeout=10) == 0
finally:
    server.kill()
