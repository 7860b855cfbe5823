#!/usr/bin/env python3
"""Tries LIST, CANC, MOVE and RELO on 100,000 held pages, in the memory that README.md asks for."""
import json
import os
import socket
import subprocess
import time
from concurrent.futures import ThreadPoolExecutor
from contextlib import contextmanager
from pathlib import Path

PORT = int(os.environ["PORT"])
ATTENDANTS = {f"{i:03}" + '"' * 61: f"{i:064}" for i in range(1000)}  # the longest in JSON
LONGEST_MESSAGE = "\x01" * 1024
FAR_FUTURE = "990101120000 +0000"


@contextmanager
def server(folder):
    flags = f"--listen 127.0.0.1:{PORT} --roster roster.txt --data {folder} --outbox outbox"
    command = [os.environ["PROGRAM"], *flags.split()]
    settings = os.environ | {"STET_MEMORY": "512M"}
    with subprocess.Popen(command, stdout=subprocess.PIPE, env=settings) as process:
        try:
            assert process.stdout.readline().startswith(b"listening on")
            yield
        finally:
            process.kill()


class Desk:
    def __init__(self):
        self.socket = socket.create_connection(("127.0.0.1", PORT), timeout=30)
        self.replies = self.socket.makefile("rb")
        assert self.replies.readline().startswith(b"220")

    def write(self, *commands):
        self.socket.sendall("".join(f"{command}\r\n" for command in commands).encode())

    def read(self):
        """Returns the JSON of each 214 line, and the last line."""
        entries = []
        while (line := self.replies.readline()).startswith(b"214 "):
            entries.append(line[4:])
        return entries, line.decode().strip()

    def send(self, pagers, message, hold=None):
        """Returns the reply to SEND."""
        entries = [f"PAGE {pager}" for pager in pagers] + [f"MESS {message}"]
        entries += [f"HOLD {hold}"] if hold else []
        self.write(*entries, "SEND")
        assert all(self.read()[1].startswith("250") for _ in entries)
        return self.read()[1]

    def hold(self, pagers, message):
        """Returns the id of a new held send."""
        reply = self.send(pagers, message, FAR_FUTURE)
        assert reply.startswith("250 Message queued "), reply
        return reply.split()[-1]

    def ask(self, command):
        """Returns what `read` does, for a command that has to get 250 within two seconds."""
        began = time.monotonic()
        self.write(command)
        entries, last = self.read()
        took = time.monotonic() - began
        assert last.startswith("250") and took < 2, (command[:50], last, took)
        return [json.loads(entry) for entry in entries], last


def wait_for(attendant, message, seconds):
    path = Path(f"outbox/{attendant}.jsonl")
    deadline = time.monotonic() + seconds
    while not (path.exists() and json.dumps(message) in path.read_text()):
        assert time.monotonic() < deadline, f"{attendant} didn't get a page"
        time.sleep(0.01)


def check_due_page(message):
    assert Desk().send(["101"], message).startswith("250")
    wait_for("maria", message, 2)


def replace_roster(lines):
    Path("next.txt").write_text("\n".join(lines))
    os.rename("next.txt", "roster.txt")


def check_reload_is_refused(desk):
    desk.write("RELO")
    assert desk.read()[1].startswith("554")
    desk.ask("PAGE 101")
    desk.ask("RESE")


roster = ["101 maria"] + [f"{pager} {attendant}" for pager, attendant in ATTENDANTS.items()]
replace_roster(roster)

with server("largest"):
    desk = Desk()
    ids = [desk.hold(ATTENDANTS, LONGEST_MESSAGE) for _ in range(100)]
    assert desk.send(ATTENDANTS, LONGEST_MESSAGE, FAR_FUTURE).startswith("554")

    # A large roster comes and goes, though holds have filled their part of the queue.
    replace_roster(f"{i} li" for i in range(100_000))
    assert desk.ask("RELO") == ([], "250 100000 pagers")
    assert Desk().send(["101"], "Room 10").startswith("250")
    wait_for("li", "Room 10", 2)
    os.truncate("roster.txt", 600 << 20)  # This is more than the server's memory, and takes no disk.
    check_reload_is_refused(desk)
    os.remove("roster.txt")
    os.mkfifo("roster.txt")
    check_reload_is_refused(desk)
    replace_roster(roster)
    assert desk.ask("RELO") == ([], "250 1001 pagers")

    entries, last = desk.ask("LIST")
    assert [entry["send"] for entry in entries] == ids and last == "250 100 waiting"
    assert all(entry["pagers"] == ATTENDANTS for entry in entries)
    assert all(entry["message"] == LONGEST_MESSAGE for entry in entries)

    # MOVE is also an HTTP method, and here it's a connection's first word.
    Desk().ask(f"MOVE {ids[0]} 980101120000 +0000")
    desk.ask(f"CANC {ids.pop(0)}")
    ids.append(desk.hold(ATTENDANTS, LONGEST_MESSAGE))

    # Lists that nobody reads hold up no due page, even once all that they show has been moved.
    stalled = []
    for year in [96, 97]:
        for _ in range(10):
            stalled.append(Desk())
            stalled[-1].write("LIST")
            stalled[-1].replies.peek(1)
        for send in ids:
            desk.ask(f"MOVE {send} {year}0101120000 +0000")
        check_due_page(f"Room {year}")

    desk.ask(f"MOVE {ids[0]} 2001010000")
    for attendant in ATTENDANTS.values():
        wait_for(attendant, LONGEST_MESSAGE, 60)

with server("smallest"):
    def hold_many(desk):
        return [desk.hold(["101"], "a" * 1024) for _ in range(1000)]

    with ThreadPoolExecutor(100) as pool:
        ids = sorted(sum(pool.map(hold_many, [Desk() for _ in range(100)]), []))

    desk = Desk()
    desk.ask(f"MOVE {ids[-1]} 980101120000 +0000")
    entries, last = desk.ask("LIST aa")
    assert [entry["send"] for entry in entries] == ids[-1:] + ids[:99]
    assert last == "250 100000 waiting"
    assert desk.ask(f"LIST {'a' * 500}b{'a' * 100}") == ([], "250 0 waiting")
    desk.ask(f"CANC {ids[0]}")
    assert desk.ask("LIST")[1] == "250 99999 waiting"

    # Nor do searches that never let up.
    searchers = [Desk() for _ in range(10)]
    for searcher in searchers:
        searcher.write(*["LIST"] * 50)
    check_due_page("Room 12")
