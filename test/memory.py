#!/usr/bin/env python3
"""Tries the built server in little memory, where it has to deliver whatever it takes."""
import json
import os
import random
import socket
import subprocess
import tempfile
import time
from concurrent.futures import ThreadPoolExecutor
from pathlib import Path

LONGEST_MESSAGE = "x" * 1024
FAR_FUTURE = 4_070_952_000  # 990101120000
LEAD = 20  # seconds in which to fill a queue and restart, before its holds end


class Server:
    """Has a folder and a port of its own. Pager 1 is Maria's, and `others` has the rest."""

    def __init__(self, others):
        self.folder = Path(tempfile.mkdtemp(dir="."))
        lines = ["1 maria"] + [f"{pager} {attendant}" for pager, attendant in others.items()]
        (self.folder / "roster.txt").write_text("\n".join(lines))
        self.process = None

    def __enter__(self):
        return self

    def __exit__(self, *_):
        self.kill()

    def kill(self):
        if self.process:
            self.process.kill()
            self.process.wait()

    def start(self, megabytes):
        assert self.try_start(megabytes), "the server refused to start"

    def try_start(self, megabytes):
        """Kills any earlier run. Returns whether a desk was greeted, or else checks the refusal."""
        self.kill()
        flags = "--listen 127.0.0.1:0 --roster roster.txt --data data --outbox outbox"
        with open(self.folder / "log", "w") as log:
            self.process = subprocess.Popen(
                [os.environ["PROGRAM"], *flags.split()],
                cwd=self.folder,
                env=os.environ | {"STET_MEMORY": f"{megabytes}M"},
                stdout=subprocess.PIPE,
                stderr=log,
            )
        line = self.process.stdout.readline()
        if not line:
            assert self.process.wait() == 1
            assert "memory" in (self.folder / "log").read_text().splitlines()[-1]
            return False
        self.desk = socket.create_connection(("127.0.0.1", int(line.split(b":")[-1])), timeout=30)
        self.replies = self.desk.makefile()
        assert self.reply().startswith("220")
        return True

    def reply(self):
        while (line := self.replies.readline()).startswith("214"):
            pass
        return line.strip()

    def ask(self, *commands):
        """Returns the reply to the last command."""
        self.desk.sendall("".join(f"{command}\r\n" for command in commands).encode())
        assert all(self.reply().startswith("250") for _ in commands[1:])
        return self.reply()

    def send(self, pagers, message, until=None):
        """Returns whether the send got 250, and not 554."""
        hold = [time.strftime("HOLD %y%m%d%H%M%S +0000", time.gmtime(until))] if until else []
        reply = self.ask(*[f"PAGE {pager}" for pager in pagers], f"MESS {message}", *hold, "SEND")
        assert reply[:3] in ["250", "554"], reply
        return reply[:3] == "250"

    def jam(self, attendant):
        (self.folder / f"outbox/{attendant}.jsonl").mkdir(parents=True)

    def marias_pages(self):
        path = self.folder / "outbox/maria.jsonl"
        whole_lines = path.read_text().split("\n")[:-1] if path.exists() else []
        return [json.loads(line)["message"] for line in whole_lines]

    def expect_room_412(self, due):
        while not self.marias_pages():
            assert time.time() < due + 10, "Maria's page didn't go out"
            time.sleep(0.05)
        assert time.time() >= due, "Maria's page was early"
        time.sleep(1)
        assert self.marias_pages() == ["Room 412"]


def sams_pagers(id_size=0):
    return {f"s{i}".ljust(id_size, "x"): "sam" for i in range(1000)}


def sams_holds_end_first(megabytes, id_size, is_restarted):
    sam = sams_pagers(id_size)
    with Server(sam) as server:
        server.jam("sam")
        server.start(megabytes)
        due = int(time.time()) + LEAD
        assert server.send(["1"], "Room 412", due + 10)
        for _ in range(99):
            server.send(sam, LONGEST_MESSAGE, due)
        while server.send(sam, LONGEST_MESSAGE):
            pass
        if is_restarted:
            server.start(megabytes)
        server.expect_room_412(due + 10)


def any_full_queue_is_delivered(seed):
    """Draws the memory and the pages' shape, and fills the queue behind outboxes that are stuck."""
    draw = random.Random(seed)
    megabytes = draw.randint(20, 100)
    id_size, name_size = draw.choice([0, 64]), draw.choice([0, 64])
    message = "x" * draw.choice([1, 300, 1024])
    attendants = [f"a{i}".ljust(name_size, "x") for i in range(draw.choice([1, 10, 100]))]
    others = {f"s{i}".ljust(id_size, "x"): draw.choice(attendants) for i in range(1000)}
    pagers = list(others)[: draw.randint(200, 1000)]
    with Server(others) as server:
        for attendant in attendants:
            server.jam(attendant)
        server.start(megabytes)
        due = int(time.time()) + LEAD
        assert server.send(["1"], "Room 412", due + 10)
        for until in [due, None]:
            for recipients in [pagers, pagers[:20], pagers[:1]]:
                while server.send(recipients, message, until):
                    pass
        if draw.choice([False, True]):
            server.start(megabytes)
        server.expect_room_412(due + 10)
        server.start(megabytes)  # Every page has been released by now, and is at its largest.


def restart_in_too_little(megabytes):
    sam = sams_pagers()
    with Server(sam) as server:
        server.start(512)
        due = int(time.time()) + LEAD
        assert server.send(["1"], "Room 412", due)
        assert all(server.send(sam, LONGEST_MESSAGE, due) for _ in range(29))
        if not server.try_start(megabytes):
            server.start(512)
        server.expect_room_412(due)


def any_restart_works_or_refuses(seed):
    """Draws a queue, and tries ever more memory from a drawn start, until the server starts."""
    draw = random.Random(seed)
    sam = sams_pagers(draw.choice([0, 64]))
    message = "x" * draw.choice([300, 1024])
    with Server(sam) as server:
        server.jam("sam")
        server.start(512)
        due = int(time.time()) + LEAD
        assert server.send(["1"], "Room 412", due + 10)
        for _ in range(draw.randint(5, 40)):
            assert server.send(sam, message, draw.choice([None, due, due]))
        megabytes = draw.randint(16, 24)
        while not server.try_start(megabytes):
            megabytes += megabytes // 4
            assert megabytes < 512
        server.expect_room_412(due + 10)


def small_holds_fit_in_64_mb():
    with Server({}) as server:
        server.start(64)
        for room in range(1, 2001):
            assert server.send(["1"], f"Room {room}", FAR_FUTURE)
        server.start(64)
        assert server.ask("LIST") == "250 2000 waiting"


def largest_queue_fits_in_512_mb():
    longest_name = "s" * 64
    others = dict.fromkeys(sams_pagers(64), longest_name)
    with Server(others) as server:
        server.jam(longest_name)
        server.start(512)
        for until in [FAR_FUTURE, None]:
            assert all(server.send(others, LONGEST_MESSAGE, until) for _ in range(100))
            assert not server.send(["1"], "One more", until)
        server.start(512)
        assert server.ask("LIST") == "250 100 waiting"


CASES = [
    (sams_holds_end_first, 256, 0, False),
    (sams_holds_end_first, 256, 0, True),
    (sams_holds_end_first, 64, 64, False),
    (sams_holds_end_first, 64, 64, True),
    *[(any_full_queue_is_delivered, seed) for seed in range(8)],
    (restart_in_too_little, 40),
    (restart_in_too_little, 32),
    *[(any_restart_works_or_refuses, seed) for seed in range(4)],
    (small_holds_fit_in_64_mb,),
    (largest_queue_fits_in_512_mb,),
]

# The cases mostly wait, so they run side by side.
with ThreadPoolExecutor(len(CASES)) as pool:
    runs = [pool.submit(*case) for case in CASES]
for (check, *arguments), run in zip(CASES, runs):
    print(check.__name__, arguments, repr(run.exception() or "passed"))
for run in runs:
    run.result()
