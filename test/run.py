#!/usr/bin/env python3
"""Tries the built server on real sockets, files and time. The test runner sets PROGRAM and PORT."""
import fcntl
import json
import os
import socket
import stat
import subprocess
import time
from concurrent.futures import ThreadPoolExecutor
from pathlib import Path

PORT = int(os.environ["PORT"])
PAGERS = [f"{i:064}" for i in range(1000)]
LEES_PAGERS = [f"L{i:03}" for i in range(300)]
TEMPS = [f"temp{i}" for i in range(600)]  # more than the server delivers to at once
LONGEST_MESSAGE = "\x01" * 1024  # Each of these takes six bytes in an outbox.


def start(**settings):
    flags = f"--listen 127.0.0.1:{PORT} --roster roster.txt --data data --outbox outbox"
    command = [os.environ["PROGRAM"], *flags.split()]
    process = subprocess.Popen(command, stdout=subprocess.PIPE, env=os.environ | settings)
    assert process.stdout.readline().startswith(b"listening on")
    return process


def try_send(pagers, message, hold_until=None):
    """Makes one send on a connection of its own, and returns the code of the reply to SEND."""
    commands = [f"PAGE {pager}" for pager in pagers] + [f"MESS {message}"]
    if hold_until is not None:
        commands.append(time.strftime("HOLD %y%m%d%H%M%S +0000", time.gmtime(hold_until)))
    commands += ["SEND", "QUIT"]
    with socket.create_connection(("127.0.0.1", PORT), timeout=30) as client:
        client.sendall("".join(f"{command}\r\n" for command in commands).encode())
        codes = [reply[:3] for reply in client.makefile()]
    assert codes[:-2] == ["220"] + ["250"] * (len(commands) - 2) and codes[-1] == "221", codes
    return codes[-2]


def send(pagers, message, hold_until=None):
    code = try_send(pagers, message, hold_until)
    assert code == "250", code


def outbox(attendant):
    path = Path(f"outbox/{attendant}.jsonl")
    whole_lines = path.read_text().split("\n")[:-1] if path.exists() else []
    return [json.loads(line) for line in whole_lines]


def wait_for(attendant, count):
    """Returns the outbox once it has at least this many pages."""
    deadline = time.monotonic() + 60
    while len(pages := outbox(attendant)) < count:
        assert time.monotonic() < deadline, f"{attendant} has {len(pages)} of {count} pages"
        time.sleep(0.01)
    return pages


roster = ["101 maria", "102 jo"] + [f"{pager} sam" for pager in PAGERS]
roster += [f"{pager} lee" for pager in LEES_PAGERS]
roster += [f"{temp} {temp}" for temp in TEMPS]
Path("roster.txt").write_text("\n".join(roster))
os.umask(0)  # so that only the server can make its files private
server = start()
try:
    # A hundred desks send at once.
    rooms = [f"Room {number}" for number in range(100)]
    with ThreadPoolExecutor(len(rooms)) as desks:
        list(desks.map(lambda room: send(["101"], room), rooms))
    assert sorted(page["message"] for page in wait_for("maria", 100)) == sorted(rooms)

    # The largest send arrives once and in order, though the server is killed as it delivers.
    send(PAGERS, LONGEST_MESSAGE)
    for count in [0, 200, 400]:
        wait_for("sam", count)
        server.kill()
        server.wait()
        server = start()
    pages = wait_for("sam", len(PAGERS))
    assert [page["pager"] for page in pages] == PAGERS
    assert all(page["message"] == LONGEST_MESSAGE for page in pages)

    # The outbox is moved away again and again as a send is delivered. No page is lost, and only the
    # one that's being written can be in both files.
    send(LEES_PAGERS, "Whole floor")
    arrived = []
    while arrived[-1:] != LEES_PAGERS[-1:]:
        wait_for("lee", min(70, len(LEES_PAGERS) - len(arrived)))
        os.rename("outbox/lee.jsonl", "outbox/moved.jsonl")
        with open("outbox/moved.jsonl") as moved:
            fcntl.flock(moved, fcntl.LOCK_SH)  # This waits for a write that has begun.
            pagers = [page["pager"] for page in outbox("moved")]
        arrived += pagers[1:] if pagers[:1] == arrived[-1:] else pagers
    assert arrived == LEES_PAGERS, arrived

    # Outboxes that readers keep locked hold up nobody else's, and get their pages afterward.
    locks = [os.open(f"outbox/{temp}.jsonl", os.O_CREAT, 0o600) for temp in TEMPS]
    for lock in locks:
        fcntl.flock(lock, fcntl.LOCK_SH)
    send(TEMPS, "Staff meeting")
    sent_at = time.monotonic()
    send(["101"], "Room 100")
    wait_for("maria", 101)
    assert time.monotonic() - sent_at < 30, "locked outboxes held up another"
    for lock in locks:
        os.close(lock)
    for temp in TEMPS:
        assert [page["message"] for page in wait_for(temp, 1)] == ["Staff meeting"]

    # A held page arrives after its time.
    hold_until = int(time.time()) + 2
    send(["102"], "Late checkout", hold_until)
    assert [page["message"] for page in wait_for("jo", 1)] == ["Late checkout"]
    assert time.time() >= hold_until

    server.terminate()
    assert server.wait(timeout=10) == 0

    # The outboxes and the queue are private to the server's user.
    for folder in [Path("outbox"), Path("data")]:
        for path in [folder, *folder.rglob("*")]:
            assert stat.S_IMODE(path.stat().st_mode) == (0o700 if path.is_dir() else 0o600), path

    # Holds that take all the memory that they can leave room for a RELO, and for the largest send
    # that's due.
    for memory in ["48M", "64M", "128M"]:
        server = start(STET_MEMORY=memory)
        for pagers in [LEES_PAGERS, ["102"]]:
            while (code := try_send(pagers, LONGEST_MESSAGE, time.time() + 86_400)) == "250":
                pass
            assert code == "554", code
        with socket.create_connection(("127.0.0.1", PORT), timeout=30) as client:
            client.sendall(b"RELO\r\nQUIT\r\n")
            assert list(client.makefile())[1] == f"250 {len(roster)} pagers\n"
        count = len(outbox("sam"))
        send(PAGERS, LONGEST_MESSAGE)
        wait_for("sam", count + len(PAGERS))
        server.terminate()
        assert server.wait(timeout=10) == 0
finally:
    server.kill()
