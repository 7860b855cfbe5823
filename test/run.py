#!/usr/bin/env python3
"""Tries the built server on real sockets, files and time. The test runner sets PROGRAM and PORT."""
import fcntl
import os
import stat
import time
from concurrent.futures import ThreadPoolExecutor
from contextlib import contextmanager

from harness import Desk, Server, run_checks

SAMS_PAGERS = {f"{i:064}": "sam" for i in range(1000)}
LEES_PAGERS = {f"L{i:03}": "lee" for i in range(300)}
TEMPS = {f"temp{i}": f"temp{i}" for i in range(600)}  # more than the server delivers to at once
ROSTER = {"101": "maria", "102": "jo"} | SAMS_PAGERS | LEES_PAGERS | TEMPS
LONGEST_MESSAGE = "\x01" * 1024  # Each of these takes six bytes in an outbox.


@contextmanager
def new_server(megabytes=None):
    """Whatever a check does, the server then has to stop cleanly and leave only private files."""
    with Server(ROSTER, port=os.environ["PORT"]) as server:
        server.start(megabytes)
        yield server
        server.stop()
        for folder in [server.folder / "outbox", server.folder / "data"]:
            for path in [folder, *folder.rglob("*")]:
                private_mode = 0o700 if path.is_dir() else 0o600
                assert stat.S_IMODE(path.stat().st_mode) == private_mode, path


def a_hundred_desks_send_at_once():
    def send_and_quit(room):
        desk = Desk(server)
        assert desk.ask("PAGE 101", f"MESS {room}", "SEND", "QUIT").startswith("221")
        assert desk.replies.read() == b""

    rooms = [f"Room {number}" for number in range(100)]
    with new_server() as server:
        with ThreadPoolExecutor(len(rooms)) as pool:
            list(pool.map(send_and_quit, rooms))
        assert sorted(server.wait_for("maria", 100)) == sorted(rooms)


def largest_send_arrives_once_and_in_order_through_kills():
    with new_server() as server:
        server.desk.send(SAMS_PAGERS, LONGEST_MESSAGE)
        for count in [0, 200, 400]:
            server.wait_for("sam", count)
            server.kill()
            server.start()
        assert server.wait_for("sam", 1000, "pager") == list(SAMS_PAGERS)
        assert server.outbox("sam") == [LONGEST_MESSAGE] * 1000


def moving_an_outbox_during_a_send_loses_no_page():
    """Only the page that's being written can be in both the old file and the new one."""
    expected = list(LEES_PAGERS)
    with new_server() as server:
        server.desk.send(LEES_PAGERS, "Whole floor")
        arrived = []
        while arrived[-1:] != expected[-1:]:
            server.wait_for("lee", min(70, len(expected) - len(arrived)))
            server.outbox_file("lee").rename(server.outbox_file("moved"))
            with open(server.outbox_file("moved")) as moved:
                fcntl.flock(moved, fcntl.LOCK_SH)  # This waits for a write that has begun.
                pagers = server.outbox("moved", "pager")
            arrived += pagers[1:] if pagers[:1] == arrived[-1:] else pagers
        assert arrived == expected, arrived


def locked_outboxes_hold_up_no_other_and_get_their_pages_later():
    with new_server() as server:
        locks = [os.open(server.outbox_file(temp), os.O_CREAT, 0o600) for temp in TEMPS]
        try:
            for lock in locks:
                fcntl.flock(lock, fcntl.LOCK_SH)
            server.desk.send(TEMPS, "Staff meeting")
            sent_at = time.monotonic()
            server.desk.send(["101"], "Room 100")
            assert server.wait_for("maria", 1) == ["Room 100"]
            assert time.monotonic() - sent_at < 30, "locked outboxes held up another"
        finally:
            for lock in locks:
                os.close(lock)
        for temp in TEMPS:
            assert server.wait_for(temp, 1) == ["Staff meeting"]


def held_page_arrives_after_its_time():
    with new_server() as server:
        until = int(time.time()) + 2
        server.desk.send(["102"], "Late checkout", until)
        assert server.wait_for("jo", 1) == ["Late checkout"]
        assert time.time() >= until


def second_server_on_the_same_port_exits_and_the_first_carries_on():
    with new_server() as first, Server(ROSTER, port=first.port) as second:
        assert not second.try_start()
        assert any("already in use" in line for line in second.log())
        Desk(first)  # This expects the greeting.


def holds_stop_at_half_and_leave_room_for_a_reload_and_the_largest_send(megabytes, capacity):
    tomorrow = time.time() + 86_400
    with new_server(megabytes) as server:
        held = server.desk.send_until_full(LEES_PAGERS, LONGEST_MESSAGE, tomorrow)
        held += server.desk.send_until_full(["102"], LONGEST_MESSAGE, tomorrow)
        assert held == capacity // 2, held
        assert server.desk.ask("RELO") == f"250 {len(ROSTER)} pagers"
        server.desk.send(SAMS_PAGERS, LONGEST_MESSAGE)
        server.wait_for("sam", 1000)


run_checks(
    a_hundred_desks_send_at_once,
    largest_send_arrives_once_and_in_order_through_kills,
    moving_an_outbox_during_a_send_loses_no_page,
    locked_outboxes_hold_up_no_other_and_get_their_pages_later,
    held_page_arrives_after_its_time,
    second_server_on_the_same_port_exits_and_the_first_carries_on,
    (holds_stop_at_half_and_leave_room_for_a_reload_and_the_largest_send, 48, 6_720),
    (holds_stop_at_half_and_leave_room_for_a_reload_and_the_largest_send, 64, 13_440),
    (holds_stop_at_half_and_leave_room_for_a_reload_and_the_largest_send, 128, 40_320),
)
