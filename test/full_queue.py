#!/usr/bin/env python3
"""Tries LIST, CANC, MOVE and RELO on 100,000 held pages, in the memory that README.md asks for."""
import json
import os
import time
from concurrent.futures import ThreadPoolExecutor
from contextlib import contextmanager

from harness import FAR_FUTURE, Desk, Server, run_checks

EVERYONE = {f"{i:03}" + '"' * 61: f"{i:064}" for i in range(1000)}  # the longest in JSON
ROSTER = {"101": "maria"} | EVERYONE
LONGEST_MESSAGE = "\x01" * 1024


@contextmanager
def holding_largest_sends():
    """Gives a server whose holds have filled their half of the queue, and their sends' ids."""
    with Server(ROSTER, port=os.environ["PORT"]) as server:
        server.start(512)
        ids = [server.desk.send(EVERYONE, LONGEST_MESSAGE, FAR_FUTURE) for _ in range(100)]
        assert not server.desk.try_send(EVERYONE, LONGEST_MESSAGE, FAR_FUTURE)
        yield server, ids


@contextmanager
def holding_smallest_sends():
    """Does the same with sends of one page each."""

    def hold_many(desk):
        return [desk.send(["101"], "a" * 1024, FAR_FUTURE) for _ in range(1000)]

    with Server(ROSTER, port=os.environ["PORT"]) as server:
        server.start(512)
        with ThreadPoolExecutor(100) as pool:
            ids = sorted(sum(pool.map(hold_many, [Desk(server) for _ in range(100)]), []))
        yield server, ids


def ask_in_time(desk, command):
    """Returns the reply to a command that has to get 250 within two seconds."""
    began = time.monotonic()
    reply = desk.ask(command)
    took = time.monotonic() - began
    assert reply.startswith("250") and took < 2, (command[:50], reply, took)
    return reply


def listed(desk, field):
    return [json.loads(line)[field] for line in desk.listed]


def expect_due_page_in_time(server, message, attendant="maria"):
    earlier = server.outbox(attendant)
    Desk(server).send(["101"], message)
    assert server.wait_for(attendant, len(earlier) + 1, seconds=2) == earlier + [message]


def expect_reload_is_refused(desk):
    assert desk.ask("RELO").startswith("554")
    ask_in_time(desk, "PAGE 101")
    ask_in_time(desk, "RESE")


def expect_whole_list(desk, ids):
    assert ask_in_time(desk, "LIST") == "250 100 waiting"
    assert listed(desk, "send") == ids
    assert listed(desk, "pagers") == [EVERYONE] * 100
    assert listed(desk, "message") == [LONGEST_MESSAGE] * 100


def reload_takes_a_large_roster_and_refuses_a_huge_file_or_a_pipe():
    with holding_largest_sends() as (server, ids):
        server.replace_roster(dict.fromkeys(range(100_000), "li"))
        assert ask_in_time(server.desk, "RELO") == "250 100000 pagers"
        expect_due_page_in_time(server, "Room 10", "li")

        roster_file = server.folder / "roster.txt"
        os.truncate(roster_file, 600 << 20)  # This is over the server's memory, and takes no disk.
        expect_reload_is_refused(server.desk)
        os.remove(roster_file)
        os.mkfifo(roster_file)
        expect_reload_is_refused(server.desk)

        server.replace_roster(ROSTER)
        assert ask_in_time(server.desk, "RELO") == "250 1001 pagers"
        expect_whole_list(server.desk, ids)


def largest_sends_are_listed_moved_and_canceled():
    with holding_largest_sends() as (server, ids):
        expect_whole_list(server.desk, ids)

        # MOVE is also an HTTP method, and here it's a connection's first word.
        ask_in_time(Desk(server), f"MOVE {ids[0]} 980101120000 +0000")
        ask_in_time(server.desk, f"CANC {ids[0]}")
        server.desk.send(EVERYONE, LONGEST_MESSAGE, FAR_FUTURE)  # It takes the places just freed.


def unread_lists_hold_up_no_page_though_all_that_they_show_is_moved():
    with holding_largest_sends() as (server, ids):
        stalled = []
        for year in [96, 97]:
            for _ in range(10):
                stalled.append(Desk(server))
                stalled[-1].write("LIST")
                stalled[-1].replies.peek(1)
            for send_id in ids:
                ask_in_time(server.desk, f"MOVE {send_id} {year}0101120000 +0000")
            expect_due_page_in_time(server, f"Room {year}")

        ask_in_time(server.desk, f"MOVE {ids[0]} 2001010000")
        for attendant in EVERYONE.values():
            assert server.wait_for(attendant, 1) == [LONGEST_MESSAGE]


def smallest_sends_are_searched_moved_and_canceled_and_hold_up_no_page():
    """These share a queue, since 100,000 sends are slow to make."""
    with holding_smallest_sends() as (server, ids):
        desk = server.desk
        ask_in_time(desk, f"MOVE {ids[-1]} 980101120000 +0000")
        assert ask_in_time(desk, "LIST aa") == "250 100000 waiting"
        assert listed(desk, "send") == ids[-1:] + ids[:99]
        assert ask_in_time(desk, f"LIST {'a' * 500}b{'a' * 100}") == "250 0 waiting"
        assert desk.listed == []
        ask_in_time(desk, f"CANC {ids[0]}")
        assert ask_in_time(desk, "LIST") == "250 99999 waiting"

        # These searches never let up.
        searchers = [Desk(server) for _ in range(10)]
        for searcher in searchers:
            searcher.write(*["LIST"] * 50)
        expect_due_page_in_time(server, "Room 12")


run_checks(
    reload_takes_a_large_roster_and_refuses_a_huge_file_or_a_pipe,
    largest_sends_are_listed_moved_and_canceled,
    unread_lists_hold_up_no_page_though_all_that_they_show_is_moved,
    smallest_sends_are_searched_moved_and_canceled_and_hold_up_no_page,
)
