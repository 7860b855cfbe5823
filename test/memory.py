#!/usr/bin/env python3
"""Tries the built server in little memory, where it has to deliver whatever it takes."""
import random
import time

from harness import FAR_FUTURE, Server, run_checks

MARIA = {"1": "maria"}
LONGEST_MESSAGE = "x" * 1024
LEAD = 20  # seconds in which to fill a queue and restart, before its holds end


def sams_pagers(id_size=0):
    return {f"s{i}".ljust(id_size, "x"): "sam" for i in range(1000)}


def idle_pagers(count):
    """These only serve to fill memory."""
    return {f"{i:064}": f"{i:064}" for i in range(count)}


def has_memory_to_start(server, megabytes):
    if server.try_start(megabytes):
        return True
    assert "memory" in server.log()[-1]
    return False


def expect_room_412(server, due):
    server.wait_for("maria", 1, seconds=due + 10 - time.time())
    assert time.time() >= due, "Maria's page was early"
    time.sleep(1)
    assert server.outbox("maria") == ["Room 412"]


def sams_holds_end_first(megabytes, id_size, is_restarted):
    sam = sams_pagers(id_size)
    with Server(MARIA | sam) as server:
        server.block_outbox("sam")
        server.start(megabytes)
        due = int(time.time()) + LEAD
        server.desk.send(MARIA, "Room 412", due + 10)
        for _ in range(99):
            server.desk.try_send(sam, LONGEST_MESSAGE, due)
        server.desk.send_until_full(sam, LONGEST_MESSAGE)
        if is_restarted:
            server.start(megabytes)
        expect_room_412(server, due + 10)


def any_full_queue_is_delivered(seed):
    """Draws the memory and the pages' shape, and fills the queue behind outboxes that are stuck."""
    draw = random.Random(seed)
    megabytes = draw.randint(20, 100)
    id_size, name_size = draw.choice([0, 64]), draw.choice([0, 64])
    message = "x" * draw.choice([1, 300, 1024])
    attendants = [f"a{i}".ljust(name_size, "x") for i in range(draw.choice([1, 10, 100]))]
    others = {f"s{i}".ljust(id_size, "x"): draw.choice(attendants) for i in range(1000)}
    pagers = list(others)[: draw.randint(200, 1000)]
    with Server(MARIA | others) as server:
        for attendant in attendants:
            server.block_outbox(attendant)
        server.start(megabytes)
        due = int(time.time()) + LEAD
        server.desk.send(MARIA, "Room 412", due + 10)
        for until in [due, None]:
            for recipients in [pagers, pagers[:20], pagers[:1]]:
                server.desk.send_until_full(recipients, message, until)
        if draw.choice([False, True]):
            server.start(megabytes)
        expect_room_412(server, due + 10)
        server.start(megabytes)  # Every page has been released by now, and is at its largest.


def restart_in_too_little(megabytes):
    sam = sams_pagers()
    with Server(MARIA | sam) as server:
        server.start(512)
        due = int(time.time()) + LEAD
        server.desk.send(MARIA, "Room 412", due)
        for _ in range(29):
            server.desk.send(sam, LONGEST_MESSAGE, due)
        if not has_memory_to_start(server, megabytes):
            server.start(512)
        expect_room_412(server, due)


def any_restart_works_or_refuses(seed):
    """Draws a queue, and tries ever more memory from a drawn start, until the server starts."""
    draw = random.Random(seed)
    sam = sams_pagers(draw.choice([0, 64]))
    message = "x" * draw.choice([300, 1024])
    with Server(MARIA | sam) as server:
        server.block_outbox("sam")
        server.start(512)
        due = int(time.time()) + LEAD
        server.desk.send(MARIA, "Room 412", due + 10)
        for _ in range(draw.randint(5, 40)):
            server.desk.send(sam, message, draw.choice([None, due, due]))
        megabytes = draw.randint(16, 24)
        while not has_memory_to_start(server, megabytes):
            megabytes += megabytes // 4
            assert megabytes < 512
        expect_room_412(server, due + 10)


def restart_one_page_over_capacity():
    sam = dict.fromkeys(list(sams_pagers())[:421], "sam")
    with Server(sam) as server:
        server.block_outbox("sam")
        server.start(34)
        server.desk.send(sam, "Room 4")
        server.stop()
        assert not server.try_start(33)
        reason = "too little memory: the queue has 421 pages, and this limit is enough for 420"
        assert server.log()[-1].endswith(reason)
        server.outbox_file("sam").rmdir()
        server.start(34)
        assert server.wait_for("sam", 421, "pager") == sorted(sam)


def holds_get_half_of_the_least_capacity():
    both = {"5551001": "maria", "5551002": "jo"}
    with Server(both) as server:
        server.start(32)
        ids = [server.desk.send(both, "Room 1", FAR_FUTURE) for _ in range(105)]
        assert not server.desk.try_send(["5551001"], "Room 2", FAR_FUTURE)
        server.desk.send(["5551002"], "Room 3")
        assert server.wait_for("jo", 1) == ["Room 3"]
        assert server.desk.ask(f"CANC {ids[0]}").startswith("250")

        # Jo's page keeps its place until a moment after it's written.
        deadline = time.monotonic() + 10
        while not server.desk.try_send(both, "Room 4", FAR_FUTURE):
            assert time.monotonic() < deadline, "the canceled send's places weren't freed"
        assert server.desk.ask("LIST") == "250 105 waiting"


def memory_full_of_roster_refuses_a_hold_but_not_a_due_page():
    with Server(MARIA | idle_pagers(200_000)) as server:
        server.start(64)
        assert not server.desk.try_send(MARIA, "Room 1", FAR_FUTURE)
        server.desk.send(MARIA, "Room 2")
        assert server.wait_for("maria", 1) == ["Room 2"]
        assert server.desk.ask("LIST") == "250 0 waiting"


def holds_that_fill_memory_leave_enough_for_the_largest_send():
    sam = sams_pagers(64)
    with Server(sam | idle_pagers(150_000)) as server:
        server.start(64)
        held = server.desk.send_until_full(list(sam)[:100], LONGEST_MESSAGE, FAR_FUTURE)
        assert 0 < held < 6_700, held  # Half of the capacity would have let 6,700 in.
        server.desk.send(sam, LONGEST_MESSAGE)
        server.wait_for("sam", 1000)


def small_holds_fit_in_64_mb():
    with Server(MARIA) as server:
        server.start(64)
        for room in range(1, 2001):
            server.desk.send(MARIA, f"Room {room}", FAR_FUTURE)
        server.start(64)
        assert server.desk.ask("LIST") == "250 2000 waiting"


def largest_queue_fits_in_512_mb():
    longest_name = "s" * 64
    others = dict.fromkeys(sams_pagers(64), longest_name)
    with Server(MARIA | others) as server:
        server.block_outbox(longest_name)
        server.start(512)
        for until in [FAR_FUTURE, None]:
            for _ in range(100):
                server.desk.send(others, LONGEST_MESSAGE, until)
            assert not server.desk.try_send(MARIA, "One more", until)
        server.start(512)
        assert server.desk.ask("LIST") == "250 100 waiting"


run_checks(
    (sams_holds_end_first, 256, 0, False),
    (sams_holds_end_first, 256, 0, True),
    (sams_holds_end_first, 64, 64, False),
    (sams_holds_end_first, 64, 64, True),
    *[(any_full_queue_is_delivered, seed) for seed in range(8)],
    (restart_in_too_little, 40),
    (restart_in_too_little, 32),
    *[(any_restart_works_or_refuses, seed) for seed in range(4)],
    restart_one_page_over_capacity,
    holds_get_half_of_the_least_capacity,
    memory_full_of_roster_refuses_a_hold_but_not_a_due_page,
    holds_that_fill_memory_leave_enough_for_the_largest_send,
    small_holds_fit_in_64_mb,
    largest_queue_fits_in_512_mb,
    side_by_side=True,  # They mostly wait.
)
