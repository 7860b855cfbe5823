// Listing, canceling and moving the sends that are waiting.
import json
import tasks
import time
import server/scenarios {
  becomes_true, close, kill, move_clock, power_loss, send_sigterm, set_disk_fault, start,
  stored_rows, wait, write_bytes, write_file,
}
import ./helpers {
  block_outbox, codes, exchange, far_future, last_field, listed, mend_outbox, outbox, outbox_lines,
  queued_count, send_held, time_in, with_server,
}

with scenarios

// ## LIST

test "a list shows a send as its outboxes will, with the attendant for each pager" {
  with_server(() => {
    a = send_held(["102", "101"], `Room "412"`, time_in(5s))
    reply = exchange("desk", "LIST\r\n")
    wait(5s)
    times = "\"sent_at\":\"{last_field("jo", "sent_at")}\",\"held_until\":\"{last_field("jo", "held_until")}\""
    expect reply
      == `214 {"send":"`
        + a
        + `","message":"Room \"412\"",`
        + times
        + `,"pagers":{"101":"maria","102":"jo"}}`
        + "\r\n250 1 waiting\r\n"
    expect listed() == ["250 0 waiting"]
  })
}

test "a list has the first 100 sends that match, by time and then as sent, and counts them all" {
  set_time_limit(120s)
  with_server(() => {
    a = send_held(["101"], "Room 1412", far_future)
    b = send_held(["101"], "Room 500", far_future)
    c = send_held(["101"], "Room 412", "980101120000 +0000")
    expect listed() == [c, a, b, "250 3 waiting"]
    expect listed("412") == [c, a, "250 2 waiting"]
    expect listed("Room 412") == [c, "250 1 waiting"]
    expect listed("room") == ["250 0 waiting"]

    suites = List.filled_by(100, _ => send_held(["101"], "Suite 9", far_future))
    expect listed() == [c, a, b] + suites[..97] + ["250 103 waiting"]
    expect listed("Suite") == suites + ["250 100 waiting"]
    expect codes("desk", ["MOVE {suites[99]} 970101120000 +0000"]) == "250"
    expect listed() == [suites[99], c, a, b] + suites[..96] + ["250 103 waiting"]
  })
}

test "a desk that doesn't read its list holds up nothing, and later gets the list as it was" {
  set_time_limit(120s)
  with_server(() => {
    ids = List.filled_by(30, _ => send_held(["101"], "\u{1}".repeat(1_024), far_future))
    begun = write_bytes("slow", "LIST\r\n", 0s).bytes().utf8_lossy()
    wait(1s)
    expect codes("desk", ["CANC {ids[29]}", "PAGE 101", "MESS Room 12", "SEND"])
      == "250 250 250 250"
    expect outbox("maria") == ["101 Room 12"]

    rest = exchange("slow", "")
    expect rest.contains(ids[29]) and rest.ends_with("250 30 waiting\r\n")
    expect (begun + rest).count("\n214 ") == 30
  })
}

// ## CANC and MOVE

test "any connection can cancel a send once, and nobody gets it, though they get the others" {
  with_server(() => {
    _ = send_held(["101"], "Room 411", time_in(5s))
    a = send_held(["102", "101"], "Room 412", time_in(5s))
    _ = send_held(["102"], "Room 413", time_in(5s))
    expect codes("second", ["cancel {a}", "CANC {a}", "MOVE {a} {time_in(10s)}"]) == "250 550 550"
    expect queued_count() == 2 and listed("412") == ["250 0 waiting"]
    wait(1m)
    expect outbox("maria") == ["101 Room 411"] and outbox("jo") == ["102 Room 413"]
  })
}

test "a moved send goes by its new time and then by when it was first sent" {
  with_server(() => {
    (first, second) = (time_in(5s), time_in(10s))
    sent_after = Clock.now()
    a = send_held(["101"], "Room 413", first)
    sent_before = Clock.now()
    _ = send_held(["101", "102"], "Room 414", second)
    expect codes("second", ["MOVE {a} {second}", "MOVE {a} {second}"]) == "250 250"
    wait(8s)
    expect outbox("maria") == []
    wait(1m)
    expect outbox("maria") == ["101 Room 413", "101 Room 414"]

    moved = json.parse(outbox_lines("maria")[0])
    expect moved.at("send").text() == a
    expect moved.at("held_until").text() == last_field("jo", "held_until")
    expect time.parse(moved.at("sent_at").text()) is some(at) and sent_after <= at < sent_before
  })
}

test "a send can be moved earlier, and again while it's waiting" {
  with_server(() => {
    a = send_held(["101", "102"], "Room 12", far_future)
    expect codes("desk", ["MOVE {a} {time_in(5s)}", "MOVE {a} {time_in(20s)}"]) == "250 250"
    wait(18s)
    expect outbox("maria") == [] and outbox("jo") == []
    wait(2s)
    expect outbox("maria") == ["101 Room 12"] and outbox("jo") == ["102 Room 12"]
  })
}

test "a move to the past ends the hold now, ahead of the next send" {
  with_server(() => {
    a = send_held(["101", "102", "104"], "Room 415", far_future)
    expect codes("desk", ["PAGE 101", "MESS Room 416", "MOVE {a} 2001010000 -0600", "SEND"])
      == "250 250 250 250"
    expect outbox("maria") == ["101 Room 415", "104 Room 415", "101 Room 416"]
    expect outbox("jo") == ["102 Room 415"]
    expect last_field("jo", "held_until") == "2020-01-01T06:00:00.000Z"
    expect codes("desk", ["CANC {a}", "MOVE {a} {far_future}"]) == "550 550"
  })
}

test "a refused move says whether the time or the send was at fault" {
  with_server(() => {
    a = send_held(["101"], "Room 12", far_future)
    expect exchange("desk", "MOVE {a} soon\r\n") == "550 Invalid delivery date/time\r\n"
    expect exchange("desk", "MOVE nosuch soon\r\n") == "550 Invalid delivery date/time\r\n"
    expect exchange("desk", "MOVE b {far_future}\r\n") == "550 That send is not waiting\r\n"
  })
}

test "CANC needs a send's id exactly as it was given" {
  with_server(() => {
    a = send_held(["101"], "Room 412", far_future)
    wrong = each(a.upper_ascii(), "{a.first_bytes(31)}", "{a}0", "{a}\u{0}", "x".repeat(4_000))
    expect exchange("desk", "CANC {wrong}\r\n") == "550 That send is not waiting\r\n"
    expect queued_count() == 1
  })
}

test "LIST, CANC and MOVE leave the connection's entries and its bar alone, accepted or not" {
  with_server(() => {
    a = send_held(["101"], "Room 416", far_future)
    refused = ["MOVE {a} soon", "MOVE {a}", "CANC", "CANC {a} now", "Cancel room 416"]
    expect codes("desk", ["PAGE 102", "MESS Room 417"] + refused) == "250 250 550 550 550 550 550"
    expect exchange("desk", "LIST\r\n").contains(`"held_until":"2099-01-01T12:00:00.000Z"`)
    expect codes("desk", ["SEND"]) == "250"
    expect outbox("jo") == ["102 Room 417"]

    expect codes("desk", ["PAGE 102", "MESS Room 418", "HOLD soon"]) == "250 250 550"
    expect codes("desk", ["MOVE {a} {far_future}", "CANC {a}", "LIST", "SEND"]) == "250 250 250 503"
  })
}

// ## Which sends are waiting

test "a send can't be canceled or moved once its time has come, even behind a stuck outbox" {
  with_server(() => {
    block_outbox("maria", :folder)
    a = send_held(["101", "102"], "Room 419", time_in(5s))
    expect becomes_true(10s, () => outbox("jo") == ["102 Room 419"])
    expect listed() == ["250 0 waiting"]
    expect codes("desk", ["CANC {a}", "MOVE {a} {far_future}"]) == "550 550"

    mend_outbox("maria")
    wait(15s)
    expect outbox("maria") == ["101 Room 419"] and queued_count() == 0
  })
}

test "a send is still waiting if the clock was set back just before it, or the roster has changed" {
  with_server(() => {
    a = send_held(["101"], "Room 12", time_in(1m))
    send_sigterm()
    write_file("roster.txt", "102 jo\n")
    start([])
    expect exchange("later", "LIST\r\n").contains(`"pagers":{"101":"maria"}`)
    expect codes("later", ["MOVE {a} {time_in(2m)}", "CANC {a}"]) == "250 250"

    close("desk")
    move_clock(-50s)
    b = send_held(["102"], "Room 14", time_in(7s))
    expect listed() == [b, "250 1 waiting"]
    expect codes("later", ["MOVE {b} {time_in(9s)}", "CANC {b}"]) == "250 250"
    wait(3m)
    expect outbox("maria") == [] and outbox("jo") == []
  })
}

test "a send that's partly delivered doesn't wait again when the clock is set back" {
  set_time_limit(120s)
  pagers = List.filled_by(300, i => i.zero_pad(3))
  with_server(pagers.map(pager => "{pager} maria\n").join(""), () => {
    a = send_held(pagers.map(pager => pager[..]), "Room 12", time_in(5s))
    set_disk_fault(:slow(100ms))
    expect becomes_true(1m, () => outbox("maria").size > 0)
    kill()
    set_disk_fault(:ok)
    move_clock(-1h)
    start([])
    wait(30s)

    // Her line is empty, and the rest of the pages look like a send that's waiting.
    expect 0 < queued_count() < pagers.size
    expect listed() == ["250 0 waiting"]
    expect codes("later", ["CANC {a}", "MOVE {a} {far_future}"]) == "550 550"
    move_clock(1h)
    wait(30s)
    expect outbox("maria") == pagers.map(pager => "{pager} Room 12")
    expect stored_rows("partly_delivered").is_empty()
  })
}

// ## Failures and races

test "a cancel and a move survive a power failure" {
  with_server(() => {
    a = send_held(["101", "102"], "Room 420", time_in(5s))
    b = send_held(["101", "102"], "Room 421", time_in(5s))
    expect codes("desk", ["CANC {a}", "MOVE {b} {far_future}"]) == "250 250"
    if each(true, false) { power_loss() } else { kill() }
    start([])
    wait(1m)
    expect outbox("maria") == [] and outbox("jo") == []
    expect listed() == [b, "250 1 waiting"]
    expect exchange("later", "LIST\r\n").contains(`"held_until":"2099-01-01T12:00:00.000Z"`)
  })
}

test "a change to a send that can't be saved is refused, and changes nothing" {
  with_server(() => {
    a = send_held(["101", "102"], "Room 12", time_in(1m))
    set_disk_fault(:full)
    expect codes("desk", ["CANC {a}", "MOVE {a} {far_future}", "CANC other"]) == "554 554 550"
    set_disk_fault(:ok)
    wait(1m)
    expect outbox("maria") == ["101 Room 12"] and outbox("jo") == ["102 Room 12"]
  })
}

// The commands arrive just before, at or just after the send's time, in a different order each run.
test "desks that cancel and move at once, as the hold ends, are each told what really happened" {
  set_time_limit(120s)
  with_server(() => {
    wait(Moment.from_seconds(Clock.now().seconds() + 1) - Clock.now())
    until = Clock.now() + 5s
    a = send_held(["101", "102", "104"], "Room 12", time_in(5s))
    for desk in ["0", "1", "2"] { _ = exchange(desk, "") }
    wait(until + each(-20ms, -1ms, 0s, 1ms) - Clock.now())
    commands = ["MOVE {a} {time_in(each(-1h, 1m))}", "CANC {a}", "CANC {a}"]
    replies = simulate(only: [], () => tasks.map_index(3, i => codes("{i}", [commands[i]])))
    expect replies.all(reply => reply is "250" | "550")

    wait(2m)
    cancels = replies[1..].count(reply => reply == "250")
    outboxes = (outbox("maria"), outbox("jo"))
    was_delivered = outboxes == (["101 Room 12", "104 Room 12"], ["102 Room 12"])
    expect (cancels == 0 and was_delivered) or (cancels == 1 and outboxes == ([], []))
    expect queued_count() == 0
  })
}

test "whatever fails, CANC withdraws all of a send or none, as its reply says" {
  with_server(() => {
    a = send_held(["101", "102", "104"], "Room 12", time_in(3m))
    reply = simulate(() => codes("desk", ["CANC {a}"]))

    wait(1m)
    power_loss()
    start([])
    wait(3m)
    outboxes = (outbox("maria"), outbox("jo"))
    was_kept = outboxes == (["101 Room 12", "104 Room 12"], ["102 Room 12"])
    was_withdrawn = outboxes == ([], [])
    expect (was_withdrawn and reply is not "550" | "554") or (was_kept and reply != "250")
  })
}

test "whatever fails, MOVE moves all of a send or none, as its reply says" {
  with_server(() => {
    a = send_held(["101", "102", "104"], "Room 12", time_in(3m))
    is_later = each(true, false)
    until = time_in(if is_later { 6m } else { -1h })
    reply = simulate(() => codes("desk", ["MOVE {a} {until}"]))

    wait(1m)
    power_loss()
    start([])
    wait(if is_later { 3m } else { 15s })
    all_pages: (List<Text>, List<Text>) = (["101 Room 12", "104 Room 12"], ["102 Room 12"])
    outboxes = (outbox("maria"), outbox("jo"))
    expect outboxes == all_pages or outboxes == ([], [])
    was_moved = (outboxes == all_pages) != is_later
    expect if was_moved { reply is not "550" | "554" } else { reply != "250" }

    wait(3m)
    expect (outbox("maria"), outbox("jo")) == all_pages
  })
}
