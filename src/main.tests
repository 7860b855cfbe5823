// These tests run the real main on a simulated network, disk and clock.
import io
import json
import tasks
import time
import server/scenarios {
  becomes_true, checkpoint, close, kill, main_host, move_clock, power_loss, remove_file,
  run_command, send_sigterm, set_disk_fault, start, stored_rows, wait, write_bytes, write_file,
}
import ./scenes/helpers {
  arguments, block_outbox, codes, exchange, far_future, hold_for, last_field, listed, mend_outbox,
  outbox, outbox_lines, queued_count, queued_reply, send_held, time_in, with_server,
}

with scenarios

test "a client is greeted, sends a page and quits" {
  with_server(() => {
    expect exchange("desk", "") == "220 SNPP gateway ready\r\n"
    expect exchange("desk", "PAGE 101\r\n") == "250 Pager ID accepted\r\n"
    expect exchange("desk", "MESS Room 12\n") == "250 Message OK\r\n"
    expect outbox("maria") == []
    reply = exchange("desk", "SEND\r\n")
    expect reply == queued_reply("maria")

    goodbye = write_bytes("desk", "QUIT\r\n", 1s)
    expect goodbye.bytes() == "221 OK, goodbye\r\n"
    expect goodbye.is_closed()

    power_loss()
    start([])
    expect outbox("maria") == ["101 Room 12"]
    expect queued_count() == 0
  })
}

test "the server doesn't start on a bad roster" {
  scenarios.run(main, autostart: false, files: [("roster.txt", "101 maria\n101 jo\n")], () => {
    outcome = run_command(arguments)
    expect outcome.exit_code == 2
    expect outcome.stderr.contains("line 2: this pager is already listed")
  })
}

test "the server doesn't start without its roster" {
  scenarios.run(main, autostart: false, () => { expect run_command(arguments).exit_code == 2 })
}

// ## Holds

test "a held page goes to the attendant it was sent to, even if the roster has changed" {
  with_server(() => {
    expect codes("desk", ["PAGE 101", "MESS Room 12", hold_for(1m), "SEND"]) == "250 250 250 250"
    send_sigterm()
    write_file("roster.txt", "101 jo\n")
    start([])
    wait(1m)
    expect outbox("maria") == ["101 Room 12"] and outbox("jo") == []
  })
}

// ## Waiting sends

test "a list shows a send as its outboxes will, with the attendant for each pager" {
  with_server(() => {
    a = send_held(["102", "101"], `Room "412"`, time_in(5s))
    reply = exchange("desk", "LIST\r\n")
    wait(5s)
    times = "\"sent_at\":\"{last_field("jo", "sent_at")}\",\"held_until\":\"{last_field("jo", "held_until")}\""
    expect reply
      == `214 {"send":"`
        + a
        + `","message":"Room \"412\"",`
        + times
        + `,"pagers":{"101":"maria","102":"jo"}}`
        + "\r\n250 1 waiting\r\n"
    expect listed() == ["250 0 waiting"]
  })
}

test "a list has the first 100 sends that match, by time and then as sent, and counts them all" {
  set_time_limit(120s)
  with_server(() => {
    a = send_held(["101"], "Room 1412", far_future)
    b = send_held(["101"], "Room 500", far_future)
    c = send_held(["101"], "Room 412", "980101120000 +0000")
    expect listed() == [c, a, b, "250 3 waiting"]
    expect listed("412") == [c, a, "250 2 waiting"]
    expect listed("Room 412") == [c, "250 1 waiting"]
    expect listed("room") == ["250 0 waiting"]

    suites = List.filled_by(100, _ => send_held(["101"], "Suite 9", far_future))
    expect listed() == [c, a, b] + suites[..97] + ["250 103 waiting"]
    expect listed("Suite") == suites + ["250 100 waiting"]
    expect codes("desk", ["MOVE {suites[99]} 970101120000 +0000"]) == "250"
    expect listed() == [suites[99], c, a, b] + suites[..96] + ["250 103 waiting"]
  })
}

test "LIST, CANC and MOVE leave the connection's entries and its bar alone, accepted or not" {
  with_server(() => {
    a = send_held(["101"], "Room 416", far_future)
    refused = ["MOVE {a} soon", "MOVE {a}", "CANC", "CANC {a} now", "Cancel room 416"]
    expect codes("desk", ["PAGE 102", "MESS Room 417"] + refused) == "250 250 550 550 550 550 550"
    expect exchange("desk", "LIST\r\n").contains(`"held_until":"2099-01-01T12:00:00.000Z"`)
    expect codes("desk", ["SEND"]) == "250"
    expect outbox("jo") == ["102 Room 417"]

    expect codes("desk", ["PAGE 102", "MESS Room 418", "HOLD soon"]) == "250 250 550"
    expect codes("desk", ["MOVE {a} {far_future}", "CANC {a}", "LIST", "SEND"]) == "250 250 250 503"
  })
}

test "a cancel and a move survive a power failure" {
  with_server(() => {
    a = send_held(["101", "102"], "Room 420", time_in(5s))
    b = send_held(["101", "102"], "Room 421", time_in(5s))
    expect codes("desk", ["CANC {a}", "MOVE {b} {far_future}"]) == "250 250"
    if each(true, false) { power_loss() } else { kill() }
    start([])
    wait(1m)
    expect outbox("maria") == [] and outbox("jo") == []
    expect listed() == [b, "250 1 waiting"]
    expect exchange("later", "LIST\r\n").contains(`"held_until":"2099-01-01T12:00:00.000Z"`)
  })
}

test "a desk that doesn't read its list holds up nothing, and later gets the list as it was" {
  set_time_limit(120s)
  with_server(() => {
    ids = List.filled_by(30, _ => send_held(["101"], "\u{1}".repeat(1_024), far_future))
    begun = write_bytes("slow", "LIST\r\n", 0s).bytes().utf8_lossy()
    wait(1s)
    expect codes("desk", ["CANC {ids[29]}", "PAGE 101", "MESS Room 12", "SEND"])
      == "250 250 250 250"
    expect outbox("maria") == ["101 Room 12"]

    rest = exchange("slow", "")
    expect rest.contains(ids[29]) and rest.ends_with("250 30 waiting\r\n")
    expect (begun + rest).count("\n214 ") == 30
  })
}

test "any connection can cancel a send once, and nobody gets it, though they get the others" {
  with_server(() => {
    _ = send_held(["101"], "Room 411", time_in(5s))
    a = send_held(["102", "101"], "Room 412", time_in(5s))
    _ = send_held(["102"], "Room 413", time_in(5s))
    expect codes("second", ["cancel {a}", "CANC {a}", "MOVE {a} {time_in(10s)}"]) == "250 550 550"
    expect queued_count() == 2 and listed("412") == ["250 0 waiting"]
    wait(1m)
    expect outbox("maria") == ["101 Room 411"] and outbox("jo") == ["102 Room 413"]
  })
}

test "a moved send goes by its new time and then by when it was first sent" {
  with_server(() => {
    (first, second) = (time_in(5s), time_in(10s))
    sent_after = Clock.now()
    a = send_held(["101"], "Room 413", first)
    sent_before = Clock.now()
    _ = send_held(["101", "102"], "Room 414", second)
    expect codes("second", ["MOVE {a} {second}", "MOVE {a} {second}"]) == "250 250"
    wait(8s)
    expect outbox("maria") == []
    wait(1m)
    expect outbox("maria") == ["101 Room 413", "101 Room 414"]

    moved = json.parse(outbox_lines("maria")[0])
    expect moved.at("send").text() == a
    expect moved.at("held_until").text() == last_field("jo", "held_until")
    expect time.parse(moved.at("sent_at").text()) is some(at) and sent_after <= at < sent_before
  })
}

test "a send can be moved earlier, and again while it's waiting" {
  with_server(() => {
    a = send_held(["101", "102"], "Room 12", far_future)
    expect codes("desk", ["MOVE {a} {time_in(5s)}", "MOVE {a} {time_in(20s)}"]) == "250 250"
    wait(18s)
    expect outbox("maria") == [] and outbox("jo") == []
    wait(2s)
    expect outbox("maria") == ["101 Room 12"] and outbox("jo") == ["102 Room 12"]
  })
}

test "a move to the past ends the hold now, ahead of the next send" {
  with_server(() => {
    a = send_held(["101", "102", "104"], "Room 415", far_future)
    expect codes("desk", ["PAGE 101", "MESS Room 416", "MOVE {a} 2001010000 -0600", "SEND"])
      == "250 250 250 250"
    expect outbox("maria") == ["101 Room 415", "104 Room 415", "101 Room 416"]
    expect outbox("jo") == ["102 Room 415"]
    expect last_field("jo", "held_until") == "2020-01-01T06:00:00.000Z"
    expect codes("desk", ["CANC {a}", "MOVE {a} {far_future}"]) == "550 550"
  })
}

test "a refused move says whether the time or the send was at fault" {
  with_server(() => {
    a = send_held(["101"], "Room 12", far_future)
    expect exchange("desk", "MOVE {a} soon\r\n") == "550 Invalid delivery date/time\r\n"
    expect exchange("desk", "MOVE b {far_future}\r\n") == "550 That send is not waiting\r\n"
  })
}

test "an id has to match exactly" {
  with_server(() => {
    a = send_held(["101"], "Room 412", far_future)
    wrong = each(a.upper_ascii(), "{a.first_bytes(31)}", "{a}0", "{a}\u{0}", "x".repeat(4_000))
    expect exchange("desk", "CANC {wrong}\r\n") == "550 That send is not waiting\r\n"
    expect queued_count() == 1
  })
}

test "it's too late once a send's time has come, even for a page behind a stuck outbox" {
  with_server(() => {
    block_outbox("maria", :folder)
    a = send_held(["101", "102"], "Room 419", time_in(5s))
    expect becomes_true(10s, () => outbox("jo") == ["102 Room 419"])
    expect listed() == ["250 0 waiting"]
    expect codes("desk", ["CANC {a}", "MOVE {a} {far_future}"]) == "550 550"

    mend_outbox("maria")
    wait(15s)
    expect outbox("maria") == ["101 Room 419"] and queued_count() == 0
  })
}

test "a send is still waiting if the clock was set back just before it, or the roster has changed" {
  with_server(() => {
    a = send_held(["101"], "Room 12", time_in(1m))
    send_sigterm()
    write_file("roster.txt", "102 jo\n")
    start([])
    expect exchange("later", "LIST\r\n").contains(`"pagers":{"101":"maria"}`)
    expect codes("later", ["MOVE {a} {time_in(2m)}", "CANC {a}"]) == "250 250"

    close("desk")
    move_clock(-50s)
    b = send_held(["102"], "Room 14", time_in(7s))
    expect listed() == [b, "250 1 waiting"]
    expect codes("later", ["MOVE {b} {time_in(9s)}", "CANC {b}"]) == "250 250"
    wait(3m)
    expect outbox("maria") == [] and outbox("jo") == []
  })
}

test "a send that's partly delivered doesn't wait again when the clock is set back" {
  set_time_limit(120s)
  pagers = List.filled_by(300, i => i.zero_pad(3))
  with_server(pagers.map(pager => "{pager} maria\n").join(""), () => {
    a = send_held(pagers.map(pager => pager[..]), "Room 12", time_in(5s))
    set_disk_fault(:slow(100ms))
    expect becomes_true(1m, () => outbox("maria").size > 0)
    kill()
    set_disk_fault(:ok)
    move_clock(-1h)
    start([])
    wait(30s)

    // Her line is empty, and the rest of the pages look like a send that's waiting.
    expect 0 < queued_count() < pagers.size
    expect listed() == ["250 0 waiting"]
    expect codes("later", ["CANC {a}", "MOVE {a} {far_future}"]) == "550 550"
    move_clock(1h)
    wait(30s)
    expect outbox("maria") == pagers.map(pager => "{pager} Room 12")
    expect stored_rows("partly_delivered").is_empty()
  })
}

test "a change to a send that can't be saved is refused, and changes nothing" {
  with_server(() => {
    a = send_held(["101", "102"], "Room 12", time_in(1m))
    set_disk_fault(:full)
    expect codes("desk", ["CANC {a}", "MOVE {a} {far_future}", "CANC other"]) == "554 554 550"
    set_disk_fault(:ok)
    wait(1m)
    expect outbox("maria") == ["101 Room 12"] and outbox("jo") == ["102 Room 12"]
  })
}

// The commands arrive just before, at or just after the send's time, in a different order each run.
test "desks that cancel and move at once, as the hold ends, are each told what really happened" {
  set_time_limit(120s)
  with_server(() => {
    wait(Moment.from_seconds(Clock.now().seconds() + 1) - Clock.now())
    until = Clock.now() + 5s
    a = send_held(["101", "102", "104"], "Room 12", time_in(5s))
    for desk in ["0", "1", "2"] { _ = exchange(desk, "") }
    wait(until + each(-20ms, -1ms, 0s, 1ms) - Clock.now())
    commands = ["MOVE {a} {time_in(each(-1h, 1m))}", "CANC {a}", "CANC {a}"]
    replies = simulate(only: [], () => tasks.map_index(3, i => codes("{i}", [commands[i]])))
    expect replies.all(reply => reply is "250" | "550")

    wait(2m)
    cancels = replies[1..].count(reply => reply == "250")
    outboxes = (outbox("maria"), outbox("jo"))
    was_delivered = outboxes == (["101 Room 12", "104 Room 12"], ["102 Room 12"])
    expect (cancels == 0 and was_delivered) or (cancels == 1 and outboxes == ([], []))
    expect queued_count() == 0
  })
}

test "whatever fails, CANC withdraws all of a send or none, as its reply says" {
  with_server(() => {
    a = send_held(["101", "102", "104"], "Room 12", time_in(3m))
    reply = simulate(() => codes("desk", ["CANC {a}"]))

    wait(1m)
    power_loss()
    start([])
    wait(3m)
    outboxes = (outbox("maria"), outbox("jo"))
    was_kept = outboxes == (["101 Room 12", "104 Room 12"], ["102 Room 12"])
    was_withdrawn = outboxes == ([], [])
    expect (was_withdrawn and reply is not "550" | "554") or (was_kept and reply != "250")
  })
}

test "whatever fails, MOVE moves all of a send or none, as its reply says" {
  with_server(() => {
    a = send_held(["101", "102", "104"], "Room 12", time_in(3m))
    is_later = each(true, false)
    until = time_in(if is_later { 6m } else { -1h })
    reply = simulate(() => codes("desk", ["MOVE {a} {until}"]))

    wait(1m)
    power_loss()
    start([])
    wait(if is_later { 3m } else { 15s })
    all_pages: (List<Text>, List<Text>) = (["101 Room 12", "104 Room 12"], ["102 Room 12"])
    outboxes = (outbox("maria"), outbox("jo"))
    expect outboxes == all_pages or outboxes == ([], [])
    was_moved = (outboxes == all_pages) != is_later
    expect if was_moved { reply is not "550" | "554" } else { reply != "250" }

    wait(3m)
    expect (outbox("maria"), outbox("jo")) == all_pages
  })
}

// ## A change of shift

const evening_roster = "101 li\n105 sam\n106 sam\n"

test "a new roster counts from RELO on, for connections that are already open" {
  with_server(() => {
    for desk in ["first", "second"] { _ = exchange(desk, "") }
    write_file("evening.txt", evening_roster)
    main_host().run_function(() => io.rename("evening.txt", "roster.txt"))
    expect codes("second", ["PAGE 105"]) == "550"

    since = checkpoint()
    expect exchange("first", "reload\r\nRELO\r\n") == "250 3 pagers\r\n250 3 pagers\r\n"
    expect since.log_lines().map(line => line.contains("3 pagers")) == [true, true]
    expect codes("second", ["PAGE 102", "PAGE 105", "PAGE 101"]) == "550 250 250"
    expect codes("second", ["MESS Room 412", "SEND"]) == "250 250"
    expect outbox("sam") == ["105 Room 412"] and outbox("li") == ["101 Room 412"]
    expect outbox("maria") == [] and outbox("jo") == []
  })
}

test "queued pages keep their attendants through a RELO, whether they're held or in line" {
  with_server(() => {
    block_outbox("maria", :denied)
    expect codes("desk", ["PAGE 101", "MESS Room 412", "SEND"]) == "250 250 250"
    a = send_held(["101", "102"], "Room 413", far_future)
    b = send_held(["102"], "Room 414", far_future)
    queued = stored_rows("pages")
    write_file("roster.txt", evening_roster)
    expect codes("desk", ["RELO"]) == "250"
    expect stored_rows("pages") == queued

    expect listed() == [a, b, "250 2 waiting"]
    expect exchange("desk", "LIST 413\r\n").contains(`"pagers":{"101":"maria","102":"jo"}`)
    expect codes("desk", ["MOVE {a} 2001010000", "CANC {b}"]) == "250 250"
    mend_outbox("maria")
    wait(15s)
    expect outbox("maria") == ["101 Room 412", "101 Room 413"]
    expect outbox("jo") == ["102 Room 413"] and outbox("li") == []
  })
}

test "RELO isn't a reset, and a page goes to whoever has its pager at SEND" {
  with_server(() => {
    expect codes("desk", ["PAGE 101", "MESS Room 414"]) == "250 250"
    write_file("roster.txt", evening_roster)
    expect codes(each("desk", "second"), ["RELO"]) == "250"
    expect codes("desk", ["SEND"]) == "250"
    expect outbox("li") == ["101 Room 414"] and outbox("maria") == []

    expect codes("desk", ["PAGE 105", "MESS Room 415", "HOLD soon", "RELO", "SEND"])
      == "250 250 550 250 503"
    expect codes("desk", ["PAGE 105", "MESS Room 416", hold_for(1m), "RELO", "SEND"])
      == "250 250 250 250 250"
    expect outbox("sam") == []
    wait(1m)
    expect outbox("sam") == ["105 Room 416"]
  })
}

test "a send pages nobody if one of its pagers has left the roster, unless it has come back" {
  with_server(() => {
    expect codes("desk", ["PAGE 101", "PAGE 102", "MESS Room 412"]) == "250 250 250"
    expect codes("slow", ["PAGE 102", "MESS Room 413"]) == "250 250"
    write_file("roster.txt", evening_roster)
    expect codes("desk", ["RELO", "PAGE 102", "SEND", "SEND"]) == "250 550 550 503"

    write_file("roster.txt", "102 sam\n")
    expect codes("slow", ["RELO", "SEND"]) == "250 250"
    expect outbox("sam") == ["102 Room 413"] and queued_count() == 0
    expect outbox("li") == [] and outbox("maria") == [] and outbox("jo") == []
  })
}

test "a bad roster is refused by its line, which isn't quoted, and none of it is used" {
  with_server(() => {
    _ = exchange("desk", "")
    write_file("roster.txt", "# evening\n105 sam\n105 li\n")
    since = checkpoint()
    reason = "line 3: this pager is already listed"
    expect exchange("desk", "RELO\r\n") == "554 Roster not reloaded, {reason}\r\n"
    expect since.log_lines().map(line => line.contains(reason)) == [true]
    expect codes("desk", ["PAGE 105", "PAGE 102"]) == "550 250"
  })
}

// RELO refuses this roster and keeps the morning's, and the server doesn't start on it.
fn expect_bad_roster(contents: [u8], reason: Str) {
  with_server(() => {
    _ = exchange("desk", "")
    write_file("roster.txt", contents)
    since = checkpoint()
    expect exchange("desk", "RELO\r\n") == "554 Roster not reloaded, {reason}\r\n"
    expect since.log_lines().map(line => line.ends_with(reason)) == [true]
    expect codes("desk", ["PAGE 101", "MESS Room 412", "SEND"]) == "250 250 250"
    expect outbox("maria") == ["101 Room 412"]

    send_sigterm()
    outcome = run_command(arguments)
    expect outcome.exit_code == 2 and outcome.stderr.contains(reason)
  })
}

test "a roster whose lines end in CR alone is refused, though it starts with a comment" {
  expect_bad_roster(
    "# evening\r101 li\r102 jo\r",
    "line 1: a line has to end in LF or CR LF, and have no CR inside it",
  )
}

test "a roster whose lines end in CR LF is used" {
  with_server(() => {
    write_file("roster.txt", "# evening\r\n101 li\r\n102 jo\r\n")
    expect exchange("desk", "RELO\r\n").ends_with("\r\n250 2 pagers\r\n")
  })
}

test "a line that isn't UTF-8 is refused by its number, unless an earlier line is bad" {
  jose = concat(["102 jos", [0xe9], "\n"])
  expect_bad_roster(concat(["101 li\n", jose]), "line 2: this line isn't UTF-8")
  expect_bad_roster(
    concat(["oops\n", jose]),
    "line 1: expected a pager ID and then an attendant's name",
  )
}

test "a comment in the roster needn't be UTF-8" {
  with_server(() => {
    write_file("roster.txt", concat(["# soir", [0xe9], "e\n101 li\n"]))
    expect exchange("desk", "RELO\r\n").ends_with("\r\n250 1 pagers\r\n")
  })
}

table Unreadable | reason: Str {
  missing        | "no such file"
  folder         | "it's a folder"
}

test "a roster that can't be read is refused, and the old one serves until a good one comes" {
  with_server(() => {
    expect codes("desk", ["PAGE 101", "MESS Room 412"]) == "250 250"
    fault = each(Unreadable.all)
    remove_file("roster.txt")
    match fault {
      :missing => {}
      :folder => main_host().edit_disk(disk => { disk.folders["roster.txt"] = true })
    }

    since = checkpoint()
    expect exchange("desk", "RELO\r\n") == "554 Roster not reloaded, the file could not be read\r\n"
    expect since.log_lines().map(line => line.contains(fault.reason)) == [true]
    expect codes("desk", ["SEND"]) == "250"
    expect outbox("maria") == ["101 Room 412"]

    main_host().edit_disk(disk => { _ = disk.folders.swap_remove("roster.txt") })
    write_file("roster.txt", evening_roster)
    expect exchange("desk", "RELO\r\n") == "250 3 pagers\r\n"
  })
}

test "RELO does nothing if anything follows it, and HELP lists it" {
  with_server(() => {
    write_file("roster.txt", evening_roster)
    since = checkpoint()
    expect codes("desk", ["Relocate the guest", "RELO other.txt", "PAGE 105"]) == "500 500 550"
    expect not since.was_logged("roster")
    expect exchange("desk", "HELP\r\n").contains("\r\n214 RELO ")
  })
}

test "a roster with no pagers is accepted, as it is at startup" {
  with_server(() => {
    write_file("roster.txt", "")
    expect exchange("desk", "RELO\r\n").ends_with("\r\n250 0 pagers\r\n")
    expect codes("desk", ["PAGE 101"]) == "550"
  })
}

// The file only grows, so a roster that lacks a desk's pager is older than the one that it loaded.
test "desks that reload and send at once never go back to an older roster" {
  with_server(() => {
    for desk in ["0", "1", "2"] { _ = exchange(desk, "") }
    simulate(only: [], () => {
      _ = tasks.map_index(3, i => {
        main_host().edit_disk(disk => {
          disk.files.get_or_insert("roster.txt", []).extend("{i} sam\n")
        })

        expect codes("{i}", ["RELO", "PAGE {i}", "MESS Room 12", "SEND"]) == "250 250 250 250"
        expect codes("{i}", ["PAGE {i}"]) == "250"
      })
    })

    expect outbox("sam").sorted() == ["0 Room 12", "1 Room 12", "2 Room 12"]
  })
}

// ## A command's word

test "a command with anything but letters in its word is refused, and does nothing" {
  with_server(() => {
    expect codes("desk", ["PAGE 101"]) == "250"
    write_file("roster.txt", evening_roster)
    expect codes("desk", ["MESS412 checked out", "MESS:Room 4", "MESS\u{a0}412 checked out"])
      == "500 500 500"
    expect codes("desk", ["PAGE102 101", "LIST412", "RELOother.txt"]) == "500 500 500"
    expect codes("desk", ["message Room 412", "SEND:tomorrow", "QUIT!", "SEND"])
      == "250 500 500 250"
    expect outbox("maria") == ["101 Room 412"] and outbox("jo") == []
  })
}

// ## Connections

test "help lists the commands, and leaves what's been entered alone" {
  with_server(() => {
    expect codes("desk", ["PAGE 101", "MESS Room 12"]) == "250 250"
    expect codes("desk", ["HELP"]) == "214 214 214 214 214 214 214 214 214 214 250"
    expect codes("desk", ["SEND"]) == "250"
  })
}

test "a connection that's silent for five minutes is closed, and its entries aren't sent" {
  with_server(() => {
    expect codes("desk", ["PAGE 101", "MESS Room 12"]) == "250 250"
    wait(295s)
    expect exchange("desk", "") == ""
    wait(5s)
    goodbye = write_bytes("desk", "", 1s)
    expect goodbye.bytes() == "421 Timeout, goodbye\r\n"
    expect goodbye.is_closed()
    expect outbox("maria") == []
  })
}

// A byte arrives every few seconds, so the connection is never silent for long.
test "a line may take 30 seconds to arrive, counting from its first byte" {
  with_server(() => {
    expect codes("desk", ["PAGE 101", "MESS Room 12"]) == "250 250"
    wait(1m)
    for letter in ["S", "E", "N", "D"] {
      expect exchange("desk", letter) == ""  // This takes a second.
      wait(6s)
    }

    is_in_time = each(true, false)
    wait(if is_in_time { 1.5s } else { 2.5s })
    reply = write_bytes("desk", "\r\n", 1s)
    expect reply.bytes()
      == if is_in_time { queued_reply("maria") } else { "421 Timeout, goodbye\r\n" }
    expect reply.is_closed() == not is_in_time
    expect outbox("maria") == if is_in_time { ["101 Room 12"] } else { [] }
  })
}

test "a client that hangs up partway through SEND sends nothing" {
  with_server(() => {
    expect codes("desk", ["PAGE 101", "MESS Room 12"]) == "250 250"
    expect exchange("desk", "SEND") == ""
    close("desk")
    expect codes("desk", ["SEND"]) == "503"
    expect outbox("maria") == []
  })
}

test "a line of over 4,096 bytes closes the connection, and the lines after it aren't run" {
  with_server(() => {
    expect codes("desk", ["PAGE 101", "MESS Room 12", "x".repeat(4_096)]) == "250 250 500"
    expect codes("desk", ["x".repeat(4_097), "SEND"]) == "421"
    expect outbox("maria") == []
  })
}

test "a web page can't send a page by posting to the port" {
  with_server(() => {
    post = ["POST / HTTP/1.1", "Host: hotel", "", "PAGE 101", "MESS Room 12", "SEND"]
    expect codes("browser", post) == ""
    expect outbox("maria") == []
  })
}

test "a client that speaks TLS is cut off after the greeting" {
  with_server(() => {
    expect exchange("browser", "") == "220 SNPP gateway ready\r\n"
    hello: List<u8> = [0x16, 3, 1, 0, 0x40, 1, 0, 0, 0x3c, 3, 3]
    reply = write_bytes("browser", concat([hello, "\r\nPAGE 101\r\nMESS x\r\nSEND\r\n"]), 1s)
    expect reply.bytes() == "" and reply.is_closed()
    expect outbox("maria") == []
  })
}

test "a shutdown answers a send that has begun, and says goodbye to an idle client" {
  with_server(() => {
    expect codes("idle", ["RESE"]) == "250"
    expect codes("desk", ["PAGE 101", "MESS Room 12"]) == "250 250"
    since = checkpoint()
    set_disk_fault(:slow(300ms))
    (reply, _) = tasks.all(
      () => exchange("desk", "SEND\r\n"),
      () => {
        wait(100ms)
        send_sigterm()
      },
    )
    expect codes("idle", []) == "421"
    expect since.exit_codes() == [0]

    set_disk_fault(:ok)
    start([])
    wait(15s)
    expect outbox("maria") == ["101 Room 12"]
    expect reply.starts_with(queued_reply("maria"))
  })
}
