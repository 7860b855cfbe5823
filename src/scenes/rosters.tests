// A change of shift, and rosters that are refused.
import io
import tasks
import server/scenarios {
  checkpoint, main_host, remove_file, run_command, send_sigterm, start, stored_rows, wait,
  write_file,
}
import ./helpers {
  arguments, block_outbox, codes, exchange, far_future, hold_for, listed, mend_outbox, outbox,
  queued_count, send_held, with_server,
}

with scenarios

const evening_roster = "101 li\n105 sam\n106 sam\n"

// ## A change of shift

test "a new roster counts from RELO on, for connections that are already open" {
  with_server(() => {
    for desk in ["first", "second"] { _ = exchange(desk, "") }
    write_file("evening.txt", evening_roster)
    main_host().run_function(() => io.rename("evening.txt", "roster.txt"))
    expect codes("second", ["PAGE 105"]) == "550"

    since = checkpoint()
    expect exchange("first", "reload\r\nRELO\r\n") == "250 3 pagers\r\n250 3 pagers\r\n"
    expect since.log_lines().map(line => line.contains("3 pagers")) == [true, true]
    expect codes("second", ["PAGE 102", "PAGE 105", "PAGE 101"]) == "550 250 250"
    expect codes("second", ["MESS Room 412", "SEND"]) == "250 250"
    expect outbox("sam") == ["105 Room 412"] and outbox("li") == ["101 Room 412"]
    expect outbox("maria") == [] and outbox("jo") == []
  })
}

test "queued pages keep their attendants through a RELO, whether they're held or in line" {
  with_server(() => {
    block_outbox("maria", :denied)
    expect codes("desk", ["PAGE 101", "MESS Room 412", "SEND"]) == "250 250 250"
    a = send_held(["101", "102"], "Room 413", far_future)
    b = send_held(["102"], "Room 414", far_future)
    queued = stored_rows("pages")
    write_file("roster.txt", evening_roster)
    expect codes("desk", ["RELO"]) == "250"
    expect stored_rows("pages") == queued

    expect listed() == [a, b, "250 2 waiting"]
    expect exchange("desk", "LIST 413\r\n").contains(`"pagers":{"101":"maria","102":"jo"}`)
    expect codes("desk", ["MOVE {a} 2001010000", "CANC {b}"]) == "250 250"
    mend_outbox("maria")
    wait(15s)
    expect outbox("maria") == ["101 Room 412", "101 Room 413"]
    expect outbox("jo") == ["102 Room 413"] and outbox("li") == []
  })
}

test "a held page goes to the attendant it was sent to, even if the roster has changed" {
  with_server(() => {
    expect codes("desk", ["PAGE 101", "MESS Room 12", hold_for(1m), "SEND"]) == "250 250 250 250"
    send_sigterm()
    write_file("roster.txt", "101 jo\n")
    start([])
    wait(1m)
    expect outbox("maria") == ["101 Room 12"] and outbox("jo") == []
  })
}

test "RELO isn't a reset, and a page goes to whoever has its pager at SEND" {
  with_server(() => {
    expect codes("desk", ["PAGE 101", "MESS Room 414"]) == "250 250"
    write_file("roster.txt", evening_roster)
    expect codes(each("desk", "second"), ["RELO"]) == "250"
    expect codes("desk", ["SEND"]) == "250"
    expect outbox("li") == ["101 Room 414"] and outbox("maria") == []

    expect codes("desk", ["PAGE 105", "MESS Room 415", "HOLD soon", "RELO", "SEND"])
      == "250 250 550 250 503"
    expect codes("desk", ["PAGE 105", "MESS Room 416", hold_for(1m), "RELO", "SEND"])
      == "250 250 250 250 250"
    expect outbox("sam") == []
    wait(1m)
    expect outbox("sam") == ["105 Room 416"]
  })
}

test "a send pages nobody if one of its pagers has left the roster, unless it has come back" {
  with_server(() => {
    expect codes("desk", ["PAGE 101", "PAGE 102", "MESS Room 412"]) == "250 250 250"
    expect codes("slow", ["PAGE 102", "MESS Room 413"]) == "250 250"
    write_file("roster.txt", evening_roster)
    expect codes("desk", ["RELO", "PAGE 102", "SEND", "SEND"]) == "250 550 550 503"

    write_file("roster.txt", "102 sam\n")
    expect codes("slow", ["RELO", "SEND"]) == "250 250"
    expect outbox("sam") == ["102 Room 413"] and queued_count() == 0
    expect outbox("li") == [] and outbox("maria") == [] and outbox("jo") == []
  })
}

test "RELO does nothing if anything follows it, and HELP lists it" {
  with_server(() => {
    write_file("roster.txt", evening_roster)
    since = checkpoint()
    expect codes("desk", ["Relocate the guest", "RELO other.txt", "PAGE 105"]) == "500 500 550"
    expect not since.was_logged("roster")
    expect exchange("desk", "HELP\r\n").contains("\r\n214 RELO ")
  })
}

// The file only grows, so a roster that lacks a desk's pager is older than the one that it loaded.
test "desks that reload and send at once never go back to an older roster" {
  with_server(() => {
    for desk in ["0", "1", "2"] { _ = exchange(desk, "") }
    simulate(only: [], () => {
      _ = tasks.map_index(3, i => {
        main_host().edit_disk(disk => {
          disk.files.get_or_insert("roster.txt", []).extend("{i} sam\n")
        })

        expect codes("{i}", ["RELO", "PAGE {i}", "MESS Room 12", "SEND"]) == "250 250 250 250"
        expect codes("{i}", ["PAGE {i}"]) == "250"
      })
    })

    expect outbox("sam").sorted() == ["0 Room 12", "1 Room 12", "2 Room 12"]
  })
}

// ## Rosters that are accepted

test "a roster whose lines end in CR LF is used" {
  with_server(() => {
    write_file("roster.txt", "# evening\r\n101 li\r\n102 jo\r\n")
    expect exchange("desk", "RELO\r\n").ends_with("\r\n250 2 pagers\r\n")
  })
}

test "a comment in the roster needn't be UTF-8" {
  with_server(() => {
    write_file("roster.txt", concat(["# soir", [0xe9], "e\n101 li\n"]))
    expect exchange("desk", "RELO\r\n").ends_with("\r\n250 1 pagers\r\n")
  })
}

test "pager IDs that differ only in case are different pagers" {
  with_server(() => {
    write_file("roster.txt", "a1 li\nA1 jo\n")
    expect exchange("desk", "RELO\r\n").ends_with("\r\n250 2 pagers\r\n")
    expect codes("desk", ["PAGE a1", "PAGE A1", "MESS Room 12", "SEND"]) == "250 250 250 250"
    expect outbox("li") == ["a1 Room 12"] and outbox("jo") == ["A1 Room 12"]
  })
}

test "a roster with no pagers is accepted, as it is at startup" {
  with_server(() => {
    write_file("roster.txt", "")
    expect exchange("desk", "RELO\r\n").ends_with("\r\n250 0 pagers\r\n")
    expect codes("desk", ["PAGE 101"]) == "550"
  })
}

// ## Rosters that are refused

// RELO refuses this roster and keeps the old one, and the server doesn't start on it.
fn expect_bad_roster(contents: [u8], reason: Str) {
  with_server(() => {
    _ = exchange("desk", "")
    write_file("roster.txt", contents)
    since = checkpoint()
    expect exchange("desk", "RELO\r\n") == "554 Roster not reloaded, {reason}\r\n"
    expect since.log_lines().map(line => line.ends_with(reason)) == [true]
    expect codes("desk", ["PAGE 105", "PAGE 102", "RESE"]) == "550 250 250"
    expect codes("desk", ["PAGE 101", "MESS Room 412", "SEND"]) == "250 250 250"
    expect outbox("maria") == ["101 Room 412"]

    send_sigterm()
    outcome = run_command(arguments)
    expect outcome.exit_code == 2 and outcome.stderr.contains(reason)
  })
}

test "a bad roster is refused by its line, which isn't quoted, and none of it is used" {
  expect_bad_roster("# evening\n105 sam\n105 li\n", "line 3: this pager is already listed")
}

test "a roster whose lines end in CR alone is refused, though it starts with a comment" {
  expect_bad_roster(
    "# evening\r101 li\r102 jo\r",
    "line 1: a line has to end in LF or CR LF, and have no CR inside it",
  )
}

test "a comment can't follow a pager on its line of the roster" {
  expect_bad_roster(
    "101 li # floor 4\n",
    "line 1: expected a pager ID and then an attendant's name",
  )
}

test "a line that isn't UTF-8 is refused by its number, unless an earlier line is bad" {
  jose = concat(["102 jos", [0xe9], "\n"])
  expect_bad_roster(concat(["101 li\n", jose]), "line 2: this line isn't UTF-8")
  expect_bad_roster(
    concat(["oops\n", jose]),
    "line 1: expected a pager ID and then an attendant's name",
  )
}

table Unreadable | reason: Str {
  missing        | "no such file"
  folder         | "it's a folder"
}

test "a roster that can't be read is refused, and the old one serves until a good one comes" {
  with_server(() => {
    expect codes("desk", ["PAGE 101", "MESS Room 412"]) == "250 250"
    fault = each(Unreadable.all)
    remove_file("roster.txt")
    match fault {
      :missing => {}
      :folder => main_host().edit_disk(disk => { disk.folders["roster.txt"] = true })
    }

    since = checkpoint()
    expect exchange("desk", "RELO\r\n") == "554 Roster not reloaded, the file could not be read\r\n"
    expect since.log_lines().map(line => line.contains(fault.reason)) == [true]
    expect codes("desk", ["SEND"]) == "250"
    expect outbox("maria") == ["101 Room 412"]

    main_host().edit_disk(disk => { _ = disk.folders.swap_remove("roster.txt") })
    write_file("roster.txt", evening_roster)
    expect exchange("desk", "RELO\r\n") == "250 3 pagers\r\n"
  })
}
