// These tests run the real main on a simulated network, disk and clock.
import server/scenarios { power_loss, run_command, start, stored_rows, write_bytes }

with scenarios

const arguments = "--listen 127.0.0.1:8090 --roster roster.txt --data data"
const roster_file = "101 maria\n102 jo\n103 sam\n104 maria\n"

fn with_server(scenario: fn()) {
  scenarios.run(
    main,
    settings: arguments.words().list(),
    files: [("roster.txt", roster_file)],
    scenario,
  )
}

// Sends text on the named connection, which stays open, and returns what arrives within a second.
fn exchange(connection: Str, text: Str) -> Text {
  write_bytes(connection, text, 1s).bytes().utf8_lossy()
}

// Sends the commands together, and returns the codes of their replies, without any greeting.
fn codes(connection: Str, commands: [Str]) -> Text {
  replies = exchange(connection, commands.map(command => "{command}\r\n").join("")).lines()
  replies.map(reply => "{reply.first_bytes(3)}").filter(code => code != "220").join(" ")
}

fn queued_count() -> Int { stored_rows("pages").size }

test "a client is greeted, sends a page and quits" {
  with_server(() => {
    expect exchange("desk", "") == "220 SNPP gateway ready\r\n"
    expect exchange("desk", "PAGE 101\r\n") == "250 Pager ID accepted\r\n"
    expect exchange("desk", "MESS Room 12\n") == "250 Message OK\r\n"
    expect queued_count() == 0
    expect exchange("desk", "SEND\r\n") == "250 Message queued\r\n"

    goodbye = write_bytes("desk", "QUIT\r\n", 1s)
    expect goodbye.bytes() == "221 OK, goodbye\r\n"
    expect goodbye.is_closed()

    power_loss()
    start([])
    expect queued_count() == 1
  })
}

test "a send needs a pager and a message, and forgets both even if it's refused" {
  with_server(() => {
    expect codes("desk", ["PAGE 101", "SEND", "MESS Room 12", "SEND"]) == "250 503 250 503"
    expect codes("desk", ["PAGE 101", "MESS Room 14", "SEND", "SEND"]) == "250 250 250 503"
    expect queued_count() == 1
  })
}

test "a refused command leaves the connection and its entries as they were" {
  with_server(() => {
    expect codes("desk", ["MESS Room 12", "MESS Room 14", "2WAY", "PAGE"]) == "250 503 500 550"
    expect codes("desk", ["PAGE 101", "SEND"]) == "250 250"
    expect stored_rows("pages")[0].value.contains("Room 12")
  })
}

test "a pager that isn't on the roster is refused" {
  with_server(() => {
    expect exchange("desk", "PAGE 999\r\n").ends_with("550 That pager is not on the roster\r\n")
    expect codes("desk", ["MESS Room 12", "SEND"]) == "250 503"
    expect queued_count() == 0
  })
}

test "the server doesn't start on a bad roster" {
  scenarios.run(main, autostart: false, files: [("roster.txt", "101 maria\n101 jo\n")], () => {
    outcome = run_command(arguments)
    expect outcome.exit_code == 2
    expect outcome.stderr.contains("line 2: this pager is already listed")
  })
}

test "each accepted recipient gets one page, however often it's named" {
  with_server(() => {
    expect codes("desk", ["PAGE 101", "PAGE 999", "PAGE 102", "PAGE 101"]) == "250 550 250 250"
    expect codes("desk", ["MESS Room 12", "SEND"]) == "250 250"
    expect queued_count() == 2
  })
}

test "a reset forgets the recipients and the message, and leaves queued pages alone" {
  with_server(() => {
    expect codes("desk", ["PAGE 101", "MESS Room 12", "SEND"]) == "250 250 250"
    expect codes("desk", ["PAGE 102", "MESS Room 14", "RESE"]) == "250 250 250"
    expect codes("desk", ["MESS Room 16", "SEND"]) == "250 503"
    expect queued_count() == 1
  })
}
