// The lines that a connection carries, and how it ends.
import server/scenarios { close, wait, write_bytes, write_file }
import ./helpers {
  codes, exchange, far_future, outbox, queued_reply, send_held, time_in, with_server,
}

with scenarios

// ## Commands

test "a command with anything but letters in its word is refused, and does nothing" {
  with_server(() => {
    expect codes("desk", ["PAGE 101"]) == "250"
    write_file("roster.txt", "101 li\n")  // An accepted RELO would give Maria's pager to Li.
    expect codes("desk", ["MESS412 checked out", "MESS:Room 4", "MESS\u{a0}412 checked out"])
      == "500 500 500"
    expect codes("desk", ["PAGE102 101", "LIST412", "RELOother.txt"]) == "500 500 500"
    expect codes("desk", ["message Room 412", "SEND:tomorrow", "QUIT!", "SEND"])
      == "250 500 500 250"
    expect outbox("maria") == ["101 Room 412"] and outbox("jo") == []
  })
}

test "a tab or a form feed ends a command's word, a vertical tab doesn't, and HOL isn't a hold" {
  with_server(() => {
    lines = ["PAGE\t101", "MESS\u{c}Room 6", "MESS\u{b}Room 7", "HOL {far_future}", "SEND"]
    expect codes("desk", lines) == "250 250 500 500 250"
    expect outbox("maria") == ["101 Room 6"]
  })
}

test "HOLD, RESE, MOVE and CANC each say what they did" {
  with_server(() => {
    a = send_held(["101"], "Room 12", far_future)
    expect exchange("desk", "HOLD {far_future}\r\n") == "250 Delayed messaging selected\r\n"
    expect exchange("desk", "RESE\r\n") == "250 Reset OK\r\n"
    expect exchange("desk", "MOVE {a} {time_in(1h)}\r\n") == "250 Send moved\r\n"
    expect exchange("desk", "CANC {a}\r\n") == "250 Send canceled\r\n"
  })
}

test "HELP ignores an argument, but not a mark that's joined to it" {
  with_server(() => {
    expect codes("desk", ["HELP?"]) == "500"
    expect exchange("desk", "HELP PAGE\r\n") == exchange("desk", "HELP\r\n")
  })
}

test "help lists the commands, and leaves what's been entered alone" {
  with_server(() => {
    expect codes("desk", ["PAGE 101", "MESS Room 12"]) == "250 250"
    expect codes("desk", ["HELP"]) == "214 214 214 214 214 214 214 214 214 214 250"
    expect codes("desk", ["SEND"]) == "250"
  })
}

// ## Slow, broken and foreign clients

test "a connection that's silent for five minutes is closed, and its entries aren't sent" {
  with_server(() => {
    expect codes("desk", ["PAGE 101", "MESS Room 12"]) == "250 250"
    wait(295s)
    expect exchange("desk", "") == ""
    wait(5s)
    goodbye = write_bytes("desk", "", 1s)
    expect goodbye.bytes() == "421 Timeout, goodbye\r\n"
    expect goodbye.is_closed()
    expect outbox("maria") == []
  })
}

// A byte arrives every few seconds, so the connection is never silent for long.
test "a line may take 30 seconds to arrive, counting from its first byte" {
  with_server(() => {
    expect codes("desk", ["PAGE 101", "MESS Room 12"]) == "250 250"
    wait(1m)
    for letter in ["S", "E", "N", "D"] {
      expect exchange("desk", letter) == ""  // This takes a second.
      wait(6s)
    }

    is_in_time = each(true, false)
    wait(if is_in_time { 1.5s } else { 2.5s })
    reply = write_bytes("desk", "\r\n", 1s)
    expect reply.bytes()
      == if is_in_time { queued_reply("maria") } else { "421 Timeout, goodbye\r\n" }
    expect reply.is_closed() == not is_in_time
    expect outbox("maria") == if is_in_time { ["101 Room 12"] } else { [] }
  })
}

test "a client that hangs up partway through SEND sends nothing" {
  with_server(() => {
    expect codes("desk", ["PAGE 101", "MESS Room 12"]) == "250 250"
    expect exchange("desk", "SEND") == ""
    close("desk")
    expect codes("desk", ["SEND"]) == "503"
    expect outbox("maria") == []
  })
}

test "a line of over 4,096 bytes closes the connection, and the lines after it aren't run" {
  with_server(() => {
    expect codes("desk", ["PAGE 101", "MESS Room 12", "x".repeat(4_096)]) == "250 250 500"
    expect codes("desk", ["x".repeat(4_097), "SEND"]) == "421"
    expect outbox("maria") == []
  })
}

test "a web page can't send a page by posting to the port" {
  with_server(() => {
    post = ["POST / HTTP/1.1", "Host: hotel", "", "PAGE 101", "MESS Room 12", "SEND"]
    expect codes("browser", post) == ""
    expect outbox("maria") == []
  })
}

test "a client that speaks TLS is cut off after the greeting" {
  with_server(() => {
    expect exchange("browser", "") == "220 SNPP gateway ready\r\n"
    hello: List<u8> = [0x16, 3, 1, 0, 0x40, 1, 0, 0, 0x3c, 3, 3]
    reply = write_bytes("browser", concat([hello, "\r\nPAGE 101\r\nMESS x\r\nSEND\r\n"]), 1s)
    expect reply.bytes() == "" and reply.is_closed()
    expect outbox("maria") == []
  })
}
