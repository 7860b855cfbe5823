// A refused HOLD bars its send, so that no page goes out too soon.
import server/scenarios { wait }
import ./helpers {
  codes, exchange, far_future, hold_for, listed, outbox, outbox_lines, queued_count, with_server,
}

with scenarios

test "a second hold time or an invalid one is refused, and so is the send" {
  with_server(() => {
    expect codes("desk", [hold_for(1m), hold_for(-1h), "HOLD noon"]) == "250 503 550"
    expect codes("desk", ["PAGE 101", "MESS Room 12", "SEND"]) == "250 250 503"
    expect outbox("maria") == []
    wait(1m)
    expect outbox("maria") == []
  })
}

test "a send whose hold was invalid pages nobody, and the next room's page isn't barred or held" {
  with_server(() => {
    expect codes("desk", ["PAGE 101", "MESS Room 412", "HOLD 270106230000 -6", "SEND"])
      == "250 250 550 503"
    expect codes("desk", ["PAGE 102", "MESS Room 413", "SEND"]) == "250 250 250"
    expect outbox("jo") == ["102 Room 413"]
    expect not outbox_lines("jo")[0].contains("held_until")
    expect outbox("maria") == [] and queued_count() == 0
  })
}

test "a send with two hold times pages nobody, even if the first is given again" {
  with_server(() => {
    (soon, later) = (hold_for(5s), hold_for(5s + 1h))
    expect codes("desk", [soon, "PAGE 101", later, "PAGE 102", soon, "MESS Room 414", "SEND"])
      == "250 250 503 250 250 250 503"
    wait(2h)
    expect outbox("maria") == [] and outbox("jo") == [] and queued_count() == 0
  })
}

test "a barred send is told about the hold, whatever else it lacks" {
  with_server(() => {
    _ = codes("desk", ["HOLD soon", each("PAGE 101", "RESE now"), each("MESS Room 12", "HELP")])
    reply = exchange("desk", "SEND\r\n")
    expect reply.starts_with("503 ") and reply.contains("hold")
  })
}

test "a client can correct an invalid hold, if it has no hold time yet" {
  with_server(() => {
    expect codes("desk", ["PAGE 101", "HOLD", "HOLD soon", hold_for(5s), "MESS Room 415", "SEND"])
      == "250 550 550 250 250 250"
    wait(3s)
    expect outbox("maria") == []
    wait(2s)
    expect outbox("maria") == ["101 Room 415"] and queued_count() == 0
  })
}

test "a reset lifts the bar, and no refusal but a hold's bars a send" {
  with_server(() => {
    expect codes("desk", [hold_for(5s), "HOLD soon", "RESE"]) == "250 550 250"
    expect codes("desk", ["PAGE 999", "PAGE 101", "MESS Room 417", "MESS again", "SUBJ x", "SEND"])
      == "550 250 250 503 500 250"
    expect outbox("maria") == ["101 Room 417"]
  })
}

test "a refused hold only bars its own connection's send" {
  with_server(() => {
    expect codes("first", [hold_for(5s), "HOLD soon", "PAGE 101", "MESS Room 418"])
      == "250 550 250 250"
    expect codes("second", ["PAGE 101", "MESS Room 419", "SEND"]) == "250 250 250"
    expect outbox("maria") == ["101 Room 419"]
    expect codes("first", ["SEND"]) == "503"
    wait(1m)
    expect outbox("maria") == ["101 Room 419"] and queued_count() == 0
  })
}

test "HOLD with anything joined to it bars the send, and a line that gets 500 doesn't" {
  with_server(() => {
    hold = each("HOLD990101120000 +0000", "hold: 990101120000")
    expect codes("desk", ["PAGE 101", "MESS Room 413", hold, "SEND"]) == "250 250 550 503"
    expect outbox("maria") == [] and queued_count() == 0
    expect codes("desk", ["PAGE 101", "MESS Room 413", "LEVE 1", "SEND"]) == "250 250 500 250"
    expect outbox("maria") == ["101 Room 413"]
  })
}

test "a hold lifts the bar that HOLD: set, but not if it only repeats an earlier one" {
  with_server(() => {
    (hold, joined) = ("HOLD {far_future}", "HOLD:{far_future}")
    expect codes("desk", ["PAGE 101", "MESS Room 8", hold, joined, hold, "SEND"])
      == "250 250 250 550 250 503"
    expect codes("desk", ["PAGE 102", "MESS Room 9", joined, hold, "SEND"]) == "250 250 550 250 250"
    expect listed().last() == "250 1 waiting" and listed("Room 9") == listed()
  })
}

type Minutes = Int where -1 <= it <= 2
type HoldArgument = time(Minutes) | junk(Text)
type HoldArguments = List<HoldArgument> where it.size <= 4

// This goes by the replies alone, and doesn't know which holds should be refused.
test "no page goes out after a refused last hold, or before any time that its sender named" (
  holds: HoldArguments,
) {
  set_time_limit(120s)
  with_server(() => {
    lines = holds.map(hold => match hold {
      :time(minutes) => hold_for(1m * minutes)
      :junk(text) => "HOLD x{text.replace("\n", "")}"
    })

    replies = codes("desk", ["PAGE 101", "MESS Room 12"] + lines + ["SEND"]).words().list()
    is_last_hold_refused = replies[replies.size - 2] != "250"
    expect codes("desk", ["PAGE 102", "MESS Room 14", "SEND"]) == "250 250 250"
    expect outbox("jo") == ["102 Room 14"]

    for minute in 0..=2 {
      is_too_soon = holds.any(hold => hold is :time(minutes) and minute < minutes)
      if is_last_hold_refused or is_too_soon { expect outbox("maria") == [] }
      wait(1m)
    }

    expect outbox("maria") == if replies.last() == "250" { ["101 Room 12"] } else { [] }
  })
}
