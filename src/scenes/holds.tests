// Pages that are held until later.
import server/scenarios {
  becomes_true, day, kill, move_clock, power_loss, send_sigterm, set_disk_fault, start, wait,
}
import ./helpers { codes, exchange, hold_for, outbox, queued_count, with_server }

with scenarios

// Sends Maria this many pages with the same hold, and returns them as her outbox should show them.
fn hold_many(count: Size, hold: Str) -> List<Text> {
  sends = List.filled_by(count, i => "PAGE 101\r\nMESS Room {i}\r\n{hold}\r\nSEND\r\n")
  _ = exchange("desk", sends.join(""))
  expect becomes_true(10s, () => queued_count() == count)
  List.filled_by(count, i => "101 Room {i}")
}

test "a hold covers every recipient until its time, wherever it comes before the send" {
  with_server(() => {
    var commands: List<Text> = ["PAGE 101", "PAGE 102", "MESS Room 12", "SEND"]
    commands.insert(each(0..4), hold_for(1m))
    expect codes("desk", commands) == "250 250 250 250 250"

    wait(58s)
    expect outbox("maria") == [] and outbox("jo") == []
    wait(2s)
    expect outbox("maria") == ["101 Room 12"] and outbox("jo") == ["102 Room 12"]
  })
}

test "a held page doesn't hold up one that's due sooner" {
  with_server(() => {
    expect codes("desk", ["PAGE 101", "MESS Last", hold_for(2m), "SEND"]) == "250 250 250 250"
    expect codes("desk", ["PAGE 101", "MESS Next", hold_for(1m), "SEND"]) == "250 250 250 250"
    expect codes("desk", ["PAGE 101", "MESS Past", hold_for(-1h), "SEND"]) == "250 250 250 250"
    expect outbox("maria") == ["101 Past"]
    wait(1m)
    expect outbox("maria") == ["101 Past", "101 Next"]
    wait(1m)
    expect outbox("maria") == ["101 Past", "101 Next", "101 Last"]
  })
}

test "the same hold may be given again, in any form" {
  with_server(() => {
    (in_gmt, in_chicago) = (hold_for(5s), hold_for(5s - 6h).replace("+0000", "-0600"))
    expect codes("desk", [in_gmt, "PAGE 101", in_chicago, "PAGE 102", "MESS Room 416", "SEND"])
      == "250 250 250 250 250 250"
    wait(3s)
    expect outbox("maria") == [] and outbox("jo") == []
    wait(2s)
    expect outbox("maria") == ["101 Room 416"] and outbox("jo") == ["102 Room 416"]
    expect queued_count() == 0
  })
}

test "a hold time without an offset is in the server's time zone" {
  with_server(() => {
    send_sigterm()
    start(["TZ=EST5"])
    hold = hold_for(1m - 5h).replace(" +0000", "")
    expect codes("desk", ["PAGE 101", "MESS Room 12", hold, "SEND"]) == "250 250 250 250"
    expect outbox("maria") == []
    wait(1m)
    expect outbox("maria") == ["101 Room 12"]
  })
}

test "holds that end together keep their order, though a slow disk makes their releases late" {
  with_server(() => {
    pages = hold_many(40, hold_for(1m))
    set_disk_fault(:slow(500ms))
    wait(70s)
    set_disk_fault(:ok)
    wait(5s)
    expect outbox("maria") == pages
  })
}

test "holds that end together keep their order, though one change can't release them all" {
  set_time_limit(120s)
  with_server(() => {
    pages = hold_many(150, hold_for(1m))
    kill()
    wait(2m)
    start([])
    wait(15s)
    expect outbox("maria") == pages
  })
}

test "a hold goes by the date, even if the clock is set back or the server is down at the time" {
  with_server(() => {
    expect codes("desk", ["PAGE 101", "MESS Room 12", hold_for(1m), "SEND"]) == "250 250 250 250"
    move_clock(-1h)
    wait(5m)
    expect outbox("maria") == []

    kill()
    wait(1h)
    start([])
    wait(1s)
    expect outbox("maria") == ["101 Room 12"]
  })
}

// The store's own time stands still through a step back of up to a minute.
test "a hold that's entered just after the clock is set back isn't early, and blocks nothing" {
  with_server(() => {
    expect codes("desk", ["PAGE 102", "MESS Room 10", "SEND"]) == "250 250 250"
    move_clock(-each(10s, 50s, 1h))
    expect codes("desk", ["PAGE 101", "MESS Held", hold_for(7s), "SEND"]) == "250 250 250 250"
    expect codes("desk", ["PAGE 101", "MESS Due", "SEND"]) == "250 250 250"
    wait(3s)
    expect outbox("maria") == ["101 Due"]
    wait(1m)
    expect outbox("maria") == ["101 Due", "101 Held"]
  })
}

test "whatever fails as a hold ends, each page arrives once, and a later hold stays" {
  with_server(() => {
    expect codes("desk", ["PAGE 101", "MESS Later", hold_for(day), "SEND"]) == "250 250 250 250"
    expect codes("desk", ["PAGE 101", "MESS Soon", hold_for(3s), "SEND"]) == "250 250 250 250"
    simulate(() => wait(5s))

    wait(2m)
    power_loss()
    start([])
    wait(1s)
    expect outbox("maria") == ["101 Soon"]
    expect queued_count() == 1
  })
}
