// Pages on their way to the outboxes, which may be stuck or moved away.
import io
import server/scenarios {
  becomes_true, checkpoint, day, kill, main_host, move_clock, power_loss, set_disk_fault, start,
  wait,
}
import ./helpers {
  block_outbox, Blockage, codes, exchange, mend_outbox, move_outbox, outbox, outbox_lines,
  queued_count, with_server,
}

with scenarios

// ## Order

test "an outbox gets its pages in order, including one that says the same as the last" {
  with_server(() => {
    first = ["PAGE 104", "PAGE 101", `MESS Room "12"`, "SEND"]
    again = ["PAGE 104", `MESS Room "12"`, "SEND"]
    expect codes("desk", first) == "250 250 250 250"
    expect codes("desk", again) == "250 250 250"
    expect codes("desk", ["PAGE 101", "MESS Room 3", "SEND"]) == "250 250 250"
    expect outbox("maria") == [`101 Room "12"`, `104 Room "12"`, `104 Room "12"`, "101 Room 3"]
  })
}

test "a line keeps its order if the clock is set back, even across a power failure" {
  with_server(() => {
    block_outbox("maria", :denied)
    expect codes("desk", ["PAGE 101", "MESS Room 16", "SEND"]) == "250 250 250"
    move_clock(-1h)
    expect codes("desk", ["PAGE 101", "MESS Room 14", "SEND"]) == "250 250 250"
    power_loss()
    move_clock(-1h)
    start([])
    expect codes("later", ["PAGE 101", "MESS Room 12", "SEND"]) == "250 250 250"

    mend_outbox("maria")
    wait(15s)
    expect outbox("maria") == ["101 Room 16", "101 Room 14", "101 Room 12"]
  })
}

// ## Stuck outboxes

test "an outbox that can't be written keeps its pages queued, and holds up nobody else's" {
  with_server(() => {
    block_outbox("maria", :folder)
    expect codes("desk", ["PAGE 101", "PAGE 102", "MESS Room 12", "SEND"]) == "250 250 250 250"
    expect codes("desk", ["PAGE 101", "MESS Room 14", "SEND", "RESE"]) == "250 250 250 250"
    expect outbox("jo") == ["102 Room 12"]

    wait(day * 5)
    expect queued_count() == 2
    mend_outbox("maria")
    wait(15s)
    expect outbox("maria") == ["101 Room 12", "101 Room 14"]
  })
}

const not_letters = ascii_set_where(c => not c.is_letter())

test "the log says whose outbox is stuck and why, and shows no other name and no message" {
  with_server(() => {
    since = checkpoint()
    block_outbox("maria", :folder)
    expect codes("desk", ["PAGE 101", "PAGE 102", "MESS Room 420", "SEND"]) == "250 250 250 250"
    expect outbox("jo") == ["102 Room 420"]
    wait(4s)
    expect since.log_lines().any(line => line.contains("maria") and line.contains("it's a folder"))

    mend_outbox("maria")
    wait(15s)
    expect outbox("maria") == ["101 Room 420"]
    expect not since.log_lines().any(line => line.split_in(not_letters).has("jo"))
    expect not since.was_logged("Room 420")
  })
}

// In the first minute there are tries at 0, 1, 3, 7, 15, 25, 35, 45 and 55 seconds.
test "every failed try logs its attendant and its reason, whatever is wrong with whose outbox" {
  set_time_limit(120s)
  with_server(() => {
    since = checkpoint()
    blockage = each(Blockage.all)
    for attendant in ["maria", "sam"] { block_outbox(attendant, blockage) }
    expect codes("desk", ["PAGE 101", "PAGE 103", "MESS Room 12", "SEND"]) == "250 250 250 250"
    wait(59s)

    for attendant in ["maria", "sam"] {
      lines = since.log_lines().filter(line => line.contains(attendant))
      expect lines.size == 9 and lines.all(line => line.contains(blockage.reason))
    }

    expect not since.was_logged("Room 12")
  })
}

test "a try that runs out of time logs its attendant too, though its write went through" {
  with_server(() => {
    expect codes("desk", ["PAGE 101", "MESS Room 10", "SEND"]) == "250 250 250"
    block_outbox("maria", :denied)
    expect codes("desk", ["PAGE 101", "MESS Room 12", "SEND"]) == "250 250 250"
    wait(1s)
    mend_outbox("maria")
    since = checkpoint()
    set_disk_fault(:slow(70s))
    expect becomes_true(5m, () => since.was_logged("ran out of time"))
    expect since.log_lines().any(line => line.contains("maria") and line.contains("timed_out"))

    set_disk_fault(:ok)
    wait(3m)
    expect outbox("maria") == ["101 Room 10", "101 Room 12"] and queued_count() == 0
  })
}

// ## Moved outboxes

test "once an outbox is moved away, the next page starts a new one" {
  with_server(() => {
    expect codes("desk", ["PAGE 101", "MESS Room 12", "SEND"]) == "250 250 250"
    move_outbox("maria", "moved")
    expect codes("desk", ["PAGE 101", "MESS Room 14", "SEND"]) == "250 250 250"
    expect outbox("moved") == ["101 Room 12"] and outbox("maria") == ["101 Room 14"]
  })
}

test "once the whole folder of outboxes is moved away, the next page starts a new one" {
  with_server(() => {
    expect codes("desk", ["PAGE 101", "MESS Room 12", "SEND"]) == "250 250 250"
    main_host().run_function(() => io.rename("outbox", "moved"))
    expect codes("desk", ["PAGE 101", "PAGE 102", "MESS Room 14", "SEND"]) == "250 250 250 250"
    expect outbox("maria") == ["101 Room 14"] and outbox("jo") == ["102 Room 14"]

    power_loss()
    start([])
    wait(15s)
    expect outbox("maria") == ["101 Room 14"] and outbox("jo") == ["102 Room 14"]
  })
}

test "if an outbox is moved between a crash and the retry, only its last page is in both" {
  with_server(() => {
    expect codes("desk", ["PAGE 101", "MESS Room 12", "SEND"]) == "250 250 250"
    set_disk_fault(:slow(2s))
    expect codes("desk", ["PAGE 101", "PAGE 104", "MESS Room 14"]) == "250 250 250"
    _ = exchange("desk", "SEND\r\n")
    expect becomes_true(10s, () => outbox("maria").size == 2)
    kill()
    set_disk_fault(:ok)
    move_outbox("maria", "moved")

    start([])
    wait(15s)
    expect outbox("moved") == ["101 Room 12", "101 Room 14"]
    expect outbox("maria") == ["101 Room 14", "104 Room 14"]
    expect outbox_lines("moved").last() == outbox_lines("maria").first()
  })
}
