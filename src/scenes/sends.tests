// Entering a send, and saving it.
import tasks
import server/scenarios { power_loss, set_disk_fault, start, wait }
import ./helpers { codes, exchange, hold_for, outbox, queued_count, with_server }

with scenarios

// ## Entering

test "a send needs a pager and a message, and forgets both even if it's refused" {
  with_server(() => {
    expect codes("desk", ["PAGE 101", "SEND", "MESS Room 12", "SEND"]) == "250 503 250 503"
    expect codes("desk", ["PAGE 101", "MESS Room 14", "SEND", "SEND"]) == "250 250 250 503"
    expect outbox("maria") == ["101 Room 14"]
  })
}

test "a pager that isn't on the roster is refused" {
  with_server(() => {
    expect exchange("desk", "PAGE 999\r\n").ends_with("550 That pager is not on the roster\r\n")
    expect codes("desk", ["MESS Room 12", "SEND"]) == "250 503"
    expect queued_count() == 0
    expect outbox(each("maria", "jo", "sam", "999")) == []
  })
}

test "each accepted recipient gets one page, however often it's named" {
  with_server(() => {
    expect codes("desk", ["PAGE 101", "PAGE 999", "PAGE 102", "PAGE 101"]) == "250 550 250 250"
    expect codes("desk", ["MESS Room 12", "SEND"]) == "250 250"
    expect outbox("maria") == ["101 Room 12"]
    expect outbox("jo") == ["102 Room 12"]
    expect outbox("sam") == []
  })
}

test "a refused command other than HOLD or SEND leaves the entries as they were" {
  with_server(() => {
    expect codes("desk", ["MESS Room 12", "MESS Room 14", "2WAY", "PAGE"]) == "250 503 500 550"
    expect codes("desk", ["PAGE 101", "SEND"]) == "250 250"
    expect outbox("maria") == ["101 Room 12"]
  })
}

test "a reset forgets the recipients and the message, and leaves queued pages alone" {
  with_server(() => {
    expect codes("desk", ["PAGE 101", "MESS Room 12", "SEND"]) == "250 250 250"
    expect codes("desk", ["PAGE 102", "MESS Room 14", "RESE"]) == "250 250 250"
    expect codes("desk", ["MESS Room 16", "SEND"]) == "250 503"
    expect outbox("maria") == ["101 Room 12"]
    expect outbox("jo") == []
  })
}

test "the next room's page inherits nothing from a send, a refused send or a reset" {
  with_server(() => {
    before = each(["MESS Room 12", "SEND"], ["RESE", "RESE"], ["MESS", "SEND"], ["MESS x", "RESE"])
    expect codes("desk", ["PAGE 102", hold_for(1m)]) == "250 250"
    was_sent = codes("desk", before) == "250 250" and before[1] == "SEND"

    expect codes("desk", ["PAGE 101", "MESS Room 14", "SEND", "RESE", "QUIT"])
      == "250 250 250 250 221"
    wait(1s)  // QUIT ends the exchange at once, and doesn't wait for the delivery.
    expect outbox("maria") == ["101 Room 14"]
    wait(1m)
    expect outbox("jo") == if was_sent { ["102 Room 12"] } else { [] }
  })
}

// ## Saving

test "a send that can't be saved is refused and forgotten" {
  with_server(() => {
    set_disk_fault(:full)
    expect codes("desk", ["PAGE 101", "MESS Room 12", "SEND"]) == "250 250 554"
    set_disk_fault(:ok)
    expect codes("desk", ["PAGE 102", "MESS Room 14", "SEND"]) == "250 250 250"
    expect outbox("maria") == [] and outbox("jo") == ["102 Room 14"]
  })
}

// `simulate` runs this many times, with the server's tasks in a different order in each.
test "desks that send at once don't mix up or lose each other's pages" {
  with_server(() => {
    simulate(only: [], () => {
      _ = tasks.map_index(3, i => {
        expect codes("desk-{i}", ["PAGE 101", "MESS Room {i}"]) == "250 250"
        expect codes("desk-{i}", ["PAGE 102", "SEND"]) == "250 250"
      })
    })

    wait(1s)
    expect outbox("maria").sorted() == ["101 Room 0", "101 Room 1", "101 Room 2"]
    expect outbox("jo").sorted() == ["102 Room 0", "102 Room 1", "102 Room 2"]
  })
}

// This runs many times, with a crash, a power loss, a full disk or a failed sync at each write in
// turn.
test "whatever fails, a send reaches all of its recipients once or none, and all if it's accepted" {
  with_server(() => {
    expect codes("desk", ["PAGE 101", "PAGE 102", "PAGE 104", "MESS Room 12"]) == "250 250 250 250"
    reply = simulate(() => {
      code = codes("desk", ["SEND"])
      wait(1s)
      code
    })

    wait(1m)
    expect codes("later", ["PAGE 101", "MESS Room 14", "SEND"]) == "250 250 250"
    power_loss()
    start([])
    wait(1s)

    outboxes = (outbox("maria"), outbox("jo"))
    was_sent = outboxes == (["101 Room 12", "104 Room 12", "101 Room 14"], ["102 Room 12"])
    was_dropped = outboxes == (["101 Room 14"], [])
    expect (was_sent and reply != "554") or (was_dropped and reply != "250")
  })
}
