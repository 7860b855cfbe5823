// The server from its start to its shutdown. The scenes of each other subject are in scenes/.
import tasks
import server/scenarios {
  checkpoint, power_loss, run_command, send_sigterm, set_disk_fault, start, wait, write_bytes,
}
import ./scenes/helpers {
  arguments, codes, exchange, outbox, queued_count, queued_reply, with_server,
}

with scenarios

test "a client is greeted, sends a page and quits" {
  with_server(() => {
    expect exchange("desk", "") == "220 SNPP gateway ready\r\n"
    expect exchange("desk", "PAGE 101\r\n") == "250 Pager ID accepted\r\n"
    expect exchange("desk", "MESS Room 12\n") == "250 Message OK\r\n"
    expect outbox("maria") == []
    reply = exchange("desk", "SEND\r\n")
    expect reply == queued_reply("maria")

    goodbye = write_bytes("desk", "QUIT\r\n", 1s)
    expect goodbye.bytes() == "221 OK, goodbye\r\n"
    expect goodbye.is_closed()

    power_loss()
    start([])
    expect outbox("maria") == ["101 Room 12"]
    expect queued_count() == 0
  })
}

test "the server doesn't start on a bad roster" {
  scenarios.run(main, autostart: false, files: [("roster.txt", "101 maria\n101 jo\n")], () => {
    outcome = run_command(arguments)
    expect outcome.exit_code == 2
    expect outcome.stderr.contains("line 2: this pager is already listed")
  })
}

test "the server doesn't start without its roster" {
  scenarios.run(main, autostart: false, () => { expect run_command(arguments).exit_code == 2 })
}

test "a shutdown answers a send that has begun, and says goodbye to an idle client" {
  with_server(() => {
    expect codes("idle", ["RESE"]) == "250"
    expect codes("desk", ["PAGE 101", "MESS Room 12"]) == "250 250"
    since = checkpoint()
    set_disk_fault(:slow(300ms))
    (reply, _) = tasks.all(
      () => exchange("desk", "SEND\r\n"),
      () => {
        wait(100ms)
        send_sigterm()
      },
    )
    expect codes("idle", []) == "421"
    expect since.exit_codes() == [0]

    set_disk_fault(:ok)
    start([])
    wait(15s)
    expect outbox("maria") == ["101 Room 12"]
    expect reply.starts_with(queued_reply("maria"))
  })
}
