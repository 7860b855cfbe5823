// What the scenes share. A scene runs the real main on a simulated network, disk and clock.
import io
import json
import zone
import server/scenarios { close, main_host, read_file, stored_rows, write_bytes }
import /src/main

// ## The server

pub const arguments = "--listen 127.0.0.1:8090 --roster roster.txt --data data --outbox outbox"

pub fn with_server(roster: Str = "101 maria\n102 jo\n103 sam\n104 maria\n", scene: fn()) {
  files = [("roster.txt", roster.bytes)]
  scenarios.run(main.main, settings: arguments.words().list(), files: files, scene)
}

pub fn queued_count() -> Int { stored_rows("pages").size }

// ## Desks

// Sends text on the named connection, which stays open, and returns what arrives within a second.
pub fn exchange(connection: Str, text: Str) -> Text {
  write_bytes(connection, text, 1s).bytes().utf8_lossy()
}

// Sends the commands together, and returns the codes of their replies, without any greeting.
pub fn codes(connection: Str, commands: [Str]) -> Text {
  replies = exchange(connection, commands.map(command => "{command}\r\n").join("")).lines()
  replies.map(reply => "{reply.first_bytes(3)}").filter(code => code != "220").join(" ")
}

// Returns the reply that the SEND of this attendant's latest page should have had.
pub fn queued_reply(attendant: Str) -> Text {
  "250 Message queued {last_field(attendant, "send")}\r\n"
}

// ## Holds

pub const far_future = "990101120000 +0000"

// Returns the time that's this far ahead, less any fraction of a second.
pub fn time_in(delay: Duration) -> Text {
  "{zone.format("%y%m%d%H%M%S", Clock.now() + delay)} +0000"
}

pub fn hold_for(delay: Duration) -> Text { "HOLD {time_in(delay)}" }

// Makes a held send, and returns its id.
pub fn send_held(pagers: [Str], message: Str, until: Str) -> Text {
  entries = pagers.map(pager => "PAGE {pager}\r\n").join("")
  replies = exchange("desk", "{entries}MESS {message}\r\nHOLD {until}\r\nSEND\r\n")
  replies.lines().last()?.strip_prefix("250 Message queued ") else panic("the send was refused")
}

// Returns the id from each line of a list, and then its last line.
pub fn listed(text: Str = "") -> List<Text> {
  replies =
    exchange("lister", "LIST {text}\r\n").lines().filter(line => not line.starts_with("220"))
  close("lister")
  replies.map(line => json.parse(line.strip_prefix("214 ") else return "{line}").at("send").text())
}

// ## Outboxes

fn outbox_file(attendant: Str) -> Text { "outbox/{attendant}.jsonl" }

pub fn outbox_lines(attendant: Str) -> List<Text> {
  (read_file(outbox_file(attendant)) else "").lines().map(line => "{line}")
}

data Delivered is json.Json { pager: Text, message: Text }

// Returns the pager and the message of each line in an attendant's outbox.
pub fn outbox(attendant: Str) -> List<Text> {
  outbox_lines(attendant).map(line => {
    entry = json.try_decode<Delivered>(line) else return "damaged: {line}"
    "{entry.pager} {entry.message}"
  })
}

// Returns a field of the last line in an attendant's outbox.
pub fn last_field(attendant: Str, name: Str) -> Text {
  json.parse(outbox_lines(attendant).last() else panic("no page has arrived")).at(name).text()
}

pub fn move_outbox(attendant: Str, new_name: Str) {
  main_host().run_function(() => io.rename("outbox/{attendant}.jsonl", "outbox/{new_name}.jsonl"))
}

pub table Blockage | reason: Str {
  folder           | "it's a folder"
  denied           | "access is denied"
  no_outboxes      | "isn't a folder"
  too_large        | "too large"
}

pub fn block_outbox(attendant: Str, blockage: Blockage) {
  file = outbox_file(attendant)
  main_host().edit_disk(disk => match blockage {
    :folder => disk.folders[file] = true
    :denied => disk.denied.push(file)
    :no_outboxes => {
      _ = disk.folders.swap_remove("outbox")
      disk.files["outbox"] = []
    }
    :too_large => {
      disk.max_file_size = 1 << 20
      disk.files[file] = List.filled(1 << 20, u8('\n'))
    }
  })
}

// Undoes a `:folder` or a `:denied`. The other blockages destroy what was there.
pub fn mend_outbox(attendant: Str) {
  file = outbox_file(attendant)
  main_host().edit_disk(disk => {
    _ = disk.folders.swap_remove(file)
    disk.denied.retain(denied => denied != file)
  })
}
