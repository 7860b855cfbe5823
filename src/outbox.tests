import system { FakeDisk }

with Fs, Disk, FileInfo, FileControl = FakeDisk.new()

test "an outbox line is one JSON object, with held_until only if there was a hold" {
  sent_at = Moment.from_seconds(1_799_226_000)
  page = Page { attendant: "maria", message: "Room\r12", sent_at, hold_until: none, turn: "a1" }
  fields = `"send":"a1","pager":"101","message":"Room\r12","sent_at":"2027-01-06T09:00:00.000Z"`
  expect outbox_line(("a1", "101"), page) == "\{{fields}}\n"

  held = Page { ..page, hold_until: sent_at + 2h, turn: "b2" }
  expect outbox_line(("a1", "101"), held)
    == "\{{fields},\"held_until\":\"2027-01-06T11:00:00.000Z\"}\n"
}

fn after_appending(to: Str) -> Text {
  io.save("outbox", to)
  append_once("outbox", "page 2\n")
  io.read_text("outbox")
}

test "a line is added once, whatever an earlier try left of it" {
  earlier = each("", "page 1\n", "\n", "a longer line that ends in page 2\n")
  remnant = each("", "p", "page 2", "page 2\n", "\0\0\0", "\0\0\0e 2\n", "pa\0\0\0\0\0")
  expect after_appending("{earlier}{remnant}") == "{earlier}page 2\n"
}

test "an unfinished line that someone else wrote is kept" {
  note = each("note", "page 1", "a longer line that ends in page")
  expect after_appending(note) == "{note}\npage 2\n"
}

test "a line is on disk once a try succeeds, even if a bad disk failed the one before" {
  append_once("outbox", "page 1\n")

  // The sync fails, and so does the cut that would take back its bytes, which still read back.
  Disk.failing_syncs = 1
  Disk.truncate_and_reopen.answer_next(:failed(:other))
  expect append_once("outbox", "page 2\n") fails _
  expect io.read_text("outbox") == "page 1\npage 2\n"
  Disk.lose_added_bytes()

  append_once("outbox", "page 2\n")
  Disk.restart(0)
  expect io.read_text("outbox") == "page 1\npage 2\n"
}

// Each of `failing_changes` lets that many writes, cuts and syncs through, and fails the next.
type FewChanges = Int where 0 <= it <= 3
data Trouble { failing_changes: [FewChanges; 2], power_cut_seed: u8? }
type Troubles = List<Trouble> where it.size <= 5

test "an outbox ends up with each line once, after any run of failures and power cuts" (
  troubles: Troubles,
  is_long: Bool,
) {
  padding = "x".repeat(if is_long { 3_000 } else { 0 })  // so that a line spans the disk's blocks
  lines = List.filled_by(3, i => "page {i}{padding}\n")
  append_once("outbox", lines[0])

  // A try that succeeds is repeated too, as it is when the server dies before it saves the receipt.
  for trouble in troubles {
    Disk.failing_changes = trouble.failing_changes.map(count => Int(count))
    append_once("outbox", lines[1]) catch _ {}
    Disk.failing_changes = []
    Disk.lose_added_bytes()
    if trouble.power_cut_seed is some(seed) { Disk.restart(seed) }
  }

  append_once("outbox", lines[1])
  append_once("outbox", lines[2])
  Disk.restart(0)
  expect io.read_text("outbox") == lines.join("")
}
