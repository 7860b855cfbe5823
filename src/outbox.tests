import system { FakeDisk }

with Fs, Disk, FileInfo, FileControl = FakeDisk.new()

fn after_appending(to: Str) -> Text {
  io.save("outbox", to)
  append_once("outbox", "page 2\n")
  io.read_text("outbox")
}

test "a line is added once, whatever an earlier try left of it" {
  earlier = each("", "page 1\n", "\n", "a longer line that ends in page 2\n")
  remnant = each("", "p", "page 2", "page 2\n", "\0\0\0", "\0\0\0e 2\n", "pa\0\0\0\0\0")
  expect after_appending("{earlier}{remnant}") == "{earlier}page 2\n"
}

test "an unfinished line that someone else wrote is kept" {
  note = each("note", "page 1", "a longer line that ends in page")
  expect after_appending(note) == "{note}\npage 2\n"
}
