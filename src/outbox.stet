// Adds a page to an outbox file once, however many tries that takes.
import io
import json { Json }
import ./page { Page, PageKey }

// Says that a page is in its outbox, on disk. Only `add_page` makes one, and a page can't leave the
// queue without it.
pub type Receipt { pub readonly key: PageKey }

// After a failure, try the same page again before any other of that attendant's.
pub fn add_page(outboxes: Path, key: PageKey, page: Page) -> Receipt {
  claim if succeeds {
    result.key == key and any append_once(file, line) returned _ {
      file == outbox_file(outboxes, page.attendant) and line == outbox_line(key, page).bytes
    }
  }

  claim append_once.calls.size <= 1

  // The folder may have been moved away too. Even if it's there, its name may not be on disk yet.
  outbox = outbox_file(outboxes, page.attendant)
  if not io.exists(outbox) { io.make_folders(outboxes) }

  append_once(outbox, outbox_line(key, page))
  Receipt { key }
}

fn outbox_file(outboxes: Path, attendant: Str) -> Path { "{outboxes}/{attendant}.jsonl" }

data OutboxEntry is Json {
  send: Text,
  pager: Text,
  message: Text,
  sent_at: Moment,
  held_until: Moment?,
}

fn outbox_line(key: PageKey, page: Page) -> Text {
  (send, pager) = key
  entry = OutboxEntry {
    send,
    pager,
    message: page.message,
    sent_at: page.sent_at,
    held_until: page.hold_until,
  }

  "{json.encode(entry)}\n"
}

// What a try has to do, given how the file ends.
type Step =
  | replace_last(size: Size)  // An earlier try left this many bytes of the line.
  | append
  | append_on_new_line  // Someone else left a line unfinished, which isn't ours to remove.

// Returns once `line` is the file's last line, and is on disk. It ends with its only newline, and
// differs from the file's other lines. Only the last one is looked at, so after a failure, try the
// same line again before any other.
fn append_once(file: Path, line: [u8]) {
  // It only returns after adding the line to this file and syncing it.
  claim if succeeds { io.Appender.sync returned _ }
  claim before io.open_appender(opened, _, _, _) { opened == file }
  claim before io.Appender.sync(turn) { turn.added == line or turn.added == ['\n'] + line }
  claim before io.Appender.add(_, _) { io.Appender.sync never called }

  // It cuts off just what `next_step` found of an earlier try, before it adds the line.
  claim before next_step(_, wanted) { wanted == line }
  claim before io.Appender.cut_to(turn, size) {
    io.Appender.add never called
      and last next_step returned :replace_last(found)
      and size == turn.size - found
  }

  claim before io.Appender.add(_, _) {
    last next_step returned step and (step is not :replace_last(_) or io.Appender.cut_to returned _)
  }

  // Only so many tries run at once, so one that waited long for a reader's lock would hold up
  // others.
  var outbox = io.open_appender(file, wait: 1s)

  // The extra byte shows whether the last line is longer than ours.
  tail_size = min(outbox.size, line.size + 1)
  tail =
    outbox.file.read_exact(outbox.size - tail_size, tail_size) else fail io.error(file, :changed)

  match next_step(tail, line) {
    :replace_last(size) => {
      outbox.cut_to(outbox.size - size)
      outbox.add(line)
    }
    :append => outbox.add(line)
    :append_on_new_line => outbox.add(concat(["\n", line]))
  }

  outbox.sync()
}

fn next_step(tail: [u8], line: [u8]) -> Step {
  // What's cut off is this line's bytes or zeros, so another page's line never is.
  claim if result is :replace_last(size) {
    size <= min(tail.size, line.size) and every i in 0..size {
      byte = tail[tail.size - size + i]
      byte == line[i] or byte == 0
    }
  }

  // If the last line is already this one, it isn't added a second time.
  spec is_one_line = line.size > 0 and not line[..line.size - 1].has('\n')
  claim if is_one_line and (tail == line or tail == ['\n'] + line) {
    result == :replace_last(line.size)
  }

  // It isn't joined to the end of another line.
  claim if result is :append { tail.is_empty() or tail.last() == some('\n') }

  if tail.is_empty() { return :append }
  (before, after) = tail[..tail.size - 1].cut_last('\n')
  last_line = if after is none { tail } else { tail[before.size + 1..] }

  // Even a whole line is written again. If its sync failed it may read back and yet not be on disk,
  // and no later sync would save it.
  if is_remnant(last_line, line) { return :replace_last(last_line.size) }
  if tail.ends_with("\n") { :append } else { :append_on_new_line }
}

// A crash can cut a write short, and a power failure can leave zeros in it.
fn is_remnant(found: [u8], line: [u8]) -> Bool {
  found.size <= line.size and every i in 0..found.size { found[i] == line[i] or found[i] == 0 }
}
