// Adds a line to an outbox file once, however many tries that takes.
import io

// What a try has to do, given how the file ends.
type Step =
  | keep                      // An earlier try wrote the whole line.
  | replace_last(size: Size)  // An earlier try left this many bytes of it.
  | append
  | append_on_new_line  // Someone else left a line unfinished, which isn't ours to remove.

// Returns once `line` is the file's last line, and is on disk. It ends with its only newline, and
// differs from the file's other lines. Only the last one is looked at, so after a failure, try the
// same line again before any other.
pub fn append_once(file: Path, line: [u8]) {
  var outbox = io.open_appender(file)

  // The extra byte shows whether the last line is longer than ours.
  tail_size = min(outbox.size, line.size + 1)
  tail =
    outbox.file.read_exact(outbox.size - tail_size, tail_size) else fail io.error(file, :changed)

  match next_step(tail, line) {
    :keep => {}
    :replace_last(size) => {
      outbox.cut_to(outbox.size - size)
      outbox.add(line)
    }
    :append => outbox.add(line)
    :append_on_new_line => outbox.add(concat(["\n", line]))
  }

  outbox.sync()
}

fn next_step(tail: [u8], line: [u8]) -> Step {
  if tail.is_empty() { return :append }
  (before, after) = tail[..tail.size - 1].cut_last('\n')
  last_line = if after is none { tail } else { tail[before.size + 1..] }

  if last_line == line { return :keep }
  if is_remnant(last_line, line) { return :replace_last(last_line.size) }
  if tail.ends_with("\n") { :append } else { :append_on_new_line }
}

// A crash can cut a write short, and a power failure can leave zeros in it.
fn is_remnant(found: [u8], line: [u8]) -> Bool {
  found.size <= line.size and every i in 0..found.size { found[i] == line[i] or found[i] == 0 }
}
