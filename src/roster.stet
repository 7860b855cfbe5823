// The pagers that may be paged, and the attendant who carries each.
import ./page { Attendant, PagerId }

pub type Roster { pub readonly attendants: Map<PagerId, Attendant> }

// Only `Roster.find` makes one, so a pager that isn't on the roster can't get as far as the queue.
pub type Recipient { pub readonly pager: PagerId, pub readonly attendant: Attendant }

pub Recipient is Equal

pub fn Roster.find(self, pager: PagerId) -> Recipient? {
  claim (result is not none) == @attendants.has(pager)
  claim if result is some(found) {
    found.pager == pager and @attendants.get(pager) == found.attendant
  }

  Recipient { pager, attendant: try @attendants.get(pager) }
}

table Problem    | text: Literal {
  stray_cr       | "a line has to end in LF or CR LF, and have no CR inside it"
  not_utf8       | "this line isn't UTF-8"
  wrong_shape    | "expected a pager ID and then an attendant's name"
  bad_pager      | "a pager ID is up to 64 printable ASCII characters"
  bad_attendant  | "an attendant's name is up to 64 of a-z, 0-9, _ and -"
  repeated_pager | "this pager is already listed"
}

pub type BadLine { number: Int, problem: Problem }

pub BadLine is Shown {
  fn text(self) -> LogLine { "line {@number}: {@problem.text}" }
}

// Each line is a pager's ID and its attendant's name, or is blank, or is a comment that starts
// with #.
pub fn parse(contents: [u8]) -> Roster fails BadLine {
  var attendants = Map<PagerId, Attendant>()
  for index, line in without_byte_order_marks(contents).lines() {
    add_line(edit attendants, line.trim()) catch problem {
      fail BadLine { number: index + 1, problem }
    }
  }

  Roster { attendants }
}

// There can be several, since a tool that takes a file's mark for text adds its own when it saves.
// Any that was left would become part of the first line, and make it a bad one.
fn without_byte_order_marks(contents: [u8]) -> [u8] {
  var rest = contents
  while rest.strip_prefix("\u{feff}") is some(after) { rest = after }
  rest
}

// `line` has no white space around it.
fn add_line(edit attendants: Map<PagerId, Attendant>, line: [u8]) fails Problem {
  // If lines end in CR alone, a comment would hide all of those after it.
  if line.has('\r') { fail Problem.stray_cr }
  if line.starts_with("#") { return }
  text = line.utf8() else fail Problem.not_utf8
  if text.is_blank() { return }

  [id, name] = text.words().list() else fail Problem.wrong_shape
  pager = PagerId.of(id) else fail Problem.bad_pager
  if attendants.has(pager) { fail Problem.repeated_pager }
  attendants[pager] = Attendant.of(name) else fail Problem.bad_attendant
}
