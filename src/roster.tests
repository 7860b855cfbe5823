import system { FakeDisk }
import ./shift

with Fs, Disk, FileInfo, FileControl = FakeDisk.new()

test "a roster may have comments, blank lines, and two pagers for one attendant" {
  roster = parse("\u{feff}# Floor 1\r\n101 maria\r\n\r\n  102\tjo_2 \n103 maria")
  expect roster.attendants.size == 3
  expect roster.find("102") == Recipient { pager: "102", attendant: "jo_2" }
  expect roster.find("103") == Recipient { pager: "103", attendant: "maria" }
  expect roster.find(each("10", "1011", "0101", "maria", "#")) is none
}

test "a line of white space of any kind is blank" {
  expect parse("{each("\u{a0}", "\u{b}", " \u{3000}")}\n101 maria").attendants.size == 1
}

test "a byte order mark may be doubled" {
  expect parse("\u{feff}\u{feff}101 maria").attendants.size == 1
}

test "a bad line is refused by its number" {
  expect parse("\n{each("101", "101 maria lopez")}") fails BadLine {
    number: 2,
    problem: :wrong_shape,
  }

  expect parse("１０１ maria") fails BadLine { number: 1, problem: :bad_pager }
  expect parse("101 maria\n101 jo") fails BadLine { number: 2, problem: :repeated_pager }
}

test "an attendant's name can't lead out of a folder, or differ from another only in case" {
  expect parse("101 {each("..", "a/b", "Maria")}") fails BadLine { problem: :bad_attendant, .. }
}

// ## Rosters that are put together from pieces

// A ~ stands for é as Windows-1252 has it, which isn't UTF-8.
table Piece       | text: Str   | pager: Str | is_bad: Bool {
  maria           | "101 maria" | "101"      | false
  jo              | " 102\tjo " | "102"      | false
  sam             | "103 sam"   | "103"      | false
  comment         | " # Soirée" | ""         | false
  windows_comment | "# Soir~e"  | ""         | false
  blank           | " "         | ""         | false
  half            | "104"       | ""         | true
  windows_name    | "105 jos~"  | ""         | true
  windows_pager   | "~106 li"   | ""         | true
}

table Ending | text: Str {
  lf         | "\n"
  cr_lf      | "\r\n"
  lf_cr      | "\n\r"
  cr         | "\r"
}

// This goes by what was written, and never looks at the file's bytes. A line is at fault if it has
// a bad piece or a repeated pager, or if CR alone has joined two pieces that aren't blank.
fn first_fault(pieces: [(Piece, Ending)]) -> Int? {
  var number = 1, is_line_taken = false, listed = Set<Piece>()
  for (piece, ending) in pieces {
    if piece is not :blank {
      if piece.is_bad or is_line_taken { return number }
      if piece.pager != "" and not listed.add(piece) { return number }
      is_line_taken = true
    }

    if ending is not :cr {
      number += 1
      is_line_taken = false
    }
  }

  none
}

fn expect_whole_or_refused(pieces: [(Piece, Ending)]) {
  text = each("", "\u{feff}") + pieces.map(((piece, ending)) => piece.text + ending.text).join("")
  Fs.files["roster.txt"] = text.bytes.replace("~", [0xe9])
  if first_fault(pieces) is some(number) {
    _ = shift.read_roster("roster.txt") catch BadLine(bad) {
      expect bad.number == number
      return
    }

    panic("a roster with a bad line was accepted")
  }

  pagers = pieces.map(((piece, _)) => Text(piece.pager)).filter(pager => pager != "")
  expect shift.read_roster("roster.txt").attendants.map((pager, _) => Text(pager)) == pagers
}

test "a roster is used with every pager that it lists, or refused by its first bad line" (
  pieces: List<(Piece, Ending)>,
) {
  expect_whole_or_refused(pieces)
}

test "every roster of two pieces is used whole, or refused by its first bad line" {
  expect_whole_or_refused(List.filled_by(2, _ => (each(Piece.all), each(Ending.all))))
}
