// Reads the time that HOLD is given, which is YYMMDDHHMMSS and then perhaps an offset from GMT.
import time
import zone { LocalTime, Zone }

// A time without an offset is in `local`.
pub fn parse(argument: [u8], local: Zone) -> Moment? {
  match argument.words().list() {
    [stamp] => latest_moment(try parse_stamp(stamp), local)
    [stamp, offset] => {
      wall = try parse_stamp(stamp)
      wall.date.at(wall.time) - try parse_offset(offset)
    }
    else => none
  }
}

// When the clocks change, a local time can have two meanings. Only the later one can't be early.
fn latest_moment(wall: LocalTime, local: Zone) -> Moment {
  match local.to_moment(wall) {
    :unique(moment) => moment
    :ambiguous(_, later) | :skipped(_, later) => later
  }
}

// The seconds may be left out, as they are in the RFC's own example. Every year is 20YY, since
// taking 70 for 1970 would send that page at once.
fn parse_stamp(stamp: [u8]) -> LocalTime? {
  if stamp.size is not 10 | 12 { return none }
  second = if stamp.size == 12 { try two_digits(stamp, 10) } else { 0 }
  LocalTime {
    date: try time.Date.of(
      2000 + try two_digits(stamp, 0),
      try two_digits(stamp, 2),
      try two_digits(stamp, 4),
    ),
    time: try time.TimeOfDay.of(try two_digits(stamp, 6), try two_digits(stamp, 8), second),
  }
}

// Reads +HHMM or -HHMM, and returns how far that's ahead of GMT.
fn parse_offset(offset: [u8]) -> Duration? {
  if offset.size != 5 { return none }
  hours = try two_digits(offset, 1)
  minutes = try two_digits(offset, 3)
  if hours > 23 or minutes > 59 { return none }
  match offset[0] {
    '+' => 1m * (hours * 60 + minutes)
    '-' => -1m * (hours * 60 + minutes)
    else => none
  }
}

fn two_digits(text: [u8], at: Size) -> Int? {
  require at <= text.size - 2

  tens = try text[at].to_digit(10)
  ones = try text[at + 1].to_digit(10)
  Int(tens) * 10 + ones
}
