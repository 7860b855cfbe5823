fn in_new_york(argument: [u8]) -> Text {
  local = zone.parse_posix("EST5EDT,M3.2.0,M11.1.0") else panic("the rule is valid")
  time.format(parse(argument, local) else return "invalid")
}

test "a time is local unless it has an offset" {
  expect in_new_york("270106143005") == "2027-01-06T19:30:05.000Z"
  expect in_new_york("270706143005") == "2027-07-06T18:30:05.000Z"
  expect in_new_york("270106143005 {each("+0000", "-0000")}") == "2027-01-06T14:30:05.000Z"
  expect in_new_york("271231230000 -0600") == "2028-01-01T05:00:00.000Z"
  expect in_new_york("270106143005  +0545") == "2027-01-06T08:45:05.000Z"
  expect in_new_york("270106143005 -0330") == "2027-01-06T18:00:05.000Z"
}

test "the seconds may be left out, and the years are 2000 to 2099" {
  expect in_new_york("9401152300 -0600") == "2094-01-16T05:00:00.000Z"
  expect in_new_york("000229000000 +0000") == "2000-02-29T00:00:00.000Z"
  expect in_new_york("991231235959 -2359") == "2100-01-01T23:58:59.000Z"
}

test "a local time that the clocks repeat or skip has its later meaning" {
  expect in_new_york("271107013000") == "2027-11-07T06:30:00.000Z"
  expect in_new_york("270314023000") == "2027-03-14T07:30:00.000Z"
}

test "a time that doesn't exist or has the wrong form is invalid" {
  impossible = [
    "270229120000", "271301120000", "270100120000", "270106240000", "270106126000", "270106120060",
  ]
  misshapen = ["", "soon", "27010612000", "20270106120000", "27010612+000", "270106120000+0100"]
  for stamp in impossible { expect in_new_york(stamp) == "invalid" }
  for stamp in misshapen { expect in_new_york(stamp) == "invalid" }
  for offset in ["0100", "00100", "+1", "+2400", "+0160", "+-100", "+01:00", "+0100 x"] {
    expect in_new_york("270106120000 {offset}") == "invalid"
  }
}

type Second = Int where 946_771_200 <= it <= 4_102_358_399  // from 2000-01-02 to 2099-12-30
type OffsetMinutes = Int where -1_439 <= it <= 1_439

test "any moment is read back from how a clock anywhere shows it" (
  second: Second,
  ahead: OffsetMinutes,
) {
  moment = Moment.from_seconds(second)
  shown = zone.Offset { seconds: ahead * 60, name: "" }.format("%y%m%d%H%M%S %z", moment)
  expect in_new_york(shown) == time.format(moment)
}
