fn read_line(line: [u8]) -> Command { parse(line, Zone.new_utc()) }

test "only the first four letters of a command count, in either case" {
  expect read_line("{each("PAGE", "page", "PAGEr", " Pager\t")} 101 ") == :pager("101")
  expect read_line("{each("MESS", "message")} Room 4,  café") == :message("Room 4,  café")
  expect read_line(each("SEND", "send ")) == :send
  expect read_line(each("RESE", "reset")) == :reset
  expect read_line("{each("HOLD", "HOLDuntil")} 000101000000")
    == :hold(Moment.from_seconds(946_684_800))
  expect read_line("quit") == :quit
}

test "the extensions that are left out aren't implemented" {
  line = each("", "PAG 101", "DATA", "LOGI a b", "LEVE 1", "ALER 1", "COVE 2", "SUBJ x", "2WAY")
  expect read_line(line) fails :unknown_command
}

test "a line of prose isn't a command" {
  expect read_line(
    each("Send towels up", "Reset the minibar", "Quite a mess")
  ) fails :unwanted_argument
}

test "a line that starts as a hold is one, however badly its time is written" (rest: List<u8>) {
  expect read_line(concat([each("HOLD", " hold", "HOLD "), rest])) is :hold(_)
}

test "a pager ID is one word, with no PIN" {
  expect read_line(each("PAGE", "PAGE 101 1234", "PAGE {"1".repeat(65)}")) fails :invalid_pager
}

test "white space of any kind around a message is dropped, and isn't a message by itself" {
  space = each(" ", "\t", "\u{b}", "\u{a0}", "\u{2003}", "\u{3000}")
  expect read_line("MESS {space}Room{space}12{space}") == :message("Room{space}12")
  expect read_line("MESS {space}") fails :invalid_message
}

test "a message is 1 to 1,024 bytes of UTF-8" {
  expect read_line("MESS {"x".repeat(1_024)}") is :message(_)
  expect read_line(each("MESS", "MESS  ", "MESS {"x".repeat(1_025)}")) fails :invalid_message
  expect read_line(concat(["MESS caf", [0xe9]])) fails :invalid_message
}

test "CANC takes just one id, and keeps its case" {
  expect read_line("{each("CANC", "cancel")} \t0aB ") == :amend("0aB", :cancel)
  expect read_line(each("CANC", "CANC 0a now", "Cancel room 416")) fails :invalid_send_id
  expect read_line(concat(["CANC 0a", [0xe9]])) fails :invalid_send_id
}

test "MOVE takes an id, and then just a time that HOLD would take" {
  expect read_line("{each("MOVE", "moved")} 0aB\t{each("000101000000", "0001010100  +0100")}")
    == :amend("0aB", :move(Moment.from_seconds(946_684_800)))
  expect read_line("MOVE") fails :invalid_send_id
  expect read_line(
    "MOVE 0a {each("", "soon", "000132000000", "000101000000 +0000 x")}"
  ) fails :invalid_time
}

test "LIST's text may be blank or longer than any message, but has to be UTF-8" {
  space = each(" ", "\t", "\u{a0}", "\u{3000}")
  expect read_line("{each("LIST", "listing")} {space}Room{space}12{space}")
    == :list("Room{space}12")
  expect read_line(each("LIST", "LIST {space}")) == :list("")
  expect read_line("LIST {"x".repeat(1_025)}") is :list(_)
  expect read_line(concat(["LIST caf", [0xe9]])) fails :invalid_text
}
