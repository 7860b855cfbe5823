test "only the first four letters of a command count, in either case" {
  expect parse("{each("PAGE", "page", "PAGEr", " Pager\t")} 101 ") == :pager("101")
  expect parse("{each("MESS", "message")} Room 4,  café") == :message("Room 4,  café")
  expect parse(each("SEND", "send ")) == :send
  expect parse(each("RESE", "reset")) == :reset
  expect parse("quit") == :quit
}

test "the extensions that are left out aren't implemented" {
  line = each("", "PAG 101", "DATA", "LOGI a b", "LEVE 1", "ALER 1", "COVE 2", "SUBJ x", "2WAY")
  expect parse(line) fails :unknown_command
}

test "a line of prose isn't a command" {
  expect parse(each("Send towels up", "Reset the minibar", "Quite a mess")) fails :unwanted_argument
}

test "a pager ID is one word, with no PIN" {
  expect parse(each("PAGE", "PAGE 101 1234", "PAGE {"1".repeat(65)}")) fails :invalid_pager
}

test "a message is 1 to 1,024 bytes of UTF-8" {
  expect parse("MESS {"x".repeat(1_024)}") is :message(_)
  expect parse(each("MESS", "MESS  ", "MESS {"x".repeat(1_025)}")) fails :invalid_message
  expect parse(concat(["MESS caf", [0xe9]])) fails :invalid_message
}
