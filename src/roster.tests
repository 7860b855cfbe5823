test "a roster may have comments, blank lines, and two pagers for one attendant" {
  roster = parse("\u{feff}# Floor 1\r\n101 maria\r\n\r\n  102\tjo_2 \n103 maria")
  expect roster.attendants.size == 3
  expect roster.find("102") == Recipient { pager: "102", attendant: "jo_2" }
  expect roster.find("103") == Recipient { pager: "103", attendant: "maria" }
  expect roster.find(each("10", "1011", "0101", "maria", "#")) is none
}

test "a bad line is refused by its number" {
  expect parse("\n{each("101", "101 maria lopez")}") fails BadLine {
    number: 2,
    problem: :wrong_shape,
  }

  expect parse("１０１ maria") fails BadLine { number: 1, problem: :bad_pager }
  expect parse("101 maria\n101 jo") fails BadLine { number: 2, problem: :repeated_pager }
}

test "an attendant's name can't lead out of a folder, or differ from another only in case" {
  expect parse("101 {each("..", "a/b", "Maria")}") fails BadLine { problem: :bad_attendant, .. }
}
