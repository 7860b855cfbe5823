import ./roster

test "a send can have 1,000 recipients, and naming one again doesn't count" {
  pagers = roster.parse(List.filled_by(1_001, i => "{i} maria").join("\n"))
  var draft = Draft()
  for i in 0..1_000 { draft.add_pager(pagers, "{i}") }
  draft.add_pager(pagers, "7")
  expect draft.add_pager(pagers, "1000") fails :too_many_pagers
  expect draft.pagers.size == 1_000
}

fn draft_for_maria_and_jo() -> Draft {
  morning = roster.parse("101 maria\n102 jo")
  var draft = Draft()
  draft.add_pager(morning, "101")
  draft.add_pager(morning, "102")
  draft.set_message("Room 12")
  draft
}

test "an order has the attendants who carry its pagers when it's taken" {
  var draft = draft_for_maria_and_jo()
  order = draft.take_order(roster.parse("102 maria\n101 li"))
  expect order.recipients.map(it => "{it.pager} {it.attendant}") == ["101 li", "102 maria"]
}

test "a send is refused and forgotten if any of its pagers has left the roster" {
  var draft = draft_for_maria_and_jo()
  expect draft.take_order(roster.parse(each("101 maria", "102 jo", ""))) fails :pager_left
  expect draft == Draft()
}
