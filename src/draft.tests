import ./roster

test "a send can have 1,000 recipients, and naming one again doesn't count" {
  pagers = roster.parse(List.filled_by(1_001, i => "{i} maria").join("\n"))
  var draft = Draft()
  for i in 0..1_000 { draft.add_pager(pagers, "{i}") }
  draft.add_pager(pagers, "7")
  expect draft.add_pager(pagers, "1000") fails :too_many_pagers
  expect draft.recipients.size == 1_000
}
