test "an outbox line is one JSON object, with held_until only if there was a hold" {
  sent_at = Moment.from_seconds(1_799_226_000)
  page = Page { attendant: "maria", message: "Room\r12", sent_at, hold_until: none, turn: "a1" }
  fields = `"send":"a1","pager":"101","message":"Room\r12","sent_at":"2027-01-06T09:00:00.000Z"`
  expect outbox_line(("a1", "101"), page) == "\{{fields}}\n"

  held = Page { ..page, hold_until: sent_at + 2h, turn: "b2" }
  expect outbox_line(("a1", "101"), held)
    == "\{{fields},\"held_until\":\"2027-01-06T11:00:00.000Z\"}\n"
}
