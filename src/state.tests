import ./draft { Draft }
import ./roster

const noon = Moment.from_seconds(1_800_014_400)

// Returns an order for this many of Maria's pagers, whose IDs count up from 0.
fn order_for(count: Size, hold_until: Moment?) -> Order {
  pagers = roster.parse(List.filled_by(count, i => "{i} maria").join("\n"))
  var draft = Draft()
  for i in 0..count { draft.add_pager(pagers, "{i}") }
  draft.set_message("Room 12")
  if hold_until is some(until) { draft.set_hold(until) }
  draft.take_order()
}

test "held pages can't fill the queue, and a send that doesn't fit queues nothing" {
  set_time_limit(120s)
  var state = State {}
  (held, due) = (order_for(1_000, noon + 1h), order_for(1_000, none))
  for i in 0..100 { state.queue(held, "held {i}", noon) }
  expect state.queue(order_for(1, noon + 1h), "one more", noon) fails :queue_full

  state.queue(order_for(1, noon), "due just now", noon)
  for i in 0..99 { state.queue(due, "due {i}", noon) }
  expect state.queue(due, "one too many", noon) fails :queue_full
  state.queue(order_for(999, none), "the last", noon)
  expect state.pages.size() == 200_000
}
