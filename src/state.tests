import ./draft { Draft }
import ./roster

const noon = Moment.from_seconds(1_800_014_400)

// Returns an order for this many of Maria's pagers, whose IDs count up from 0.
fn order_for(count: Size, hold_until: Moment?) -> Order {
  pagers = roster.parse(List.filled_by(count, i => "{i} maria").join("\n"))
  var draft = Draft()
  for i in 0..count { draft.add_pager(pagers, "{i}") }
  draft.set_message("Room 12")
  if hold_until is some(until) { draft.set_hold(until) }
  draft.take_order()
}

test "held pages can't fill the queue, and a send that doesn't fit queues nothing" {
  set_time_limit(120s)
  var state = State {}
  (held, due) = (order_for(1_000, noon + 1h), order_for(1_000, none))
  for i in 0..100 { state.queue(held, "held {i}", noon) }
  expect state.queue(order_for(1, noon + 1h), "one more", noon) fails :queue_full

  state.queue(order_for(1, noon), "due just now", noon)
  for i in 0..99 { state.queue(due, "due {i}", noon) }
  expect state.queue(due, "one too many", noon) fails :queue_full
  state.queue(order_for(999, none), "the last", noon)
  expect state.pages.size() == 200_000
}

// Returns whether the rules allow this edit at noon, when ("held", "0") is held until one o'clock
// and Maria's line has ("due", "0") and then ("later", "0").
fn is_allowed<E>(make_edit: fn(edit State) fails E | Refusal | roster.BadLine) -> Bool {
  var before = State {}
  before.queue(order_for(1, noon + 1h), "held", noon)
  before.queue(order_for(1, none), "due", noon)
  before.queue(order_for(1, none), "later", noon)

  var after = copy before, tx = saved_state.fake_tx("", noon)
  make_edit(edit after)
  saved_state.run_rules(before, after, edit tx)
  tx.broken_rule is none
}

test "the rules refuse a page that joins a line early" {
  expect is_allowed(state => state.queue(order_for(1, noon), "new", noon))
  expect not is_allowed(state => state.queue(order_for(1, noon + 1ms), "new", noon + 1ms))
  expect not is_allowed(state => state.release(("held", "0"), "turn", noon + 1h))
}

test "the rules refuse to lose a held page, or to alter any" {
  expect is_allowed(state => state.pages.remove(("due", "0")))
  expect not is_allowed(state => state.pages.remove(("held", "0")))
  expect not is_allowed(state => {
    _ = state.pages.update(("held", "0"), page => { page.hold_until = noon })
  })

  expect not is_allowed(state => {
    _ = state.pages.update(("due", "0"), page => { page.turn = "sooner" })
  })
}

test "the rules refuse to remove a page that isn't first in line" {
  expect not is_allowed(state => state.pages.remove(("later", "0")))
  expect not is_allowed(state => {
    state.pages.remove(("due", "0"))
    state.pages.remove(("later", "0"))
  })
}
