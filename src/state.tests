import ./capacity { max_pages }
import ./draft { Draft }
import ./roster

pub const noon = Moment.from_seconds(1_800_014_400)

// Returns an order for this many of Maria's pagers, whose IDs count up from 0.
fn order_for(count: Size, hold_until: Moment?) -> Order {
  pagers = roster.parse(List.filled_by(count, i => "{i} maria").join("\n"))
  var draft = Draft()
  for i in 0..count { draft.add_pager(pagers, "{i}") }
  draft.set_message("Room 12")
  if hold_until is some(until) { draft.set_hold(until) }
  draft.take_order(pagers)
}

// Returns a queue in which this many sends to Maria are held until noon, with ids from "000" up.
pub fn held_until_noon(count: Size) -> State {
  var state = State {}
  for i in 0..count {
    state.queue(order_for(1, noon), i.zero_pad(3), noon - 1h, max_pages)
  }

  state
}

test "held pages can't fill the queue, and a send that doesn't fit queues nothing" {
  set_time_limit(120s)
  var state = State {}
  (held, due) = (order_for(1_000, noon + 1h), order_for(1_000, none))
  for i in 0..100 { state.queue(held, "held {i}", noon, max_pages) }
  expect state.queue(order_for(1, noon + 1h), "one more", noon, max_pages) fails :queue_full

  state.queue(order_for(1, noon), "due just now", noon, max_pages)
  for i in 0..99 { state.queue(due, "due {i}", noon, max_pages) }
  expect state.queue(due, "one too many", noon, max_pages) fails :queue_full
  state.queue(order_for(999, none), "the last", noon, max_pages)
  expect state.pages.size() == 200_000
}

test "in less memory the queue is smaller, and holds still take only half of it" {
  var state = State {}
  state.queue(order_for(200, noon + 1h), "held", noon, 400)
  expect state.queue(order_for(1, noon + 1h), "one more", noon, 400) fails :queue_full
  expect state.queue(order_for(201, none), "one too many", noon, 400) fails :queue_full
  state.queue(order_for(200, none), "the last", noon, 400)
  expect state.pages.size() == 400
}

test "a send waits until the moment that its time comes, or until a page of it is released" {
  var state = State {}
  state.queue(order_for(3, noon), "a", noon - 1h, max_pages)
  expect state.is_waiting("a", noon - 1ms) and not state.is_waiting("a", noon)
  expect not state.is_waiting(each("", "A", "aa"), noon - 1ms)

  state.release(("a", each("0", "1", "2")), "turn", noon)
  expect state.cancel("a", noon - 1h) fails :not_waiting
  expect state.pages.size() == 3
}

// Returns the name of the first rule that this edit breaks at noon, if it leaves Maria that many
// jobs. Before it, ("held", "0") and ("held", "1") are held until one o'clock, and her line has
// ("due", "0") and then the other sends in `behind`.
fn broken_rule<E>(
  behind: [Text] = ["later"],
  job_count: Size = 1,
  make_edit: fn(edit State) fails E | Refusal | roster.BadLine,
) -> Text {
  var before = State {}
  before.queue(order_for(2, noon + 1h), "held", noon, max_pages)
  before.queue(order_for(1, none), "due", noon, max_pages)
  for send_id in behind { before.queue(order_for(1, none), send_id, noon, max_pages) }

  var after = copy before, tx = saved_state.fake_tx("", noon)
  make_edit(edit after)
  for _ in 0..job_count { Deliveries {}.add(edit tx, "maria", "maria") }
  saved_state.run_rules(before, after, edit tx)
  "{tx.broken_rule?.text() else "none"}"
}

test "the rules refuse a page that joins a line early" {
  rule = "a held page doesn't join a line early"
  expect broken_rule(state => state.queue(order_for(1, noon), "new", noon, max_pages)) == "none"
  expect broken_rule(state => state.queue(order_for(1, noon + 1ms), "new", noon + 1ms, max_pages))
    == rule
  expect broken_rule(state => state.release(("held", "0"), "turn", noon + 1h)) == rule
}

test "the rules refuse to lose a part of a held send, or to alter any page" {
  rule = "a page only changes as its hold moves or ends, and a held one only leaves with its send"
  expect broken_rule(state => state.cancel("held", noon)) == "none"
  expect broken_rule(state => state.pages.remove(("due", "0"))) == "none"
  expect broken_rule(state => state.pages.remove(("held", "0"))) == rule
  expect broken_rule(state => {
    _ = state.pages.update(("held", "0"), page => { page.message = "Room 14" })
  }) == rule

  expect broken_rule(state => {
    _ = state.pages.update(("held", "0"), page => {
      page = Page { ..page, hold_until: none, turn: "turn" }
    })
  }) == rule

  expect broken_rule(state => {
    _ = state.pages.update(("due", "0"), page => { page.hold_until = noon })
  }) == rule

  expect broken_rule(state => {
    _ = state.pages.update(("due", "0"), page => { page.turn = "sooner" })
  }) == rule
}

test "the rules refuse to move a part of a send" {
  expect broken_rule(state => state.move("held", noon + each(-1h, 1h, 2h), noon)) == "none"
  expect broken_rule(state => {
    _ = state.pages.update(("held", each("0", "1")), page => { page.hold_until = noon })
  }) == "a hold only moves for the whole of a send"
}

test "the rules refuse to remove a page that isn't first in line" {
  rule = "a page only leaves from the front of its line"
  expect broken_rule(state => state.pages.remove(("later", "0"))) == rule
  expect broken_rule(job_count: 0, state => {
    state.pages.remove(("due", "0"))
    state.pages.remove(("later", "0"))
  }) == rule
}

test "the rules refuse a page that joins ahead of another" {
  expect broken_rule(state => state.queue(order_for(2, none), "new", noon, max_pages)) == "none"
  expect broken_rule(
    state => state.queue(order_for(1, none), each("ahead", "in between"), noon, max_pages)
  ) == "a page joins its line at the back"
}

test "the rules refuse to release a hold ahead of one that ends sooner, or was sent sooner" {
  var before = State {}
  for (send_id, until) in [("c", noon - 1m), ("a", noon), ("b", noon)] {
    before.queue(order_for(1, until), send_id, noon - 1h, max_pages)
  }

  released = each("c", "ca", "cab", "a", "b", "cb", "ab")
  var after = copy before, tx = saved_state.fake_tx("", noon)
  for send_id in released.chars { after.release(("{send_id}", "0"), tx.new_id(), noon) }
  Deliveries {}.add(edit tx, "maria", "maria")
  saved_state.run_rules(before, after, edit tx)
  expect "{tx.broken_rule?.text() else "none"}"
    == if "cab".starts_with(released) {
      "none"
    } else {
      "an attendant's holds are released by time and then by send"
    }
}

test "the rules want one job for a line that has pages, and none for one that's empty" {
  rule = "an attendant has one job if a page is in line, and otherwise none"
  job_count = each(0..=2)
  expect broken_rule(
    job_count: job_count,
    state => state.queue(order_for(1, none), "new", noon, max_pages),
  ) == if job_count == 1 { "none" } else { rule }
  expect broken_rule(job_count: job_count, state => state.pages.remove(("due", "0")))
    == if job_count == 1 { "none" } else { rule }
  expect broken_rule(behind: [], job_count: job_count, state => state.pages.remove(("due", "0")))
    == if job_count == 0 { "none" } else { rule }
}
