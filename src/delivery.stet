// Takes pages from SEND to the outboxes.
//
// An attendant has one job while any page is in their line, and it delivers the first of them. So
// pages arrive in order, and an outbox that's stuck holds up nobody else's. A held page isn't in
// any line until it's due.
import tasks
import server/jobs { Queue }
import server/saved_state { Database, Tx }
import ./capacity { Capacity }
import ./draft { Order }
import ./outbox { Receipt }
import ./page { Page, PageKey }
import ./state { database, Deliveries, State }

const retries = jobs.Options { waits: jobs.doubling(1s, 10s), give_up: :not_ever }
const max_releases_per_change = 100  // A send has to wait for the change that's running.

// `tx.now` stands still when the clock is set back by up to a minute, so it can be ahead of it.
fn time_now(tx: Tx) -> Moment {
  claim last Clock.now() returned clock and result == min(tx.now, clock.round_down(1ms))

  min(tx.now, Clock.now().round_down(1ms))  // An outbox's times are in whole milliseconds.
}

// Call this in a change. It returns the send's id.
pub fn accept(edit state: State, edit tx: Tx, order: Order, queue_capacity: Capacity) -> Text {
  // Each recipient gets one page and nobody else gets any, unless the queue is full.
  claim if succeeds {
    any Tx.new_id(_) returned send_id {
      result == send_id and last time_now returned now and state.has_pages_of(order, send_id, now)
    }
  }

  claim state.only_adds(old state, if succeeds { order.recipients.size } else { 0 })
  claim last time_now returned now
    and succeeds == (old state).has_places_for(order, now, queue_capacity)

  // A hold is never judged by a time that the machine's clock hasn't reached.
  claim before State.queue(_, _, _, now, _) { last Clock.now() returned clock and now <= clock }

  now = time_now(tx)
  id = tx.new_id()
  state.queue(order, id, now, queue_capacity)
  for recipient in order.recipients { ensure_job(state, edit tx, recipient.attendant) }
  id
}

// Call this in a change. A waiting send has no page in line, so it has no job to remove.
pub fn cancel(edit state: State, tx: Tx, send_id: Str) {
  claim last time_now returned now and succeeds == (old state).waits(send_id, now)
  claim if succeeds { state.has_canceled(old state, send_id) } else { identical(state, old state) }

  state.cancel(send_id, time_now(tx))
}

// Call this in a change. A hold that it moves to the past ends in that same change, as it would for
// SEND, unless that would put a page ahead of an earlier hold whose release is late.
pub fn move(edit state: State, edit tx: Tx, send_id: Str, until: Moment) {
  claim last time_now returned now and succeeds == (old state).waits(send_id, now)
  claim if fails { identical(state, old state) }

  // Each of the send's pages has the new time, and is only in line if that has come. No other page
  // is added, removed or changed.
  claim if succeeds {
    last time_now returned now
      and every key: PageKey { is_moved(old state, state, key, send_id, until, now) }
  }

  now = time_now(tx)
  state.move(send_id, until, now)
  if now < until { return }

  for key in state.pages.keys_in(:under(send_id)) {
    attendant = state.pages.get(key)?.attendant else panic("a page that was moved is in the queue")
    if state.first_held(attendant) is some((first, _)) and first == key {
      state.release(key, tx.new_id(), now)
      ensure_job(state, edit tx, attendant)
    }
  }
}

spec fn is_moved(
  before: State,
  after: State,
  key: PageKey,
  send_id: Str,
  until: Moment,
  now: Moment,
) -> Bool {
  if key.0 == send_id and before.pages.row(key) is some(was) {
    after.pages.row(key) is some(page)
      and page == Page { ..was.moved_to(until), turn: page.turn }
      and (page.turn is none or until <= now)
  } else {
    after.pages.row(key) == before.pages.row(key)
  }
}

// The page was held until `now` at the latest and is in line, and nothing else about it changed.
spec fn has_joined(before: State, after: State, key: PageKey, now: Moment) -> Bool {
  before.pages.row(key) is some(was)
    and after.pages.row(key) is some(page)
    and was.turn is none
    and was.hold_until is some(until)
    and until <= now
    and page.turn is not none
    and page == Page { ..was, turn: page.turn }
}

// `jobs.when_due` calls this for each page whose hold has ended, but not in order once it falls
// behind. So this first releases the attendant's earlier holds. If there are too many for one
// change, or the clock has just been set back, the page gets another try.
fn release(edit state: State, edit tx: Tx, key: PageKey) {
  // The page that was noticed joins its line, or else its next try is one second later than it was.
  claim if (old state).pages.row(key) is some(was) and was.turn is none {
    has_joined(old state, state, key, old tx.now)
      or state.pages.row(key) == Page { ..was, release_delay: was.release_delay + 1s }
  }

  // No page is added or removed, and all that can happen to any other is that it joins its line.
  claim every other: PageKey {
    state.pages.row(other) == (old state).pages.row(other)
      or has_joined(old state, state, other, old tx.now)
      or (other == key and (old state).pages.row(key) is some(was) and was.turn is none)
  }

  // The attendant's first hold joins their line if its time has come.
  claim last time_now returned now
    and if (old state).pages.row(key) is some(page)
        and (old state).first_held(page.attendant) is some((first, first_page))
        and first_page.hold_until is some(until)
        and until <= now {
          state.pages.row(first)?.turn is not none
        }

  // A hold is never judged by a time that the machine's clock hasn't reached.
  claim before State.release(_, _, _, now) { last Clock.now() returned clock and now <= clock }

  attendant = state.pages.get(key)?.attendant else panic("a page that's due is in the queue")
  now = time_now(tx)
  for done in 0..max_releases_per_change {
    invariant every other: PageKey {
      state.pages.row(other) == (old state).pages.row(other)
        or has_joined(old state, state, other, old tx.now)
    }

    invariant if done == 0 { identical(state, old state) }
    invariant if done > 0
        and (old state).first_held(attendant) is some((oldest, page))
        and page.hold_until is some(until)
        and until <= now {
      state.pages.row(oldest)?.turn is not none
    }

    (first, _) = state.first_held(attendant) else panic("a page is only released while it's held")
    state.release(first, tx.new_id(), now)
    if first == key { break }
  }

  state.put_off(key)
  ensure_job(state, edit tx, attendant)
}

fn ensure_job(state: State, edit tx: Tx, attendant: Str) {
  if Deliveries {}.count_for(tx, attendant) == 0 and state.first_in_line(attendant) is not none {
    Deliveries {}.add(edit tx, attendant, attendant)
  }
}

// Runs until the server stops.
pub fn run(outboxes: Path) {
  _ = tasks.all(
    () => jobs.when_due(database, state => state.pages.times(it => it.held), release),
    () => Deliveries {}.run(
      database,
      :exact,
      job => deliver_first(outboxes, job.value),
      finish,
      retries,
    ),
  )
}

// A page stays first in line until `finish` is saved, so a try that follows a crash or a failure
// writes the same line, as `add_page` needs.
fn deliver_first(outboxes: Path, attendant: Str) -> Receipt {
  // Nothing is written but the page that's first in this attendant's line, as the store has it.
  claim before outbox.add_page(folder, written_key, written) {
    folder == outboxes
      and last Database<State>.state(_) returned saved
      and saved.first_in_line(attendant) == (written_key, written)
  }

  claim outbox.add_page.calls.size <= 1
  claim if succeeds {
    any outbox.add_page(_, _, _) returned added { result.key == added.key }
  }

  // A try that fails is logged here, since the library's log skips some tries and names nobody.
  claim if fails { Log.line called }

  (key, page) = database.state().first_in_line(attendant)
    else panic("an attendant only has a job while a page is in their line")
  receipt = outbox.add_page(outboxes, key, page) catch e {
    Log.line("can't deliver a page to {attendant}: {e}")
    fail e.error()
  }

  // The library also fails a try that ran out of time or was canceled, whatever it returns.
  if tasks.cancel_reason() is some(reason) {
    Log.line("can't finish delivering a page to {attendant}: {reason}")
  }

  receipt
}

fn finish(edit state: State, edit tx: Tx, attendant: Text, receipt: Receipt) {
  // The page that was written leaves, and the others stay as they were.
  claim every key: PageKey {
    state.pages.row(key) == if key == receipt.key { none } else { (old state).pages.row(key) }
  }

  state.remove_delivered(receipt)

  // This change removes the attendant's one job, so there's no other to look for. `ensure_job`
  // would depend on whether that job has gone yet, which the library doesn't promise.
  if state.first_in_line(attendant) is not none { Deliveries {}.add(edit tx, attendant, attendant) }
}
