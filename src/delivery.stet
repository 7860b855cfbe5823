// Takes pages from SEND to the outboxes.
//
// An attendant has one job while any page is in their line, and it delivers the first of them. So
// pages arrive in order, and an outbox that's stuck holds up nobody else's. A held page isn't in
// any line until it's due.
import tasks
import server/jobs { Queue }
import server/saved_state { Database, Tx }
import ./draft { Order }
import ./outbox { Receipt }
import ./state { database, Deliveries, PageKey, State }

const retries = jobs.Options { waits: jobs.doubling(1s, 10s), give_up: :not_ever }

// Call this in a change.
pub fn accept(edit state: State, edit tx: Tx, order: Order) {
  // Each recipient gets one page and nobody else gets any, unless the queue is full.
  claim if succeeds {
    any Tx.new_id(_) returned send_id { state.has_pages_of(order, send_id, old tx.now) }
  }

  claim state.only_adds(old state, if succeeds { order.recipients.size } else { 0 })
  claim succeeds == (old state).has_room_for(order, old tx.now)

  state.queue(order, tx.new_id(), tx.now)
  for recipient in order.recipients { ensure_job(state, edit tx, recipient.attendant) }
}

fn release(edit state: State, edit tx: Tx, key: PageKey) {
  // A page whose time has come joins its line, and no other is touched.
  claim if (old state).pages.row(key)?.hold_until is some(until) and until <= old tx.now {
    state.pages.row(key)?.turn is not none
  }

  claim every other: PageKey {
    if other != key { state.pages.row(other) == (old state).pages.row(other) }
  }

  page = state.pages.get(key) else panic("a page that's due is in the queue")
  state.release(key, tx.new_id(), tx.now)
  ensure_job(state, edit tx, page.attendant)
}

fn ensure_job(state: State, edit tx: Tx, attendant: Str) {
  if Deliveries {}.count_for(tx, attendant) == 0 and state.first_in_line(attendant) is not none {
    Deliveries {}.add(edit tx, attendant, attendant)
  }
}

// Runs until the server stops.
pub fn run(outboxes: Path) {
  _ = tasks.all(
    () => jobs.when_due(database, state => state.pages.times(it => it.held), release),
    () => Deliveries {}.run(
      database,
      :exact,
      job => deliver_first(outboxes, job.value),
      finish,
      retries,
    ),
  )
}

// A page stays first in line until `finish` is saved, so a try that follows a crash or a failure
// writes the same line, as `add_page` needs.
fn deliver_first(outboxes: Path, attendant: Str) -> Receipt {
  // Nothing is written but the page that's first in this attendant's line, as the store has it.
  claim before outbox.add_page(folder, written_key, written) {
    folder == outboxes
      and last Database<State>.state(_) returned saved
      and saved.first_in_line(attendant) == (written_key, written)
  }

  claim outbox.add_page.calls.size <= 1
  claim if succeeds {
    any outbox.add_page(_, _, _) returned receipt { result.key == receipt.key }
  }

  (key, page) = database.state().first_in_line(attendant)
    else panic("an attendant only has a job while a page is in their line")
  outbox.add_page(outboxes, key, page) catch e { fail e.error() }
}

fn finish(edit state: State, edit tx: Tx, attendant: Text, receipt: Receipt) {
  // The page that was written leaves, and the others stay as they were.
  claim every key: PageKey {
    state.pages.row(key) == if key == receipt.key { none } else { (old state).pages.row(key) }
  }

  state.remove_delivered(receipt)
  if state.first_in_line(attendant) is not none { Deliveries {}.add(edit tx, attendant, attendant) }
}
