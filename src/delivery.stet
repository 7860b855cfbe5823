// Takes pages from SEND to the outboxes.
//
// An attendant has one job while any page is in their line, and it delivers the first of them. So
// pages arrive in order, and an outbox that's stuck holds up nobody else's. A held page isn't in
// any line until it's due.
import tasks
import server/jobs { Queue }
import server/saved_state { Tx }
import ./draft { Order }
import ./outbox { Receipt }
import ./state { database, Deliveries, PageKey, State }

const retries = jobs.Options { waits: jobs.doubling(1s, 10s), give_up: :not_ever }

// Call this in a change.
pub fn accept(edit state: State, edit tx: Tx, order: Order) {
  state.queue(order, tx.new_id(), tx.now)
  for recipient in order.recipients { ensure_job(state, edit tx, recipient.attendant) }
}

fn release(edit state: State, edit tx: Tx, key: PageKey) {
  page = state.pages.get(key) else panic("a page that's due is in the queue")
  state.release(key, tx.new_id(), tx.now)
  ensure_job(state, edit tx, page.attendant)
}

fn ensure_job(state: State, edit tx: Tx, attendant: Str) {
  if Deliveries {}.count_for(tx, attendant) == 0 and state.first_in_line(attendant) is not none {
    Deliveries {}.add(edit tx, attendant, attendant)
  }
}

// Runs until the server stops.
pub fn run(outboxes: Path) {
  _ = tasks.all(
    () => jobs.when_due(database, state => state.pages.times(it => it.held), release),
    () => Deliveries {}.run(
      database,
      :exact,
      job => deliver_first(outboxes, job.value),
      finish,
      retries,
    ),
  )
}

// A page stays first in line until `finish` is saved, so a try that follows a crash or a failure
// writes the same line, as `add_page` needs.
fn deliver_first(outboxes: Path, attendant: Str) -> Receipt {
  (key, page) = database.state().first_in_line(attendant)
    else panic("an attendant only has a job while a page is in their line")
  outbox.add_page(outboxes, key, page) catch e { fail e.error() }
}

fn finish(edit state: State, edit tx: Tx, attendant: Text, receipt: Receipt) {
  state.remove_delivered(receipt)
  if state.first_in_line(attendant) is not none { Deliveries {}.add(edit tx, attendant, attendant) }
}
