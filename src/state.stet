// The saved queue of pages, and the ways to change it.
part state_rules

import server/jobs
import server/saved_state
import server/store
import ./capacity { Capacity }
import ./draft { Order }
import ./outbox { Receipt }
import ./page { is_due, Page, PageKey }
import ./protocol { Refusal }

pub data PageIndexes {
  line: store.Index<(Text, Text)>,     // the attendant and the turn of each page that's due
  holds: store.Index<(Text, Moment)>,  // the attendant and the hold time of each other page
  held: store.Due,                     // when to release each of those
}

pub PageIndexes is store.Indexes<PageKey, Page> {
  fn add_keys(edit self, _key: PageKey, page: Page) {
    match page.turn {
      some(turn) => @line.add((page.attendant, turn))
      none => {
        @holds.add((page.attendant, page.hold_end()))
        @held.add(page.hold_end() + page.release_delay)
      }
    }
  }
}

pub data PartlyDelivered {}

pub type State {
  pub readonly pages: store.Table<PageKey, Page, store.InMemory, PageIndexes> = store.Table(),

  // The sends that have delivered some of their pages and still have others queued. If the clock is
  // set back before those are released, nothing else shows that the send is no longer waiting.
  pub readonly partly_delivered: store.Table<Text, PartlyDelivered> = store.Table(),
}

pub State is store.Tables

// A job delivers the first page in an attendant's line. Its owner and its value are their name.
pub data Deliveries {}

pub Deliveries is jobs.Queue { name = "deliveries" }

pub const database = saved_state.Database<State>.new()

pub State is saved_state.Stored {
  keeps_jobs = true

  // This runs after every change, and nothing is saved if a rule in state_rules.stet is broken.
  fn rules(before: State, after: State, edit tx: saved_state.Tx) {
    kept_on_time = tx.keeps_rule(
      "a held page doesn't join a line early",
      none_joins_early(before, after, tx.now),
    )
    proved require kept_on_time

    kept_intact = tx.keeps_rule(
      "a page only changes as its hold moves or ends, and a held one only leaves with its send",
      pages_stay_intact(before, after),
    )
    proved require kept_intact

    kept_leaving = tx.keeps_rule(
      "a page only leaves from the front of its line",
      pages_leave_in_turn(before, after),
    )
    proved require kept_leaving

    tx.guard_rule("a hold only moves for the whole of a send", sends_move_whole(before, after))

    // The other rules depend on the library's ids and jobs, which a proof can't see into.
    tx.guard_rule(
      "an attendant's holds are released by time and then by send",
      holds_end_in_order(before, after),
    )

    tx.guard_rule("a page joins its line at the back", pages_join_at_back(before, after))
    tx.guard_rule(
      "an attendant has one job if a page is in line, and otherwise none",
      lines_have_one_job(before, after, tx),
    )
  }
}

spec fn must_wait(order: Order, now: Moment) -> Bool {
  order.hold_until is some(until) and now < until
}

// Each recipient has a page, which says what was ordered. It's in line at once, with the send's id
// as its turn, unless its hold time is still to come, which is then its first try.
pub spec fn State.has_pages_of(self, order: Order, send_id: Str, now: Moment) -> Bool {
  every recipient in order.recipients {
    @pages.row((send_id, recipient.pager)) is some(page)
      and page.attendant == recipient.attendant
      and page.message == order.message
      and page.sent_at == now
      and page.hold_until == order.hold_until
      and page.release_delay == 0s
      and if must_wait(order, now) { page.turn is none } else { page.turn == send_id }
  }
}

// The pages that were queued are as they were, and there are this many more.
pub spec fn State.only_adds(self, before: State, count: Int) -> Bool {
  @pages.size() == before.pages.size() + count and every key: PageKey {
    if before.pages.row(key) is some(page) { @pages.row(key) == page }
  }
}

// Holds can't take the places that are kept for due pages.
pub spec fn State.has_places_for(
  self,
  order: Order,
  now: Moment,
  queue_capacity: Capacity,
) -> Bool {
  @pages.size() + order.recipients.size
    <= if must_wait(order, now) { queue_capacity / 2 } else { queue_capacity }
}

// `send_id` comes from `tx.new_id()`.
pub fn State.queue(edit self, order: Order, send_id: Str, now: Moment, queue_capacity: Capacity)
    fails Refusal {
  // Each recipient gets one page and nobody else gets any, unless the queue is full.
  claim if succeeds { @has_pages_of(order, send_id, now) }
  claim @only_adds(old self, if succeeds { order.recipients.size } else { 0 })
  claim succeeds == (old self).has_places_for(order, now, queue_capacity)

  // No send leaves more pages than there's the memory to deliver.
  claim if succeeds { @pages.size() <= queue_capacity }

  is_held = not is_due(order.hold_until, now)
  if not capacity.has_places(queue_capacity, @pages.size(), order.recipients.size, is_held) {
    fail Refusal.queue_full
  }

  for recipient in order.recipients {
    page = Page {
      attendant: recipient.attendant,
      message: order.message,
      sent_at: now,
      hold_until: order.hold_until,
      turn: if is_held { none } else { send_id },
    }

    @pages.insert((send_id, recipient.pager), page)
  }
}

// The send has all of its pages, and each is held until a time that's still to come.
pub spec fn State.waits(self, send_id: Str, now: Moment) -> Bool {
  if @partly_delivered.row(send_id) is not none { return false }
  @pages.count_in(:under(send_id)) > 0 and every key: PageKey {
    if key.0 == send_id and @pages.row(key) is some(page) {
      page.turn is none and page.hold_until is some(until) and now < until
    }
  }
}

pub fn State.is_waiting(self, send_id: Str, now: Moment) -> Bool {
  claim result == @waits(send_id, now)

  if @partly_delivered.has(send_id) { return false }
  var has_pages = false
  for row in @pages.all().under(send_id) {
    invariant if has_pages { @pages.count_in(:under(send_id)) > 0 }
    invariant every key: PageKey {
      if key.0 == send_id and @pages.row(key) is some(page) and not _rest.rows_left().has(key) {
        has_pages and page.turn is none and page.hold_until is some(until) and now < until
      }
    }

    if row.read(page => page.turn is not none or is_due(page.hold_until, now)) { return false }
    has_pages = true
  }

  has_pages
}

// None of the send's pages is left, and the others are as they were.
pub spec fn State.has_canceled(self, before: State, send_id: Str) -> Bool {
  every key: PageKey {
    @pages.row(key) == if key.0 == send_id { none } else { before.pages.row(key) }
  }
}

pub fn State.cancel(edit self, send_id: Str, now: Moment) fails Refusal {
  claim succeeds == (old self).waits(send_id, now)
  claim if succeeds { @has_canceled(old self, send_id) } else { identical(self, old self) }

  if not @is_waiting(send_id, now) { fail Refusal.not_waiting }
  keys = @pages.keys_in(:under(send_id))
  for done, key in keys {
    invariant every i in 0..done { @pages.row(keys[i]) is none }
    invariant every other: PageKey {
      @pages.row(other) == (old @pages).row(other)
        or (other.0 == send_id and @pages.row(other) is none)
    }

    @pages.remove(key)
  }
}

// Each of the send's pages has the new time, and the others are as they were.
pub spec fn State.has_moved(self, before: State, send_id: Str, until: Moment) -> Bool {
  every key: PageKey {
    if key.0 == send_id and before.pages.row(key) is some(was) {
      @pages.row(key) == was.moved_to(until)
    } else {
      @pages.row(key) == before.pages.row(key)
    }
  }
}

spec fn State.has_moved_page(self, before: State, key: PageKey, until: Moment) -> Bool {
  before.pages.row(key) is some(was) and @pages.row(key) == was.moved_to(until)
}

pub fn State.move(edit self, send_id: Str, until: Moment, now: Moment) fails Refusal {
  claim succeeds == (old self).waits(send_id, now)
  claim if succeeds { @has_moved(old self, send_id, until) } else { identical(self, old self) }

  if not @is_waiting(send_id, now) { fail Refusal.not_waiting }
  keys = @pages.keys_in(:under(send_id))
  for done, key in keys {
    invariant every i in 0..done { @has_moved_page(old self, keys[i], until) }
    invariant every other: PageKey {
      @pages.row(other) == (old @pages).row(other)
        or (other.0 == send_id and @has_moved_page(old self, other, until))
    }

    _ = @pages.update(key, page => {
      page.hold_until = until
      page.release_delay = 0s
    })
  }
}

// Puts a held page in line if its time has come. `turn` comes from `tx.new_id()`.
pub fn State.release(edit self, key: PageKey, turn: Str, now: Moment) {
  claim if (old @pages).row(key) is some(page) and page.hold_until is some(until) and until <= now {
    @pages.row(key)?.turn is not none
  }

  claim every other: PageKey {
    if other != key { @pages.row(other) == (old @pages).row(other) }
  }

  _ = @pages.update(key, page => {
    if page.turn is none and is_due(page.hold_until, now) { page.turn = turn }
  })
}

// If this page is still held, the next try to release it comes a second later than the last.
pub fn State.put_off(edit self, key: PageKey) {
  _ = @pages.update(key, page => {
    if page.turn is none { page.release_delay += 1s }
  })
}

// The pages of one send share a turn, and go by their pagers' IDs.
pub fn State.first_in_line(self, attendant: Str) -> (PageKey, Page)? {
  // It's one of this attendant's own pages, and never one that's held.
  claim if result is some((key, page)) {
    @pages.row(key) == page and page.attendant == attendant and page.turn is not none
  }

  // None of their pages has an earlier turn.
  claim every key: PageKey {
    if @pages.row(key) is some(page) and page.attendant == attendant and page.turn is some(turn) {
      if result is some((_, first)) and first.turn is some(first_turn) { first_turn <= turn }
    }
  }

  // If they have a page in line, one is found, whatever is held.
  claim every key: PageKey {
    if @pages.row(key) is some(page) and page.attendant == attendant and page.turn is not none {
      result is not none
    }
  }

  @pages.all_by(it => it.line).under(attendant).limit(1).to_list().first()
}

// Holds go by their times, then by their sends, and then by their pagers' IDs.
pub fn State.first_held(self, attendant: Str) -> (PageKey, Page)? {
  claim if result is some((key, page)) {
    @pages.row(key) == page and page.attendant == attendant and page.turn is none
  }

  @pages.all_by(it => it.holds).under(attendant).limit(1).to_list().first()
}

fn State.is_first(self, key: PageKey, page: Page) -> Bool {
  @first_in_line(page.attendant) is some((first_key, _)) and first_key == key
}

pub fn State.remove_delivered(edit self, receipt: Receipt) {
  // The page that was written leaves, and the others stay as they were.
  claim every key: PageKey {
    @pages.row(key) == if key == receipt.key { none } else { (old @pages).row(key) }
  }

  // What's left of its send can't be waiting, whatever the clock says.
  claim every now: Moment { not @waits(receipt.key.0, now) }

  page = @pages.get(receipt.key) else panic("a page is only delivered once")
  if not @is_first(receipt.key, page) { panic("a page is only delivered when it's first in line") }
  @pages.remove(receipt.key)

  (send_id, _) = receipt.key
  if @pages.count_under(send_id) > 0 {
    @partly_delivered.put(send_id, PartlyDelivered {})
  } else {
    @partly_delivered.remove(send_id)
  }
}
