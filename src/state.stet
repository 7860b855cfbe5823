// The saved queue of pages, and the rules that every change to it has to follow.
import server/saved_state
import server/store
import ./draft { Order }
import ./page { Attendant, Message }
import ./protocol { Refusal }

// Held pages can take only half of the queue, so that they leave room for pages that are due.
const max_pages = 200_000
const max_pages_for_a_hold = 100_000

// The id of a send, and one of its pagers. So a send can't have two pages for one pager.
pub type PageKey = (Text, Text)

// A page has no turn while it's held. It gets one when it's due, which puts it at the back of its
// attendant's line. A turn is an id from `tx.new_id()`, so it sorts after every earlier one.
pub data Page {
  attendant: Attendant,
  message: Message,
  sent_at: Moment,
  hold_until: Moment?,
  turn: Text?,
} where turn is not none or hold_until is not none

// `line` has the attendant and the turn of each page that's due, and `held` has the other pages.
pub data PageIndexes { line: store.Index<(Text, Text)>, held: store.Due }

pub PageIndexes is store.Indexes<PageKey, Page> {
  fn add_keys(edit self, _key: PageKey, page: Page) {
    match page.turn {
      some(turn) => @line.add((page.attendant, turn))
      none => @held.add(page.hold_until)
    }
  }
}

pub type State {
  pub readonly pages: store.Table<PageKey, Page, store.InMemory, PageIndexes> = store.Table(),
}

pub State is store.Tables

pub const database = saved_state.Database<State>.new()

pub State is saved_state.Stored {
  keeps_jobs = true

  fn rules(_before: State, _after: State, edit _tx: saved_state.Tx) {}
}

fn is_due(hold_until: Moment?, now: Moment) -> Bool {
  until = hold_until else return true
  until <= now
}

fn has_room(queued: Size, adding: Size, is_held: Bool) -> Bool {
  queued + adding <= if is_held { max_pages_for_a_hold } else { max_pages }
}

// `send_id` comes from `tx.new_id()`.
pub fn State.queue(edit self, order: Order, send_id: Str, now: Moment) fails Refusal {
  is_held = not is_due(order.hold_until, now)
  if not has_room(@pages.size(), order.recipients.size, is_held) { fail Refusal.queue_full }

  for recipient in order.recipients {
    page = Page {
      attendant: recipient.attendant,
      message: order.message,
      sent_at: now,
      hold_until: order.hold_until,
      turn: if is_held { none } else { send_id },
    }

    @pages.insert((send_id, recipient.pager), page)
  }
}

// Puts a held page in line if its time has come. `turn` comes from `tx.new_id()`.
pub fn State.release(edit self, key: PageKey, turn: Str, now: Moment) {
  _ = @pages.update(key, page => {
    if page.turn is none and is_due(page.hold_until, now) { page.turn = turn }
  })
}

pub fn State.first_in_line(self, attendant: Str) -> (PageKey, Page)? {
  @pages.all_by(it => it.line).under(attendant).limit(1).to_list().first()
}

pub fn State.remove_delivered(edit self, key: PageKey) { @pages.remove(key) }
