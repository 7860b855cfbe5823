// The saved queue of pages, and the rules that every change to it has to follow.
import server/saved_state
import server/store
import ./draft { Order }
import ./page { Attendant, Message }

// The id of a send, and one of its pagers. So a send can't have two pages for one pager.
pub type PageKey = (Text, Text)

// An attendant's pages are delivered in the order of their turns. A turn is an id from
// `tx.new_id()`, so it sorts after every earlier one.
pub data Page { attendant: Attendant, message: Message, sent_at: Moment, turn: Text }

// `line` has each page's attendant and turn.
pub data PageIndexes { line: store.Index<(Text, Text)> }

pub PageIndexes is store.Indexes<PageKey, Page> {
  fn add_keys(edit self, _key: PageKey, page: Page) { @line.add((page.attendant, page.turn)) }
}

pub type State {
  pub readonly pages: store.Table<PageKey, Page, store.InMemory, PageIndexes> = store.Table(),
}

pub State is store.Tables

pub const database = saved_state.Database<State>.new()

pub State is saved_state.Stored {
  keeps_jobs = true

  fn rules(_before: State, _after: State, edit _tx: saved_state.Tx) {}
}

// `send_id` comes from `tx.new_id()`.
pub fn State.queue(edit self, order: Order, send_id: Str, now: Moment) {
  for recipient in order.recipients {
    page = Page {
      attendant: recipient.attendant,
      message: order.message,
      sent_at: now,
      turn: send_id,
    }

    @pages.insert((send_id, recipient.pager), page)
  }
}

pub fn State.first_in_line(self, attendant: Str) -> (PageKey, Page)? {
  @pages.all_by(it => it.line).under(attendant).limit(1).to_list().first()
}

pub fn State.remove_delivered(edit self, key: PageKey) { @pages.remove(key) }
