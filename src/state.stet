// The saved queue of pages, and the rules that every change to it has to follow.
import server/saved_state
import server/store
import ./draft { Order }
import ./page { Attendant, Message }

// The id of a send, and one of its pagers. So a send can't have two pages for one pager.
pub type PageKey = (Text, Text)

pub data Page { attendant: Attendant, message: Message, sent_at: Moment }

pub type State { pub readonly pages: store.Table<PageKey, Page> = store.Table() }

pub State is store.Tables

pub const database = saved_state.Database<State>.new()

pub State is saved_state.Stored {
  fn rules(_before: State, _after: State, edit _tx: saved_state.Tx) {}
}

// `send_id` comes from `tx.new_id()`.
pub fn State.queue(edit self, order: Order, send_id: Str, now: Moment) {
  for recipient in order.recipients {
    page = Page { attendant: recipient.attendant, message: order.message, sent_at: now }
    @pages.insert((send_id, recipient.pager), page)
  }
}
