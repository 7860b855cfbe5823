// What a page is made of.

pub const max_message_size = 1_024

pub type PagerId = Text where 1 <= it.size <= 64 and it.bytes.all(byte => '!' <= byte <= '~')
pub type Message = Text where 1 <= it.size <= max_message_size

// An attendant's name is also the name of their outbox, so it has to suit any file system.
pub type Attendant = Text
  where 1 <= it.size <= 64 and it.bytes.all(byte => byte is 'a'..='z' | '0'..='9' | '_' | '-')

// The id of a send, and one of its pagers. So a send can't have two pages for one pager.
pub type PageKey = (Text, Text)

// A page has no turn while it's held. It gets one when it's due, which puts it at the back of its
// attendant's line. A turn is an id from `tx.new_id()`, so it sorts after every earlier one.
pub data Page {
  attendant: Attendant,
  message: Message,
  sent_at: Moment,
  hold_until: Moment?,
  turn: Text?,
  release_delay: Duration = 0s,  // how long after its hold time the next try to release it is
} where turn is not none or hold_until is not none

pub fn Page.hold_end(self) -> Moment {
  @hold_until else panic("a page with no turn has a hold time")
}

// The new time is also the page's first try, however often the old one was put off.
pub spec fn Page.moved_to(self, until: Moment) -> Page {
  Page { ..self, hold_until: until, release_delay: 0s }
}

pub fn is_due(hold_until: Moment?, now: Moment) -> Bool {
  until = hold_until else return true
  until <= now
}
