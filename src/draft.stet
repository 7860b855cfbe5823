// What one connection has entered since its last send or reset.
import ./page { Message, PagerId }
import ./protocol { Refusal }
import ./roster { Recipient, Roster }

pub const max_recipients = 1_000

pub type Draft {
  pub readonly recipients: List<Recipient> = [],
  pub readonly message: Message? = none,
  pub readonly hold_until: Moment? = none,
}

// What a client asks for with one SEND.
pub type Order {
  pub readonly recipients: List<Recipient>,
  pub readonly message: Message,
  pub readonly hold_until: Moment?,
}

pub fn Draft.new() -> Draft { Draft {} }

// A pager that's named again is accepted again, and still gets one page.
pub fn Draft.add_pager(edit self, roster: Roster, pager: PagerId) fails Refusal {
  recipient = roster.find(pager) else fail Refusal.unknown_pager
  if @recipients.any(earlier => earlier.pager == pager) { return }
  if @recipients.size >= max_recipients { fail Refusal.too_many_pagers }
  @recipients.push(recipient)
}

pub fn Draft.set_message(edit self, message: Message) fails Refusal {
  if @message is not none { fail Refusal.message_repeated }
  @message = message
}

// The hold covers every recipient, so replacing it could let a page out early.
pub fn Draft.set_hold(edit self, until: Moment) fails Refusal {
  if @hold_until is not none { fail Refusal.hold_repeated }
  @hold_until = until
}

pub fn Draft.reset(edit self) { self = Draft {} }

// Returns what SEND should queue. It empties the draft even if it fails, so that a room whose page
// was refused leaves nothing to the next room's.
pub fn Draft.take_order(edit self) -> Order fails Refusal {
  Draft { recipients, message, hold_until } = replace(edit self, Draft {})
  if recipients.is_empty() { fail Refusal.incomplete }
  Order { recipients, message: message else fail Refusal.incomplete, hold_until }
}
