// What one connection has entered since its last send or reset.
import ./page { Message, PagerId }
import ./protocol { Refusal }
import ./roster { Recipient, Roster }

pub const max_recipients = 1_000

pub type Draft {
  pub readonly recipients: List<Recipient> = [],
  pub readonly message: Message? = none,
  pub readonly hold_until: Moment? = none,
}
  claim has_no_repeats(@recipients)

// What a client asks for with one SEND.
pub type Order {
  pub readonly recipients: List<Recipient>,
  pub readonly message: Message,
  pub readonly hold_until: Moment?,
}
  claim has_no_repeats(@recipients)

spec fn has_no_repeats(recipients: [Recipient]) -> Bool {
  every i in 0..recipients.size {
    every j in 0..i { recipients[i].pager != recipients[j].pager }
  }
}

pub spec fn Draft.is_empty(self) -> Bool {
  @recipients.is_empty() and @message is none and @hold_until is none
}

spec fn Draft.names(self, pager: PagerId) -> Bool {
  any recipient in @recipients { recipient.pager == pager }
}

// A pager can be added if it's on the roster and there's room for it.
pub spec fn Draft.can_add(self, roster: Roster, pager: PagerId) -> Bool {
  roster.attendants.has(pager) and (@names(pager) or @recipients.size < 1_000)
}

// The pager has joined the recipients once, with its own attendant, and nothing else has changed.
pub spec fn Draft.has_added(self, before: Draft, roster: Roster, pager: PagerId) -> Bool {
  if before.names(pager) { return self == before }
  @recipients.last() is some(added)
    and @recipients == before.recipients + [added]
    and added.pager == pager
    and roster.attendants.get(pager) == added.attendant
    and @message == before.message
    and @hold_until == before.hold_until
}

pub spec fn Draft.is_complete(self) -> Bool { @recipients.size > 0 and @message is not none }

pub spec fn Order.is_from(self, draft: Draft) -> Bool {
  @recipients == draft.recipients and draft.message == @message and @hold_until == draft.hold_until
}

pub fn Draft.new() -> Draft {
  claim result.is_empty()

  Draft {}
}

// A pager that's named again is accepted again, and still gets one page.
pub fn Draft.add_pager(edit self, roster: Roster, pager: PagerId) fails Refusal {
  claim succeeds == (old self).can_add(roster, pager)
  claim if succeeds { @has_added(old self, roster, pager) } else { self == old self }

  recipient = roster.find(pager) else fail Refusal.unknown_pager
  if @recipients.any(earlier => earlier.pager == pager) { return }
  if @recipients.size >= max_recipients { fail Refusal.too_many_pagers }
  @recipients.push(recipient)
}

pub fn Draft.set_message(edit self, message: Message) fails Refusal {
  claim succeeds == (old @message is none)
  claim self == if succeeds { Draft { ..old self, message } } else { old self }

  if @message is not none { fail Refusal.message_repeated }
  @message = message
}

// The hold covers every recipient, so replacing it could let a page out early.
pub fn Draft.set_hold(edit self, until: Moment) fails Refusal {
  claim succeeds == (old @hold_until is none)
  claim self == if succeeds { Draft { ..old self, hold_until: until } } else { old self }

  if @hold_until is not none { fail Refusal.hold_repeated }
  @hold_until = until
}

pub fn Draft.reset(edit self) {
  claim @is_empty()

  self = Draft {}
}

// Returns what SEND should queue. It empties the draft even if it fails, so that a room whose page
// was refused leaves nothing to the next room's.
pub fn Draft.take_order(edit self) -> Order fails Refusal {
  claim @is_empty()
  claim succeeds == (old self).is_complete()
  claim if succeeds { result.is_from(old self) }

  Draft { recipients, message, hold_until } = replace(edit self, Draft {})
  if recipients.is_empty() { fail Refusal.incomplete }
  Order { recipients, message: message else fail Refusal.incomplete, hold_until }
}
