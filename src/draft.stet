// What one connection has entered since its last send or reset.
import ./page { Message, PagerId }
import ./protocol { Refusal }
import ./roster { Recipient, Roster }

pub const max_recipients = 1_000

pub type Draft {
  pub readonly pagers: List<PagerId> = [],  // These may change hands before the send.
  pub readonly message: Message? = none,
  pub readonly hold_until: Moment? = none,
  pub readonly is_barred: Bool = false,  // A HOLD was refused, so a page could go out too soon.
}
  claim every i in 0..@pagers.size {
    every j in 0..i { @pagers[i] != @pagers[j] }
  }

// What a client asks for with one SEND.
pub type Order {
  pub readonly recipients: List<Recipient>,
  pub readonly message: Message,
  pub readonly hold_until: Moment?,
}
  claim has_no_repeats(@recipients)

spec fn has_no_repeats(recipients: [Recipient]) -> Bool {
  every i in 0..recipients.size {
    every j in 0..i { recipients[i].pager != recipients[j].pager }
  }
}

pub spec fn Draft.is_empty(self) -> Bool {
  @pagers.is_empty() and @message is none and @hold_until is none and not @is_barred
}

// A pager can be added if it's on the roster and there's room for it.
pub spec fn Draft.can_add(self, roster: Roster, pager: PagerId) -> Bool {
  roster.attendants.has(pager) and (@pagers.has(pager) or @pagers.size < 1_000)
}

// The pager has joined the others once, and nothing else has changed.
pub spec fn Draft.has_added(self, before: Draft, pager: PagerId) -> Bool {
  if before.pagers.has(pager) { return self == before }
  @pagers == before.pagers + [pager]
    and @message == before.message
    and @hold_until == before.hold_until
    and @is_barred == before.is_barred
}

// A HOLD is accepted if its time is valid, and isn't different from one that has been entered.
pub spec fn Draft.can_hold(self, until: Moment?) -> Bool {
  until is not none and (@hold_until is none or @hold_until == until)
}

// A refused HOLD bars the send, and the first to be accepted lifts the bar. A repeat does nothing.
pub spec fn Draft.after_hold(self, until: Moment?) -> Draft {
  if not @can_hold(until) { return Draft { ..self, is_barred: true } }
  if @hold_until is none { Draft { ..self, hold_until: until, is_barred: false } } else { self }
}

pub spec fn Draft.can_send(self, roster: Roster) -> Bool {
  @pagers.size > 0
    and @message is not none
    and not @is_barred
    and every pager in @pagers { roster.attendants.has(pager) }
}

// The order is what was entered, with the attendant that this roster gives each pager.
pub spec fn Order.is_from(self, draft: Draft, roster: Roster) -> Bool {
  draft.message == @message
    and @hold_until == draft.hold_until
    and @recipients.size == draft.pagers.size
    and every i, recipient in @recipients {
      recipient.pager == draft.pagers[i]
        and roster.attendants.get(recipient.pager) == recipient.attendant
    }
}

pub fn Draft.new() -> Draft {
  claim result.is_empty()

  Draft {}
}

// A pager that's named again is accepted again, and still gets one page.
pub fn Draft.add_pager(edit self, roster: Roster, pager: PagerId) fails Refusal {
  claim succeeds == (old self).can_add(roster, pager)
  claim if succeeds { @has_added(old self, pager) } else { self == old self }

  if not roster.attendants.has(pager) { fail Refusal.unknown_pager }
  if @pagers.has(pager) { return }
  if @pagers.size >= max_recipients { fail Refusal.too_many_pagers }
  @pagers.push(pager)
}

pub fn Draft.set_message(edit self, message: Message) fails Refusal {
  claim succeeds == (old @message is none)
  claim self == if succeeds { Draft { ..old self, message } } else { old self }

  if @message is not none { fail Refusal.message_repeated }
  @message = message
}

// `until` is none if the time was invalid. The hold covers every recipient, so replacing it could
// let a page out early.
pub fn Draft.set_hold(edit self, until: Moment?) fails Refusal {
  claim succeeds == (old self).can_hold(until)
  claim self == (old self).after_hold(until)

  // A refused HOLD never leaves a draft that SEND would send.
  claim if fails { @is_barred }

  if until is none {
    @is_barred = true
    fail Refusal.invalid_time
  }

  if @hold_until is none {
    @hold_until = until
    @is_barred = false
  } else if @hold_until != until {
    @is_barred = true
    fail Refusal.hold_repeated
  }
}

pub fn Draft.reset(edit self) {
  claim @is_empty()

  self = Draft {}
}

// Returns what SEND should queue. It empties the draft even if it fails, so that a room whose page
// was refused leaves nothing to the next room's.
pub fn Draft.take_order(edit self, roster: Roster) -> Order fails Refusal {
  claim @is_empty()
  claim succeeds == (old self).can_send(roster)
  claim if old @is_barred { fails :barred }
  claim if succeeds { result.is_from(old self, roster) }

  Draft { pagers, message, hold_until, is_barred } = replace(edit self, Draft {})
  if is_barred { fail Refusal.barred }
  if pagers.is_empty() { fail Refusal.incomplete }
  text = message else fail Refusal.incomplete

  // Leaving a pager out would let the desk think that it had been paged.
  var recipients = List<Recipient>()
  for pager in pagers {
    recipients.push(roster.find(pager) else fail Refusal.pager_left)
  }

  Order { recipients, message: text, hold_until }
}
