// What one connection has entered since its last send or reset.
import ./page { Message, PagerId }
import ./protocol { Refusal }
import ./roster { Recipient, Roster }

pub type Draft { pub readonly recipient: Recipient? = none, pub readonly message: Message? = none }

// What a client asks for with one SEND.
pub type Order { pub readonly recipient: Recipient, pub readonly message: Message }

pub fn Draft.new() -> Draft { Draft {} }

pub fn Draft.set_pager(edit self, roster: Roster, pager: PagerId) fails Refusal {
  if @recipient is not none { fail Refusal.pager_repeated }
  @recipient = roster.find(pager) else fail Refusal.unknown_pager
}

pub fn Draft.set_message(edit self, message: Message) fails Refusal {
  if @message is not none { fail Refusal.message_repeated }
  @message = message
}

// Returns what SEND should queue. It empties the draft even if it fails, so that a room whose page
// was refused leaves nothing to the next room's.
pub fn Draft.take_order(edit self) -> Order fails Refusal {
  Draft { recipient, message } = replace(edit self, Draft {})
  Order {
    recipient: recipient else fail Refusal.incomplete,
    message: message else fail Refusal.incomplete,
  }
}
