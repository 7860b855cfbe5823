// What one connection has entered since its last send or reset.
import ./page { Message, Order, PagerId }
import ./protocol { Refusal }

pub type Draft { pub readonly pager: PagerId? = none, pub readonly message: Message? = none }

pub fn Draft.new() -> Draft { Draft {} }

pub fn Draft.set_pager(edit self, pager: PagerId) fails Refusal {
  if @pager is not none { fail Refusal.pager_repeated }
  @pager = pager
}

pub fn Draft.set_message(edit self, message: Message) fails Refusal {
  if @message is not none { fail Refusal.message_repeated }
  @message = message
}

// Returns what SEND should queue. It empties the draft even if it fails, so that a room whose page
// was refused leaves nothing to the next room's.
pub fn Draft.take_order(edit self) -> Order fails Refusal {
  Draft { pager, message } = replace(edit self, Draft {})
  Order { pager: pager else fail Refusal.incomplete, message: message else fail Refusal.incomplete }
}
