// Saves what SEND, CANC and MOVE ask for. Each is accepted only once its change is safely on disk.
import error
import server/config
import server/rules
import server/saved_state { Database }
import ./capacity { Capacity }
import ./delivery
import ./draft { Order }
import ./protocol { Amendment, Refusal }
import ./reply { Reply }
import ./state { database }

pub fn send(order: Order, queue_capacity: Capacity) -> Reply fails Refusal {
  // The order is saved at most once, and the reply is 250 exactly when it has been.
  claim before save(saved, given) { saved == order and given == queue_capacity }
  claim save.calls.size == 1
  claim (succeeds and result.is_250()) == (save returned _)
  claim every save(_, _) returned id { succeeds and result == :carry_on("250 Message queued {id}") }

  // A refusal says that nothing was queued, so it's never given for a change that may be saved.
  claim if fails {
    save failed Refusal or any save(_, _) failed error.Error(e) { e.had_no_effect() }
  }

  send_id = save(order, queue_capacity) catch error.Error(e) {
    Log.line("can't queue a page: {e}")
    if e.had_no_effect() { fail Refusal.not_queued }
    return :hang_up(protocol.send_in_doubt)
  }

  :carry_on(protocol.send_queued(send_id))
}

// Returns the send's id once its pages are on disk.
fn save(order: Order, queue_capacity: Capacity) -> Text {
  claim before delivery.accept(_, _, accepted, given) {
    accepted == order and given == queue_capacity
  }

  claim Database.change.calls.size <= 1
  claim succeeds == (Database.change returned _)
  claim if succeeds {
    any delivery.accept(_, _, _, _) returned id { result == id }
  }

  // Only a send with a hold is kept from the store, and only for lack of memory.
  claim if Database.change never called {
    order.hold_until is not none and config.has_memory_for_growth returned false
  }

  if not capacity.has_memory_for(order.hold_until) { fail Refusal.queue_full }

  database.change(rules.no_caller(), (state, tx) => {
    // The store may run this more than once, and saves only one of the runs.
    claim delivery.accept.calls.size == 1
    claim succeeds == (delivery.accept returned _)
    claim every delivery.accept(_, _, _, _) returned id { succeeds and result == id }

    delivery.accept(edit state, edit tx, order, queue_capacity)
  })
}

pub fn amend(send_id: Str, amendment: Amendment) -> Reply fails Refusal {
  // The reply is 250 exactly when the change has been saved.
  claim before save_amendment(saved_id, saved) { saved_id == send_id and saved == amendment }
  claim save_amendment.calls.size == 1
  claim (succeeds and result.is_250()) == (save_amendment returned _)

  // A refusal says that nothing changed, so it's never given for a change that may be saved.
  claim if fails {
    save_amendment failed Refusal
      or any save_amendment(_, _) failed error.Error(e) { e.had_no_effect() }
  }

  save_amendment(send_id, amendment) catch error.Error(e) {
    Log.line("can't change a send: {e}")
    if e.had_no_effect() { fail Refusal.not_changed }
    return :hang_up(protocol.amendment_in_doubt)
  }

  match amendment {
    :cancel => :carry_on(protocol.send_canceled)
    :move(_) => :carry_on(protocol.send_moved)
  }
}

// Returns once the change is on disk.
fn save_amendment(send_id: Str, amendment: Amendment) {
  claim before delivery.cancel(_, _, id) { id == send_id and amendment == :cancel }
  claim before delivery.move(_, _, id, until) { id == send_id and amendment == :move(until) }
  claim Database.change.calls.size == 1
  claim succeeds == (Database.change returned _)
  claim if succeeds { delivery.cancel returned _ or delivery.move returned _ }

  database.change(rules.no_caller(), (state, tx) => {
    claim delivery.cancel.calls.size + delivery.move.calls.size == 1
    claim succeeds == (delivery.cancel returned _ or delivery.move returned _)

    tx.allow_when_full()  // Neither adds a page.
    match amendment {
      :cancel => delivery.cancel(edit state, tx, send_id)
      :move(until) => delivery.move(edit state, edit tx, send_id, until)
    }
  })
}
