// Handles one connection. A send is accepted only once its pages are safely on disk.
import cores
import error
import net
import zone { Zone }
import server/config
import server/listener
import server/rules
import server/saved_state { Database }
import ./capacity { Capacity }
import ./delivery
import ./draft { Draft, Order }
import ./listing { Listing }
import ./protocol { Amendment, Command, Refusal }
import ./roster { BadLine, Roster }
import ./shift { Shift }
import ./state { database }

const max_line_size = 4_096

pub const options: listener.Options = listener.Options {
  idle_timeout: 5m,
  request_read_timeout: 30s,
  shutdown_timeout: 4s,
  memory_per_connection: 256 << 10,  // for a draft with the most recipients
}

// What the gateway learns about the hotel and its machine at startup.
pub data Hotel { roster_file: Path, zone: Zone, queue_capacity: Capacity }

// A reply, and whether the connection closes after it. It stays open after a list.
type Reply = carry_on(Text) | hang_up(Text) | list(Listing)

spec fn Reply.is_250(self) -> Bool {
  match self {
    :carry_on(text) | :hang_up(text) => text.starts_with("250")
    :list(_) => true
  }
}

pub fn handle_connection(edit connection: listener.Connection, hotel: Hotel) {
  // A client is only told 250 if that's the reply to its latest line.
  claim before listener.Connection.send(_, bytes) {
    if bytes.starts_with("250") { last respond returned reply and reply.is_250() }
  }

  claim before respond(_, _, _, given) {
    last listener.Connection.read_line returned line and line == given
  }

  // Each line goes by the roster that's in use once it has arrived.
  claim before Shift.roster() {
    listener.Connection.read_line.calls.size == Shift.roster.calls.size + 1
  }

  claim before respond(_, _, roster, _) {
    listener.Connection.read_line.calls.size == Shift.roster.calls.size
      and last Shift.roster returned in_use
      and identical(in_use.value, roster)
  }

  var draft = Draft()
  connection.send("{protocol.greeting}\r\n")
  loop {
    connection.mark_idle()  // A shutdown doesn't wait for a connection that is between commands.
    line = connection.read_line(max_line_size)
    reply = respond(edit draft, hotel, Shift.roster(), line) catch refusal {
      Reply.carry_on(refusal.reply())
    }

    match reply {
      :carry_on(text) => connection.send("{text}\r\n")
      :hang_up(text) => return connection.send("{text}\r\n")
      :list(found) => {
        for entry in found.sends {
          connection.send("{protocol.list_entry(found.describe(entry))}\r\n")
        }

        connection.send("{protocol.list_end(found.count)}\r\n")
      }
    }
  }
}

// What a command has to do to the draft, and when it has to be accepted.
spec fn is_obeyed(
  command: Command,
  roster: Roster,
  before: Draft,
  after: Draft,
  is_accepted: Bool,
) -> Bool {
  match command {
    :pager(pager) if before.can_add(roster, pager) => is_accepted and after.has_added(before, pager)
    :message(message) if before.message is none => is_accepted
      and after.pagers == before.pagers
      and after.message == message
      and after.hold_until == before.hold_until
      and after.is_barred == before.is_barred
    :pager(_) | :message(_) => not is_accepted and after == before
    :hold(until) => is_accepted == before.can_hold(until) and after == before.after_hold(until)
    :reset => is_accepted and after.is_empty()
    :send => after.is_empty()
    :list(_) | :amend(_, _) | :reload | :help | :quit => after == before
  }
}

fn respond(edit draft: Draft, hotel: Hotel, roster: Roster, line: [u8]) -> Reply fails Refusal {
  // The line is read once, and the draft holds just what has been accepted.
  claim protocol.parse.calls.size == 1
  claim before protocol.parse(parsed, _) { parsed == line }
  claim every protocol.parse(_, _) returned command {
    is_obeyed(command, roster, old draft, draft, succeeds and result.is_250())
  }

  claim if protocol.parse failed { fails and draft == old draft }

  // A line is refused unless its first word is all letters, so nothing else in it is ever ignored.
  claim if succeeds { protocol.starts_with_plain_word(line) }

  // SEND sends what was entered, once, if it's complete, isn't barred and has no pager that's off
  // the roster. Nothing else sends.
  claim before send(order, queue_capacity) {
    protocol.parse returned :send
      and order.is_from(old draft, roster)
      and queue_capacity == hotel.queue_capacity
  }

  claim send.calls.size <= 1
  claim after protocol.parse(_, _) returned :send {
    if (old draft).can_send(roster) { send called } else { send never called }
  }

  // A refused HOLD never leaves a draft that SEND would send.
  claim if protocol.parse returned :hold(_) and fails { draft.is_barred }
  claim before send(_, _) { not (old draft).is_barred }

  // The reply to SEND is the one that `send` gave.
  claim every send(_, _) returned reply { succeeds and result == reply }
  claim if succeeds { send returned _ or not protocol.parse returned :send }

  // CANC and MOVE do what they say, once, and get the reply for that. Nothing else amends a send.
  claim before amend(send_id, amendment) {
    last protocol.parse returned command and command == :amend(send_id, amendment)
  }

  claim amend.calls.size <= 1
  claim every amend(_, _) returned reply { succeeds and result == reply }
  claim after protocol.parse(_, _) returned :amend(_, _) { amend called }
  claim if amend failed { fails }

  // RELO reloads from the hotel's file, once, and gets the reply for that. Nothing else reloads.
  claim before reload(file) {
    protocol.parse returned :reload and file == hotel.roster_file
  }

  claim reload.calls.size <= 1
  claim every reload(_) returned reply { succeeds and result == reply }
  claim after protocol.parse(_, _) returned :reload {
    reload called and Database.change never called
  }

  // Whatever becomes of a SEND or a RESE, the next room's page inherits nothing.
  claim if protocol.parse returned :send | :reset { draft.is_empty() }

  match protocol.parse(line, hotel.zone) {
    :pager(pager) => {
      draft.add_pager(roster, pager)
      :carry_on(protocol.pager_accepted)
    }
    :message(message) => {
      draft.set_message(message)
      :carry_on(protocol.message_accepted)
    }
    :hold(until) => {
      draft.set_hold(until)
      :carry_on(protocol.hold_accepted)
    }
    :reset => {
      draft.reset()
      :carry_on(protocol.reset_done)
    }
    :send => send(draft.take_order(roster), hotel.queue_capacity)
    :list(text) => list(text)
    :amend(send_id, amendment) => amend(send_id, amendment)
    :reload => reload(hotel.roster_file)
    :help => :carry_on(protocol.help_lines.join("\r\n"))
    :quit => :hang_up(protocol.goodbye)
  }
}

fn send(order: Order, queue_capacity: Capacity) -> Reply fails Refusal {
  // The order is saved at most once, and the reply is 250 exactly when it has been.
  claim before save(saved, given) { saved == order and given == queue_capacity }
  claim save.calls.size == 1
  claim (succeeds and result.is_250()) == (save returned _)
  claim every save(_, _) returned id { succeeds and result == :carry_on("250 Message queued {id}") }

  // A refusal says that nothing was queued, so it's never given for a change that may be saved.
  claim if fails {
    save failed Refusal or any save(_, _) failed error.Error(e) { e.had_no_effect() }
  }

  send_id = save(order, queue_capacity) catch error.Error(e) {
    Log.line("can't queue a page: {e}")
    if e.had_no_effect() { fail Refusal.not_queued }
    return :hang_up(protocol.send_in_doubt)
  }

  :carry_on(protocol.send_queued(send_id))
}

// Returns the send's id once its pages are on disk.
fn save(order: Order, queue_capacity: Capacity) -> Text {
  claim before delivery.accept(_, _, accepted, given) {
    accepted == order and given == queue_capacity
  }

  claim Database.change.calls.size <= 1
  claim succeeds == (Database.change returned _)
  claim if succeeds {
    any delivery.accept(_, _, _, _) returned id { result == id }
  }

  // Only a send with a hold is kept from the store, and only for lack of memory.
  claim if Database.change never called {
    order.hold_until is not none and config.has_memory_for_growth returned false
  }

  if not capacity.has_memory_for(order.hold_until) { fail Refusal.queue_full }

  database.change(rules.no_caller(), (state, tx) => {
    // The store may run this more than once, and saves only one of the runs.
    claim delivery.accept.calls.size == 1
    claim succeeds == (delivery.accept returned _)
    claim every delivery.accept(_, _, _, _) returned id { succeeds and result == id }

    delivery.accept(edit state, edit tx, order, queue_capacity)
  })
}

fn list(text: Str) -> Reply {
  claim Database.change never called

  // A search of a full queue is long enough to hold up deliveries, if it never gave way to them.
  (snapshot, now) = (database.state(), Clock.now())
  found = cores.compute(() => listing.find(snapshot, text, now))
    else return :hang_up(protocol.unavailable)
  :list(found)
}

fn amend(send_id: Str, amendment: Amendment) -> Reply fails Refusal {
  // The reply is 250 exactly when the change has been saved.
  claim before save_amendment(saved_id, saved) { saved_id == send_id and saved == amendment }
  claim save_amendment.calls.size == 1
  claim (succeeds and result.is_250()) == (save_amendment returned _)

  // A refusal says that nothing changed, so it's never given for a change that may be saved.
  claim if fails {
    save_amendment failed Refusal
      or any save_amendment(_, _) failed error.Error(e) { e.had_no_effect() }
  }

  save_amendment(send_id, amendment) catch error.Error(e) {
    Log.line("can't change a send: {e}")
    if e.had_no_effect() { fail Refusal.not_changed }
    return :hang_up(protocol.amendment_in_doubt)
  }

  match amendment {
    :cancel => :carry_on(protocol.send_canceled)
    :move(_) => :carry_on(protocol.send_moved)
  }
}

// Returns once the change is on disk.
fn save_amendment(send_id: Str, amendment: Amendment) {
  claim before delivery.cancel(_, _, id) { id == send_id and amendment == :cancel }
  claim before delivery.move(_, _, id, until) { id == send_id and amendment == :move(until) }
  claim Database.change.calls.size == 1
  claim succeeds == (Database.change returned _)
  claim if succeeds { delivery.cancel returned _ or delivery.move returned _ }

  database.change(rules.no_caller(), (state, tx) => {
    claim delivery.cancel.calls.size + delivery.move.calls.size == 1
    claim succeeds == (delivery.cancel returned _ or delivery.move returned _)

    tx.allow_when_full()  // Neither adds a page.
    match amendment {
      :cancel => delivery.cancel(edit state, tx, send_id)
      :move(until) => delivery.move(edit state, edit tx, send_id, until)
    }
  })
}

fn reload(file: Path) -> Reply {
  // The reply is 250 if the roster was replaced, and otherwise 554. Both leave the connection open.
  claim before shift.reload(given) { given == file }
  claim shift.reload.calls.size == 1
  claim every shift.reload(_) returned pagers { result == :carry_on("250 {pagers} pagers") }
  claim if shift.reload failed { result is :carry_on(text) and text.starts_with("554") }

  // A desk that isn't told 250 has changed nobody's roster.
  claim if not result.is_250() { Shift.replace never called }

  count = shift.reload(file) catch e {
    Log.line("can't reload the roster: {e}")
    return match e {
      BadLine(bad) => :carry_on(protocol.roster_refused(bad))
      else => :carry_on(protocol.roster_unreadable)
    }
  }

  Log.line("reloaded the roster: {count} pagers")
  :carry_on(protocol.roster_reloaded(count))
}

// The listener calls this when a connection ends, unless `handle_connection` returned.
pub fn send_goodbye(socket: net.Conn, reason: listener.EndReason) {
  reply = match reason {
    :idle => protocol.timed_out
    :too_long => protocol.line_too_long
    :full | :draining => protocol.unavailable
    :stopped(_) | :closed | :aborted => return
  }

  _ = Net.write(socket, "{reply}\r\n")
}
