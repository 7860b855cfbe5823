// Chooses what to do for one line from a desk.
import cores
import zone { Zone }
import server/saved_state { Database }
import ./capacity { Capacity }
import ./draft { Draft }
import ./listing
import ./protocol { Command, Refusal }
import ./reloading { reload }
import ./reply { Reply }
import ./roster { Roster }
import ./saving { amend, send }
import ./state { database }

// What the gateway learns about the hotel and its machine at startup.
pub data Hotel { roster_file: Path, zone: Zone, queue_capacity: Capacity }

// What a command has to do to the draft, and when it has to be accepted.
spec fn is_obeyed(
  command: Command,
  roster: Roster,
  before: Draft,
  after: Draft,
  is_accepted: Bool,
) -> Bool {
  match command {
    :pager(pager) if before.can_add(roster, pager) => is_accepted and after.has_added(before, pager)
    :message(message) if before.message is none => is_accepted
      and after.pagers == before.pagers
      and after.message == message
      and after.hold_until == before.hold_until
      and after.is_barred == before.is_barred
    :pager(_) | :message(_) => not is_accepted and after == before
    :hold(until) => is_accepted == before.can_hold(until) and after == before.after_hold(until)
    :reset => is_accepted and after.is_empty()
    :send => after.is_empty()  // Even if it's refused, the next room's page inherits nothing.
    :list(_) | :amend(_, _) | :reload | :help | :quit => after == before
  }
}

pub fn respond(edit draft: Draft, hotel: Hotel, roster: Roster, line: [u8]) -> Reply fails Refusal {
  // The line is read once, and the draft holds just what has been accepted.
  claim protocol.parse.calls.size == 1
  claim before protocol.parse(parsed, _) { parsed == line }
  claim every protocol.parse(_, _) returned command {
    is_obeyed(command, roster, old draft, draft, succeeds and result.is_250())
  }

  claim if protocol.parse failed { fails and draft == old draft }

  // A line is refused unless its first word is all letters, so nothing else in it is ever ignored.
  claim if succeeds { protocol.starts_with_plain_word(line) }

  // SEND sends what was entered, once, if it's complete, isn't barred and has no pager that's off
  // the roster. Nothing else sends.
  claim before send(order, queue_capacity) {
    protocol.parse returned :send
      and order.is_from(old draft, roster)
      and queue_capacity == hotel.queue_capacity
  }

  claim send.calls.size <= 1
  claim after protocol.parse(_, _) returned :send {
    if (old draft).can_send(roster) { send called } else { send never called }
  }

  // A barred draft is never sent, even by a call that goes on to panic.
  claim before send(_, _) { not (old draft).is_barred }

  // The reply to SEND is the one that `send` gave.
  claim every send(_, _) returned reply { succeeds and result == reply }
  claim if succeeds { send returned _ or not protocol.parse returned :send }

  // CANC and MOVE do what they say, once, and get the reply for that. Nothing else amends a send.
  claim before amend(send_id, amendment) {
    last protocol.parse returned command and command == :amend(send_id, amendment)
  }

  claim amend.calls.size <= 1
  claim every amend(_, _) returned reply { succeeds and result == reply }
  claim after protocol.parse(_, _) returned :amend(_, _) { amend called }
  claim if amend failed { fails }

  // RELO reloads from the hotel's file, once, and gets the reply for that. Nothing else reloads.
  claim before reload(file) {
    protocol.parse returned :reload and file == hotel.roster_file
  }

  claim reload.calls.size <= 1
  claim every reload(_) returned reply { succeeds and result == reply }
  claim after protocol.parse(_, _) returned :reload {
    reload called and Database.change never called
  }

  match protocol.parse(line, hotel.zone) {
    :pager(pager) => {
      draft.add_pager(roster, pager)
      :carry_on(protocol.pager_accepted)
    }
    :message(message) => {
      draft.set_message(message)
      :carry_on(protocol.message_accepted)
    }
    :hold(until) => {
      draft.set_hold(until)
      :carry_on(protocol.hold_accepted)
    }
    :reset => {
      draft.reset()
      :carry_on(protocol.reset_done)
    }
    :send => send(draft.take_order(roster), hotel.queue_capacity)
    :list(text) => list(text)
    :amend(send_id, amendment) => amend(send_id, amendment)
    :reload => reload(hotel.roster_file)
    :help => :carry_on(protocol.help_lines.join("\r\n"))
    :quit => :hang_up(protocol.goodbye)
  }
}

fn list(text: Str) -> Reply {
  claim Database.change never called

  // A search of a full queue is long enough to hold up deliveries, if it never gave way to them.
  (snapshot, now) = (database.state(), Clock.now())
  found = cores.compute(() => listing.find(snapshot, text, now))
    else return :hang_up(protocol.unavailable)
  :list(found)
}
