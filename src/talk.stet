// Handles one connection: reads each of its lines, and writes the reply.
import net
import server/listener
import ./commands { Hotel, respond }
import ./draft { Draft }
import ./protocol
import ./reply { Reply }
import ./shift { Shift }

const max_line_size = 4_096

pub const options: listener.Options = listener.Options {
  idle_timeout: 5m,
  request_read_timeout: 30s,
  shutdown_timeout: 4s,
  memory_per_connection: 256 << 10,  // for a draft with the most recipients
}

pub fn handle_connection(edit connection: listener.Connection, hotel: Hotel) {
  // A client is only told 250 if that's the reply to its latest line.
  claim before listener.Connection.send(_, bytes) {
    if bytes.starts_with("250") { last respond returned reply and reply.is_250() }
  }

  claim before respond(_, _, _, given) {
    last listener.Connection.read_line returned line and line == given
  }

  // Each line goes by the roster that's in use once it has arrived.
  claim before Shift.roster() {
    listener.Connection.read_line.calls.size == Shift.roster.calls.size + 1
  }

  claim before respond(_, _, roster, _) {
    listener.Connection.read_line.calls.size == Shift.roster.calls.size
      and last Shift.roster returned in_use
      and identical(in_use.value, roster)
  }

  var draft = Draft()
  connection.send("{protocol.greeting}\r\n")
  loop {
    connection.mark_idle()  // A shutdown doesn't wait for a connection that is between commands.
    line = connection.read_line(max_line_size)
    reply = respond(edit draft, hotel, Shift.roster(), line) catch refusal {
      Reply.carry_on(refusal.reply())
    }

    match reply {
      :carry_on(text) => connection.send("{text}\r\n")
      :hang_up(text) => return connection.send("{text}\r\n")
      :list(found) => {
        for entry in found.sends {
          connection.send("{protocol.list_entry(found.describe(entry))}\r\n")
        }

        connection.send("{protocol.list_end(found.count)}\r\n")
      }
    }
  }
}

// The listener calls this when a connection ends, unless `handle_connection` returned.
pub fn send_goodbye(socket: net.Conn, reason: listener.EndReason) {
  reply = match reason {
    :idle => protocol.timed_out
    :too_long => protocol.line_too_long
    :full | :draining => protocol.unavailable
    :stopped(_) | :closed | :aborted => return
  }

  _ = Net.write(socket, "{reply}\r\n")
}
