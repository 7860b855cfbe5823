// A gateway that takes pages for hotel room attendants over SNPP (RFC 1861).
import cli
import io
import net
import settings
import system
import tasks
import zone
import server/listener
import server/saved_state
import ./capacity
import ./commands { Hotel }
import ./delivery
import ./roster { Roster }
import ./shift { InUse, Reloads, Shift }
import ./state { database }
import ./talk

data Options is cli.Cli {
  listen: net.Address,  // where the front desk connects
  roster: cli.File,     // a line for each pager, with its ID and its attendant
  data: cli.File,       // the folder that holds the queue
  outbox: cli.File,     // the folder that holds an outbox for each attendant
}

fn load_roster(file: Path) -> Roster {
  shift.read_roster(file) catch e { fail settings.invalid("--roster", "{e}") }
}

fn serve(address: net.Address, hotel: Hotel, outboxes: Path) {
  has_listened = listener.serve(
    address.host,
    address.port,
    talk.options,
    port => Console.line("listening on {address.line_with_port(port)}"),
    connection => talk.handle_connection(edit connection, hotel),
    talk.send_goodbye,
    background: () => delivery.run(outboxes),
  )
  if not has_listened { tasks.quit(1) }
}

fn main() {
  system.private_file_modes()  // so that this machine's other users can't read what it saves
  options = cli.read<Options>("gateway")
  first_roster = load_roster(options.roster.path())
  queue_capacity = capacity.of_this_process()
  hotel = Hotel {
    roster_file: options.roster.path(),
    zone: zone.local(system.time_zone()),
    queue_capacity,
  }

  outboxes = options.outbox.path()
  io.make_folders(outboxes)
  with saved_state.Store = database.open_in(options.data.path(), saved_state.Options {}) {
    capacity.check_fits(database.state().pages.size(), queue_capacity)
    with Shift = InUse(first_roster), Reloads = shift.one_at_a_time() {
      database.upkeep().run(() => serve(options.listen, hotel, outboxes))
    }
  }
}
