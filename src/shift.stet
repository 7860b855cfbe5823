// The roster that's in use, which all connections share, and how a change of shift replaces it.
import io
import semaphore { Semaphore }
import tasks
import ./roster { BadLine, Roster }

pub shared port Shift = InUse { roster, replace }

pub type InUse { current: Frozen<Roster> }

pub fn InUse.new(take first: Roster) -> InUse { InUse { current: Frozen.of(first) } }

fn InUse.roster(self) -> Frozen<Roster> { @current }

fn InUse.replace(edit self, take next: Frozen<Roster>) { @current = next }

// Reloads take turns. Otherwise one that read the file earlier could finish later, and bring back
// an older roster.
pub shared port Reloads = Semaphore

pub fn one_at_a_time() -> Semaphore { Semaphore(1) }

pub fn read_roster(file: Path) -> Roster { roster.parse(io.read(file)) }

// Returns the number of pagers, once every connection has the new roster.
pub fn reload(file: Path) -> Size {
  // The roster is replaced exactly when this succeeds, by the whole of the one that it read.
  claim before read_roster(given) { given == file }
  claim Shift.replace.calls.size == if succeeds { 1 } else { 0 }
  claim before Shift.replace(next) {
    any read_roster(_) returned found { identical(found, next.value) }
  }

  claim if succeeds {
    any read_roster(_) returned found { result == found.attendants.size }
  }

  semaphore.with_permit(Reloads, () => {
    // Startup has emptied a pipe, so reading it again would find no pagers, or wait for ever.
    if io.stat(file)?.kind == :pipe { fail io.error(file, :not_file) }

    // A file that's too large for memory stops only this call, so that the desk can be told.
    next = tasks.isolated(() => Frozen.of(read_roster(file)))
    count = next.attendants.size
    Shift.replace(next)
    count
  })
}
