// Answers RELO, and logs how it went.
import ./protocol
import ./reply { Reply }
import ./roster { BadLine }
import ./shift { Shift }

pub fn reload(file: Path) -> Reply {
  // The reply is 250 if the roster was replaced, and otherwise 554. Both leave the connection open.
  claim before shift.reload(given) { given == file }
  claim shift.reload.calls.size == 1
  claim every shift.reload(_) returned pagers { result == :carry_on("250 {pagers} pagers") }
  claim if shift.reload failed { result is :carry_on(text) and text.starts_with("554") }

  // A desk that isn't told 250 has changed nobody's roster.
  claim if not result.is_250() { Shift.replace never called }

  count = shift.reload(file) catch e {
    Log.line("can't reload the roster: {e}")
    return match e {
      BadLine(bad) => :carry_on(protocol.roster_refused(bad))
      else => :carry_on(protocol.roster_unreadable)
    }
  }

  Log.line("reloaded the roster: {count} pagers")
  :carry_on(protocol.roster_reloaded(count))
}
