// The words of the Simple Network Paging Protocol (RFC 1861): its commands and our replies.
// LIST, CANC, MOVE and RELO are our own.
import unicode
import zone { Zone }
import ./hold_time
import ./page { Message, PagerId }
import ./roster { BadLine }

// ## Commands

// A HOLD whose time is invalid is still a command, with no time, since refusing it bars the send.
pub type Command =
  | pager(PagerId)
  | message(Message)
  | hold(Moment?)
  | reset
  | send
  | list(text: Text)
  | amend(send_id: Text, amendment: Amendment)
  | reload
  | help
  | quit

// What can be done to a send that's waiting.
pub type Amendment = cancel | move(until: Moment)

// Whatever isn't a letter comes at or after the white space that ends the first word.
pub spec fn starts_with_plain_word(line: [u8]) -> Bool {
  words = line.trim()
  every i in 0..words.size {
    words[i].is_letter() or any j in 0..=i { words[j].is_space() }
  }
}

// Only the first four letters of a command count, in either case, so PAGE and pager are the same.
pub fn parse(line: [u8], local: Zone) -> Command fails Refusal {
  claim if succeeds { starts_with_plain_word(line) or result == :hold(none) }

  (name, argument) = cut_word(line)
  if not name.all(byte => byte.is_letter()) {
    // A desk that writes `HOLD:2701…` wants a hold. As an unknown command it would bar nothing, and
    // the page would go out at once. It can't reach the match, which ignores the rest of the word.
    if name.starts_with_no_case_ascii("HOLD") { return :hold(none) }
    fail Refusal.unknown_command
  }

  match name.first_items(4).upper_ascii().utf8_lossy() {
    "PAGE" => :pager(parse_pager(argument) else fail Refusal.invalid_pager)
    "MESS" => :message(parse_message(argument) else fail Refusal.invalid_message)
    "HOLD" => :hold(hold_time.parse(argument, local))
    "RESE" => without_argument(:reset, argument)
    "SEND" => without_argument(:send, argument)
    "LIST" => :list(unicode.trim(argument.utf8() else fail Refusal.invalid_text))
    "CANC" => :amend(parse_send_id(argument) else fail Refusal.invalid_send_id, :cancel)
    "MOVE" => {
      (id, time) = cut_word(argument)
      send_id = parse_send_id(id) else fail Refusal.invalid_send_id
      :amend(send_id, :move(hold_time.parse(time, local) else fail Refusal.invalid_time))
    }
    "RELO" => without_argument(:reload, argument)
    "HELP" => :help
    "QUIT" => without_argument(:quit, argument)
    else => fail Refusal.unknown_command
  }
}

// Returns the first word and the rest, without the spaces around them.
fn cut_word(text: [u8]) -> ([u8], [u8]) {
  words = text.trim()
  word_end = words.find_where(byte => byte.is_space()) else words.size
  (words[..word_end], words[word_end..].trim())
}

// This keeps a stray line of prose, such as "Send towels up", from acting as a command.
fn without_argument(take command: Command, argument: [u8]) -> Command fails Refusal {
  if not argument.is_empty() { fail Refusal.unwanted_argument }
  command
}

fn parse_pager(argument: [u8]) -> PagerId? { PagerId.of(try argument.utf8()) }

fn parse_message(argument: [u8]) -> Message? { Message.of(unicode.trim(try argument.utf8())) }

fn parse_send_id(argument: [u8]) -> Text? {
  [id] = argument.words().list() else return none
  try id.utf8()
}

// ## Replies

// Why a command was refused. The connection stays open after each of these.
pub table Refusal   | code: Int | reason: Str {
  unknown_command   | 500       | "Command not implemented"
  unwanted_argument | 500       | "That command takes no argument"
  message_repeated  | 503       | "Message already entered"
  hold_repeated     | 503       | "Hold time already entered"
  barred            | 503       | "A hold was refused and nothing was queued, start again"
  incomplete        | 503       | "Pager ID or message missing, start again"
  invalid_pager     | 550       | "Invalid pager ID"
  unknown_pager     | 550       | "That pager is not on the roster"
  pager_left        | 550       | "A pager has left the roster and nothing was queued, start again"
  invalid_message   | 550       | "Invalid message"
  invalid_time      | 550       | "Invalid delivery date/time"
  invalid_text      | 550       | "Invalid text to search for"
  invalid_send_id   | 550       | "Invalid send ID"
  not_waiting       | 550       | "That send is not waiting"
  too_many_pagers   | 552       | "Maximum entries exceeded"
  queue_full        | 554       | "The queue is full and nothing was queued, start again"
  not_queued        | 554       | "Message failed and nothing was queued, start again"
  not_changed       | 554       | "That could not be saved and nothing was changed"
}

pub fn Refusal.reply(self) -> Text {
  claim result.starts_with("5")

  "{@code} {@reason}"
}

pub const greeting = "220 SNPP gateway ready"
pub const goodbye = "221 OK, goodbye"

pub const pager_accepted = "250 Pager ID accepted"
pub const message_accepted = "250 Message OK"
pub const hold_accepted = "250 Delayed messaging selected"
pub const reset_done = "250 Reset OK"
pub const send_canceled = "250 Send canceled"
pub const send_moved = "250 Send moved"

pub fn send_queued(send_id: Str) -> Text { "250 Message queued {send_id}" }

pub fn list_entry(description: Str) -> Text { "214 {description}" }

pub fn list_end(count: Size) -> Text { "250 {count} waiting" }

pub fn roster_reloaded(pager_count: Size) -> Text { "250 {pager_count} pagers" }

pub fn roster_refused(bad: BadLine) -> Text { "554 Roster not reloaded, {bad}" }

pub const roster_unreadable = "554 Roster not reloaded, the file could not be read"

// The connection closes after each of these.
pub const timed_out = "421 Timeout, goodbye"
pub const line_too_long = "421 Line too long, goodbye"
pub const unavailable = "421 Gateway service unavailable, goodbye"
pub const send_in_doubt = "421 Gateway unavailable, the message may have been queued"
pub const amendment_in_doubt = "421 Gateway unavailable, the change may have been saved"

pub const help_lines: List<Text> = [
  "214 PAGE <pager ID>                adds a recipient",
  "214 MESS <message>                 gives the message",
  "214 HOLD <YYMMDDHHMMSS> [+/-HHMM]  holds it until then, for every recipient",
  "214 SEND                           queues the pages and starts again",
  "214 RESE                           starts again",
  "214 LIST [text]                    shows the waiting sends, or those with that text",
  "214 CANC <send ID>                 cancels a send that is waiting",
  "214 MOVE <send ID> <time>          gives it a new hold time, written as for HOLD",
  "214 RELO                           reads the roster again",
  "214 QUIT                           closes the connection",
  "250 End of help information",
]
