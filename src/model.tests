// Compares the whole server with a plain model that's written from SPEC.md and NOTES.md, and calls
// nothing of the server's.
import json
import zone
import server/scenarios { close, kill, start, wait, write_bytes, write_file }
import ./scenes/helpers { block_outbox, mend_outbox, outbox, with_server }

with scenarios

type Desk = front | back
type Pager = maria | jo | stranger
type Hold = past | one_hour | two_hours

// `repeat_hold` names the desk's hold time in another form, or a new time if it has none.
type Command = page(Pager) | message | hold(Hold) | repeat_hold | invalid_hold | send | reset

type Age = Int where 0 <= it <= 3  // how many sends have been accepted since the one that's meant
type NewTime = fresh(Hold) | same_as(Age)

// The attendant who has each pager, if anyone does. Pagers are named for the morning shift.
table Shift | maria: Str | jo: Str | stranger: Str {
  morning   | "maria"    | "jo"    | ""
  evening   | "jo"       | "maria" | "maria"
  night     | "jo"       | ""      | ""
}

fn Shift.attendants(self) -> Map<Pager, Text> {
  all: List<(Pager, Text)> = [(:maria, @maria), (:jo, @jo), (:stranger, @stranger)]
  Map.of_pairs(all.filter(((_, attendant)) => not attendant.is_empty()))
}

data RosterFile { shift: Shift = :morning, ends_badly: Bool = false }

fn RosterFile.contents(self) -> Text {
  lines = @shift.attendants().map((pager, attendant) => "{pager.name} {attendant}\n")
  lines.join("") + if @ends_badly { "oops\n" } else { "" }
}

type Step =
  | enter(Desk, Command)
  | page_room(Desk, Pager, Hold?)
  | cancel(Desk, Age)
  | move(Desk, Age, NewTime)
  | list(Desk, digit: Age?)
  | edit_roster(RosterFile)
  | reload(Desk, after_writing: Shift?)
  | pass_an_hour
  | crash
  | jam_or_mend  // Pages only build up in a line while its outbox can't be written.

type Steps = List<Step> where it.size <= 30

type Bar = open | until_corrected | until_forgotten

data Entries {
  pagers: Set<Pager> = Set(),
  message: Text? = none,
  hold_until: Moment? = none,
  bar: Bar = :open,
}

data Sent { send: Int, pager: Pager, attendant: Text, message: Text, due: Moment }

data Model {
  now: Moment,  // as of the step that's being taken, in whole seconds
  is_jammed: Bool = false,
  file: RosterFile = RosterFile {},
  shift: Shift = :morning,
  desks: Map<Desk, Entries> = Map(),
  ids: List<Text> = [],  // from the server's replies. A send's number is its position here.
  held: List<Sent> = [],
  in_line: List<Sent> = [],
  delivered: List<Sent> = [],
}

// Ten minutes short, so that a hold only ends while an hour passes, and not during the other steps.
fn Hold.end(self, now: Moment) -> Moment {
  match self {
    :past => now - 70m
    :one_hour => now + 50m
    :two_hours => now + 110m
  }
}

fn Model.repeated_hold(self, desk: Desk) -> Moment {
  @desks.get(desk)?.hold_until else Hold.one_hour.end(@now)
}

// This and `Model.enter` return the code of the reply.
fn Entries.hold(edit self, until: Moment) -> Text {
  if @hold_until is some(entered) and entered != until {
    @bar = :until_forgotten
    return "503"
  }

  @hold_until = until
  if @bar is :until_corrected { @bar = :open }
  "250"
}

fn Model.enter(edit self, desk: Desk, command: Command, message: Str) -> Text {
  repeated = @repeated_hold(desk)
  roster = @shift.attendants()
  edit entries = @desks.get_or_insert(desk, Entries {})
  match command {
    :page(pager) if not roster.has(pager) => return "550"
    :page(pager) => _ = entries.pagers.add(pager)
    :message if entries.message is not none => return "503"
    :message => entries.message = message
    :hold(hold) => return entries.hold(hold.end(@now))
    :repeat_hold => return entries.hold(repeated)
    :invalid_hold => {
      entries.bar = if entries.hold_until is none { :until_corrected } else { :until_forgotten }
      return "550"
    }
    :reset => entries = Entries {}
    :send => {
      Entries { pagers, message: entered, hold_until, bar } = replace(edit entries, Entries {})
      text = entered else return "503"
      if pagers.is_empty() or bar is not :open { return "503" }
      due = hold_until else @now
      var pages = List<Sent>()
      for pager in pagers {
        attendant = roster.get(pager) else return "550"
        pages.push(Sent { send: @ids.size, pager, attendant, message: text, due })
      }

      @held += pages.sorted_by(sent => sent.pager.name)
    }
  }

  "250"
}

fn Model.send_aged(self, age: Age) -> Int { @ids.size - 1 - age }

fn Model.id_of(self, send: Int) -> Text { @ids.get(send) else "unknown" }

// This is none unless the send is waiting.
fn Model.hold_of(self, send: Int) -> Moment? { @held.first_where(sent => sent.send == send)?.due }

// Returns a line for each waiting send, as `summary` would, and then the last line.
fn Model.list(self, text: Str) -> List<Text> {
  found = @held.filter(sent => sent.message.contains(text)).sorted_by(sent => sent.due)
  var lines = found.map(sent => {
    pagers = found
      .filter(other => other.send == sent.send)
      .map(other => ("{other.pager.name}", other.attendant))
    "{@id_of(sent.send)} {sent.message} {sent.due} {pagers.sorted()}"
  })

  lines.dedup()
  lines + ["250 {lines.size} waiting"]
}

data Listed is json.Json { send: Text, message: Text, held_until: Moment, pagers: Map<Text, Text> }

fn summary(line: Str) -> Text {
  entry = json.decode<Listed>(line.strip_prefix("214 ") else return line)
  "{entry.send} {entry.message} {entry.held_until} {entry.pagers.map((pager, attendant) => (pager, attendant))}"
}

// Does what the server should have done by now. The sort keeps ties in the order they were sent.
fn Model.catch_up(edit self) {
  now = Moment.from_seconds(Clock.now().seconds())
  @now = now
  @in_line += @held.filter(sent => sent.due <= now).sorted_by(sent => sent.due)
  @held.retain(sent => sent.due > now)
  if not @is_jammed { @delivered += replace(edit @in_line, []) }
}

fn Model.outbox(self, attendant: Str) -> List<Text> {
  @delivered
    .filter(sent => sent.attendant == attendant)
    .map(sent => "{sent.pager.name} {sent.message}")
}

// Returns the lines of the reply, without any greeting.
fn ask(edit model: Model, desk: Desk, line: Str) -> List<Text> {
  _ = model.desks.get_or_insert(desk, Entries {})
  replies = write_bytes(desk.name, "{line}\r\n", 1s).bytes().utf8_lossy().lines()
  replies.filter(reply => not reply.starts_with("220")).map(reply => "{reply}")
}

// Gives the command to the server and to the model, and compares their replies.
fn enter_in_both(edit model: Model, desk: Desk, command: Command, message: Str) {
  line = match command {
    :page(pager) => "PAGE {pager.name}"
    :message => "MESS {message}"
    :hold(hold) => "HOLD {zone.format("%y%m%d%H%M%S", hold.end(model.now))}"
    :repeat_hold => "HOLD {zone.format("%y%m%d%H%M%S", model.repeated_hold(desk) - 6h)} -0600"
    :invalid_hold => "HOLD soon"
    :send => "SEND"
    :reset => "RESE"
  }

  [reply] = ask(edit model, desk, line) else panic("a command gets one line")
  expect reply.first_bytes(3) == model.enter(desk, command, message)
  if reply.strip_prefix("250 Message queued ") is some(id) { model.ids.push(id) }
}

// `until` is none to cancel the send.
fn amend_in_both(edit model: Model, desk: Desk, age: Age, until: Moment?) {
  send = model.send_aged(age)
  line = match until {
    some(time) => "MOVE {model.id_of(send)} {zone.format("%y%m%d%H%M%S", time)}"
    none => "CANC {model.id_of(send)}"
  }

  [reply] = ask(edit model, desk, line) else panic("a command gets one line")
  expect reply.first_bytes(3) == if model.hold_of(send) is none { "550" } else { "250" }
  model.held = model.held.filter_map(sent => {
    if sent.send == send { Sent { ..sent, due: try until } } else { sent }
  })
}

fn write_roster(edit model: Model, file: RosterFile) {
  write_file("roster.txt", file.contents())
  model.file = file
}

fn reload_in_both(edit model: Model, desk: Desk) {
  [reply] = ask(edit model, desk, "RELO") else panic("a command gets one line")
  count = model.file.shift.attendants().size
  if model.file.ends_badly {
    expect reply.starts_with("554 ") and reply.contains("line {count + 1}")
  } else {
    expect reply == "250 {count} pagers"
    model.shift = model.file.shift
  }
}

fn hang_up_all(edit model: Model) {
  for desk, _ in model.desks { close(desk.name) }
  model.desks.clear()
}

fn take_step(edit model: Model, step: Step, message: Str) {
  match step {
    :enter(desk, command) => enter_in_both(edit model, desk, command, message)
    :page_room(desk, pager, hold) => {
      if hold is some(delay) { enter_in_both(edit model, desk, :hold(delay), message) }
      for command in [Command.page(pager), :message, :send] {
        enter_in_both(edit model, desk, command, message)
      }
    }
    :cancel(desk, age) => amend_in_both(edit model, desk, age, none)
    :move(desk, age, new_time) => {
      until = match new_time {
        :fresh(hold) => hold.end(model.now)
        :same_as(other) => model.hold_of(model.send_aged(other)) else Hold.one_hour.end(model.now)
      }

      amend_in_both(edit model, desk, age, until)
    }
    :list(desk, digit) => {
      text = digit.map(it => "{it + 6}") else ""
      expect ask(edit model, desk, "LIST {text}").map(line => summary(line)) == model.list(text)
    }
    :edit_roster(file) => write_roster(edit model, file)
    :reload(desk, after_writing) => {
      if after_writing is some(shift) { write_roster(edit model, RosterFile { shift }) }
      reload_in_both(edit model, desk)
    }
    :pass_an_hour => {
      hang_up_all(edit model)
      wait(1h, jumps: 2)
    }
    :crash => {
      kill()
      hang_up_all(edit model)

      // It can't start on a bad one.
      write_roster(edit model, RosterFile { shift: model.file.shift })
      model.shift = model.file.shift
      start([])
    }
    :jam_or_mend => {
      model.is_jammed = not model.is_jammed
      for attendant in ["maria", "jo"] {
        if model.is_jammed { block_outbox(attendant, :denied) } else { mend_outbox(attendant) }
      }

      if not model.is_jammed { wait(13s) }  // until the next try
    }
  }
}

fn compare_with_model(steps: [Step]) {
  with_server("maria maria\njo jo\n", () => {
    var model = Model { now: Moment.epoch() }
    model.catch_up()
    for number, step in steps {
      // The numbers count down, so that sorting the messages doesn't put them in order.
      take_step(edit model, step, "Room {99 - number}")
      wait(100ms)
      model.catch_up()
      for pager in Pager.all { expect outbox(pager.name) == model.outbox(pager.name) }
    }
  })
}

test "the replies and the outboxes agree with the model" (steps: Steps) {
  set_time_limit(120s)
  compare_with_model(steps)
}

test "the model agrees when every page has to wait in line" (steps: Steps) {
  set_time_limit(120s)
  compare_with_model(
    [Step.jam_or_mend] + steps.filter(it => it is not :jam_or_mend) + [:jam_or_mend]
  )
}

test "the model agrees when there are sends to move and cancel from the start" (steps: Steps) {
  set_time_limit(120s)
  held: List<Step> = [
    :page_room(:front, :maria, :two_hours),
    :enter(:back, :page(:jo)),
    :page_room(:back, :maria, :one_hour),
    :page_room(:front, :maria, :one_hour),
  ]

  compare_with_model(
    held + steps + [:list(:front, none), :pass_an_hour, :list(:back, none), :pass_an_hour]
  )
}

test "the model agrees on a send after any three holds, and on the next room's" {
  set_time_limit(120s)
  holds: List<Command> = [:hold(:past), :hold(:one_hour), :repeat_hold, :invalid_hold]
  steps = List.filled_by(3, _ => Step.enter(:front, holds[each(0..4)]))
  compare_with_model(
    steps + [:page_room(:front, :maria, none), :page_room(:front, :jo, none), :pass_an_hour]
  )
}

test "the model agrees when the shift changes twice during a send, and again while it's held" {
  set_time_limit(120s)
  compare_with_model([
    :enter(:front, :page(:jo)),
    :reload(:back, each(Shift.all)),
    :enter(:front, :page(:stranger)),
    :edit_roster(RosterFile { shift: each(Shift.all), ends_badly: each(true, false) }),
    :reload(:front, none),
    :page_room(:front, :maria, :one_hour),
    :reload(:back, :night),
    :list(:back, none),
    :pass_an_hour,
  ])
}

test "a released page goes behind the pages that are in line, and ahead of later ones" {
  compare_with_model([
    :jam_or_mend,
    :page_room(:front, :maria, :two_hours),
    :page_room(:front, :maria, :one_hour),
    :page_room(:back, :maria, :one_hour),
    :page_room(:front, :maria, none),
    :page_room(:front, :maria, :past),
    :pass_an_hour,
    :page_room(:back, :maria, none),
    :crash,
    :pass_an_hour,
    :page_room(:front, :maria, none),
    :jam_or_mend,
  ])
}
