// Compares the whole server with a plain model that's written from SPEC.md and NOTES.md, and calls
// nothing of the server's.
import json
import zone
import server/scenarios { close, kill, main_host, read_file, start, wait, write_bytes }
import ./main

with scenarios

type Desk = front | back
type Pager = maria | jo | stranger
type Hold = past | one_hour | two_hours

// `repeat_hold` names the desk's hold time in another form, or a new time if it has none.
type Command = page(Pager) | message | hold(Hold) | repeat_hold | invalid_hold | send | reset

type Step =
  | enter(Desk, Command)
  | page_room(Desk, Pager, Hold?)
  | pass_an_hour
  | crash
  | jam_or_mend  // Pages only build up in a line while its outbox can't be written.

type Steps = List<Step> where it.size <= 30

type Bar = open | until_corrected | until_forgotten

data Entries {
  pagers: Set<Pager> = Set(),
  message: Text? = none,
  hold_until: Moment? = none,
  bar: Bar = :open,
}

data Sent { pager: Pager, message: Text, due: Moment }

data Model {
  now: Moment,  // as of the step that's being taken, in whole seconds
  is_jammed: Bool = false,
  desks: Map<Desk, Entries> = Map(),
  held: List<Sent> = [],
  in_line: List<Sent> = [],
  delivered: List<Sent> = [],
}

// Ten minutes short, so that a hold only ends while an hour passes, and not during the other steps.
fn Hold.end(self, now: Moment) -> Moment {
  match self {
    :past => now - 70m
    :one_hour => now + 50m
    :two_hours => now + 110m
  }
}

fn Model.repeated_hold(self, desk: Desk) -> Moment {
  @desks.get(desk)?.hold_until else Hold.one_hour.end(@now)
}

// This and `Model.enter` return the code of the reply.
fn Entries.hold(edit self, until: Moment) -> Text {
  if @hold_until is some(entered) and entered != until {
    @bar = :until_forgotten
    return "503"
  }

  @hold_until = until
  if @bar is :until_corrected { @bar = :open }
  "250"
}

fn Model.enter(edit self, desk: Desk, command: Command, message: Str) -> Text {
  repeated = @repeated_hold(desk)
  edit entries = @desks.get_or_insert(desk, Entries {})
  match command {
    :page(:stranger) => return "550"
    :page(pager) => _ = entries.pagers.add(pager)
    :message if entries.message is not none => return "503"
    :message => entries.message = message
    :hold(hold) => return entries.hold(hold.end(@now))
    :repeat_hold => return entries.hold(repeated)
    :invalid_hold => {
      entries.bar = if entries.hold_until is none { :until_corrected } else { :until_forgotten }
      return "550"
    }
    :reset => entries = Entries {}
    :send => {
      Entries { pagers, message: entered, hold_until, bar } = replace(edit entries, Entries {})
      text = entered else return "503"
      if pagers.is_empty() or bar is not :open { return "503" }
      for pager in pagers {
        @held.push(Sent { pager, message: text, due: hold_until else @now })
      }
    }
  }

  "250"
}

// Does what the server should have done by now. The sort keeps ties in the order they were sent.
fn Model.catch_up(edit self) {
  now = Moment.from_seconds(Clock.now().seconds())
  @now = now
  @in_line += @held.filter(sent => sent.due <= now).sorted_by(sent => sent.due)
  @held.retain(sent => sent.due > now)
  if not @is_jammed { @delivered += replace(edit @in_line, []) }
}

fn Model.outbox(self, pager: Pager) -> List<Text> {
  @delivered.filter(sent => sent.pager == pager).map(sent => sent.message)
}

fn real_outbox(pager: Pager) -> List<Text> {
  lines = (read_file("outbox/{pager.name}.jsonl") else "").lines()
  lines.map(line => json.parse(line).at("message").text())
}

// Gives the command to the server and to the model, and compares their replies.
fn enter_in_both(edit model: Model, desk: Desk, command: Command, message: Str) {
  line = match command {
    :page(pager) => "PAGE {pager.name}"
    :message => "MESS {message}"
    :hold(hold) => "HOLD {zone.format("%y%m%d%H%M%S", hold.end(model.now))}"
    :repeat_hold => "HOLD {zone.format("%y%m%d%H%M%S", model.repeated_hold(desk) - 6h)} -0600"
    :invalid_hold => "HOLD soon"
    :send => "SEND"
    :reset => "RESE"
  }

  replies = write_bytes(desk.name, "{line}\r\n", 1s).bytes().utf8_lossy().lines()
  expect replies.last()?.first_bytes(3) == model.enter(desk, command, message)
}

fn hang_up_all(edit model: Model) {
  for desk, _ in model.desks { close(desk.name) }
  model.desks.clear()
}

fn take_step(edit model: Model, step: Step, message: Str) {
  match step {
    :enter(desk, command) => enter_in_both(edit model, desk, command, message)
    :page_room(desk, pager, hold) => {
      if hold is some(delay) { enter_in_both(edit model, desk, :hold(delay), message) }
      for command in [Command.page(pager), :message, :send] {
        enter_in_both(edit model, desk, command, message)
      }
    }
    :pass_an_hour => {
      hang_up_all(edit model)
      wait(1h, jumps: 2)
    }
    :crash => {
      kill()
      hang_up_all(edit model)
      start([])
    }
    :jam_or_mend => {
      model.is_jammed = not model.is_jammed
      denied: List<Text> = if model.is_jammed {
        ["outbox/maria.jsonl", "outbox/jo.jsonl"]
      } else {
        []
      }

      main_host().edit_disk(disk => { disk.denied = denied })
      if not model.is_jammed { wait(13s) }  // until the next try
    }
  }
}

fn compare_with_model(steps: [Step]) {
  arguments = "--listen 127.0.0.1:8090 --roster roster.txt --data data --outbox outbox"
  files = [("roster.txt", "maria maria\njo jo\n".bytes)]
  scenarios.run(main.main, settings: arguments.words().list(), files: files, () => {
    var model = Model { now: Moment.epoch() }
    model.catch_up()
    for number, step in steps {
      // The numbers count down, so that sorting the messages doesn't put them in order.
      take_step(edit model, step, "Room {99 - number}")
      wait(100ms)
      model.catch_up()
      for pager in Pager.all { expect real_outbox(pager) == model.outbox(pager) }
    }
  })
}

test "the replies and the outboxes agree with the model" (steps: Steps) {
  set_time_limit(120s)
  compare_with_model(steps)
}

test "they agree when every page has to wait in line" (steps: Steps) {
  set_time_limit(120s)
  compare_with_model(
    [Step.jam_or_mend] + steps.filter(it => it is not :jam_or_mend) + [:jam_or_mend]
  )
}

test "they agree on a send after any three holds, and on the next room's" {
  set_time_limit(120s)
  holds: List<Command> = [:hold(:past), :hold(:one_hour), :repeat_hold, :invalid_hold]
  steps = List.filled_by(3, _ => Step.enter(:front, holds[each(0..4)]))
  compare_with_model(
    steps + [:page_room(:front, :maria, none), :page_room(:front, :jo, none), :pass_an_hour]
  )
}

test "a released page goes behind the pages that are in line, and ahead of later ones" {
  compare_with_model([
    :jam_or_mend,
    :page_room(:front, :maria, :two_hours),
    :page_room(:front, :maria, :one_hour),
    :page_room(:back, :maria, :one_hour),
    :page_room(:front, :maria, none),
    :page_room(:front, :maria, :past),
    :pass_an_hour,
    :page_room(:back, :maria, none),
    :crash,
    :pass_an_hour,
    :page_room(:front, :maria, none),
    :jam_or_mend,
  ])
}
