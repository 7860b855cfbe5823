// Compares the whole server with a plain model that's written from SPEC.md and NOTES.md, and calls
// nothing of the server's.
import json
import zone
import server/scenarios { close, kill, read_file, start, wait, write_bytes }
import ./main

with scenarios

type Desk = front | back
type Pager = maria | jo | stranger
type Hold = past | one_hour | two_hours

type Command = page(Pager) | message | hold(Hold) | send | reset
type Step = enter(Desk, Command) | page_room(Desk, Pager) | pass_an_hour | crash
type Steps = List<Step> where it.size <= 30

data Entries { pagers: Set<Pager> = Set(), message: Text? = none, due_hour: Int? = none }
data Sent { pager: Pager, message: Text, due_hour: Int }
data Model { hour: Int = 0, desks: Map<Desk, Entries> = Map(), sent: List<Sent> = [] }

fn hours_ahead(hold: Hold) -> Int {
  match hold {
    :past => -1
    :one_hour => 1
    :two_hours => 2
  }
}

// Returns the code of the reply.
fn Model.enter(edit self, desk: Desk, command: Command, message: Str) -> Text {
  edit entries = @desks.get_or_insert(desk, Entries {})
  match command {
    :page(:stranger) => return "550"
    :page(pager) => _ = entries.pagers.add(pager)
    :message if entries.message is not none => return "503"
    :message => entries.message = message
    :hold(_) if entries.due_hour is not none => return "503"
    :hold(hold) => entries.due_hour = @hour + hours_ahead(hold)
    :reset => entries = Entries {}
    :send => {
      Entries { pagers, message: entered, due_hour } = replace(edit entries, Entries {})
      text = entered else return "503"
      if pagers.is_empty() { return "503" }
      for pager in pagers {
        @sent.push(Sent { pager, message: text, due_hour: due_hour else @hour })
      }
    }
  }

  "250"
}

fn Model.outbox(self, pager: Pager) -> List<Text> {
  @sent.filter(sent => sent.pager == pager and sent.due_hour <= @hour).map(sent => sent.message)
}

fn real_outbox(pager: Pager) -> List<Text> {
  lines = (read_file("outbox/{pager.name}.jsonl") else "").lines()
  lines.map(line => json.parse(line).at("message").text())
}

// Gives the command to the server and to the model, and compares their replies.
fn enter_in_both(edit model: Model, desk: Desk, command: Command, message: Str) {
  line = match command {
    :page(pager) => "PAGE {pager.name}"
    :message => "MESS {message}"
    // Ten minutes short, so that the seconds which the steps take don't matter.
    :hold(hold) => "HOLD {zone.format("%y%m%d%H%M%S", Clock.now() + 1h * hours_ahead(hold) - 10m)}"
    :send => "SEND"
    :reset => "RESE"
  }

  replies = write_bytes(desk.name, "{line}\r\n", 1s).bytes().utf8_lossy().lines()
  expect replies.last()?.first_bytes(3) == model.enter(desk, command, message)
}

fn hang_up_all(edit model: Model) {
  for desk, _ in model.desks { close(desk.name) }
  model.desks.clear()
}

test "the replies and the outboxes agree with the model" (steps: Steps) {
  set_time_limit(120s)
  arguments = "--listen 127.0.0.1:8090 --roster roster.txt --data data --outbox outbox"
  files = [("roster.txt", "maria maria\njo jo\n".bytes)]
  scenarios.run(main.main, settings: arguments.words().list(), files: files, () => {
    var model = Model {}
    for number, step in steps {
      message = "Room {number}"
      match step {
        :enter(desk, command) => enter_in_both(edit model, desk, command, message)
        :page_room(desk, pager) => for command in [Command.page(pager), :message, :send] {
          enter_in_both(edit model, desk, command, message)
        }
        :pass_an_hour => {
          hang_up_all(edit model)
          wait(1h, jumps: 2)
          model.hour += 1
        }
        :crash => {
          kill()
          hang_up_all(edit model)
          start([])
        }
      }

      wait(100ms)
      for pager in Pager.all {
        expect real_outbox(pager).sorted() == model.outbox(pager).sorted()
      }
    }
  })
}
