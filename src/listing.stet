// Finds the waiting sends that LIST shows, and makes their lines.
import json { Json }
import ./state { State }

const max_shown = 100

// A desk may never read its list, so this has to be small. The lines can take 20 MB, and a snapshot
// would keep every page that's later moved or removed. So it copies just what's shown, with each
// recipient once, and the lines are made one at a time.
pub type Listing {
  pub readonly sends: List<ListedSend> = [],
  pub readonly count: Size,                    // how many match in all
  recipients: Map<(Text, Text), u32> = Map(),  // a pager and its attendant, and their position here
}

pub data ListedSend {
  id: Text,
  message: Text,
  sent_at: Moment,
  held_until: Moment,
  recipients: List<u32>,
}

// Sends go by their hold times, and then by their ids, which is the order that they were sent in.
pub fn find(state: State, text: Str, now: Moment) -> Listing {
  claim every send in result.sends { state.waits(send.id, now) }
  claim result.sends.size == min(result.count, 100)

  var earliest = List<(Moment, Text)>(), count = 0, previous: Text? = none
  for row in state.pages.all() {
    invariant every found in earliest { state.waits(found.1, now) }
    invariant earliest.size == min(count, 100)

    (send_id, _) = row.key()
    if previous == send_id { continue }  // Its first page speaks for the rest.
    previous = send_id
    if not row.read(page => page.message.contains(text)) { continue }
    if not state.is_waiting(send_id, now) { continue }

    count += 1
    until = row.read(page => page.hold_end())
    earliest.insert(earliest.partition_point(found => found.0 <= until), (until, send_id))
    earliest.truncate(max_shown)
  }

  var listing = Listing { count }
  for done, found in earliest {
    invariant listing.count == count and listing.sends.size == done

    listing.add(state, found.1)
  }

  listing
}

fn Listing.add(edit self, state: State, send_id: Str) {
  claim @count == old @count
  claim @sends.last() is some(added) and added.id == send_id and @sends == old @sends + [added]

  var recipients = List<u32>()
  for row in state.pages.all().under(send_id) {
    recipient = (row.key().1, row.read(page => Text(page.attendant)))
    recipients.push(@recipients.get_or_insert(recipient, u32(@recipients.size)))
  }

  page = state.pages.all().under(send_id).limit(1).values().first()
    else panic("a send that's waiting has a page")
  @sends.push(ListedSend {
    id: send_id,
    message: page.message,
    sent_at: page.sent_at,
    held_until: page.hold_end(),
    recipients,
  })
}

data ListEntry is Json {
  send: Text,
  message: Text,
  sent_at: Moment,
  held_until: Moment,
  pagers: Map<Text, Text>,
}

// Returns the JSON for one of its sends.
pub fn Listing.describe(self, send: ListedSend) -> Text {
  json.encode(ListEntry {
    send: send.id,
    message: send.message,
    sent_at: send.sent_at,
    held_until: send.held_until,
    pagers: Map.of(send.recipients, position => @recipients.key_at(position)),
  })
}
