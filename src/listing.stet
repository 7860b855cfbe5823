// Finds the waiting sends that LIST shows, and makes their lines.
import json { Json }
import ./state { State }

const max_shown = 100

// The largest list is some 20 MB of text, and a desk may never read it. So this keeps the snapshot
// that it was found in, which shares its pages with the queue, and makes one line at a time.
pub type Listing {
  snapshot: Frozen<State>,
  pub readonly shown: List<Text>,  // the ids of the first sends that match
  pub readonly count: Size,        // how many match in all
}

// Sends go by their hold times, and then by their ids, which is the order that they were sent in.
pub fn find(snapshot: Frozen<State>, text: Str, now: Moment) -> Listing {
  claim every send_id in result.shown { snapshot.waits(send_id, now) }
  claim result.shown.size == min(result.count, 100)

  var earliest = List<(Moment, Text)>(), count = 0, previous: Text? = none
  for row in snapshot.pages.all() {
    (send_id, _) = row.key()
    if previous == send_id { continue }  // Its first page speaks for the rest.
    previous = send_id
    if not row.read(page => page.message.contains(text)) { continue }
    if not snapshot.is_waiting(send_id, now) { continue }

    count += 1
    until = row.read(page => page.hold_end())
    earliest.insert(earliest.partition_point(found => found.0 <= until), (until, send_id))
    earliest.truncate(max_shown)
  }

  Listing { snapshot, shown: earliest.map(found => found.1), count }
}

data ListEntry is Json {
  send: Text,
  message: Text,
  sent_at: Moment,
  held_until: Moment,
  pagers: Map<Text, Text>,
}

// Returns the JSON for one of the sends that are shown.
pub fn Listing.describe(self, send_id: Str) -> Text {
  page = @snapshot.pages.all().under(send_id).limit(1).values().first()
    else panic("a send that's shown has a page")
  var pagers = Map<Text, Text>()
  for row in @snapshot.pages.all().under(send_id) {
    pagers[row.key().1] = row.read(it => it.attendant)
  }

  json.encode(ListEntry {
    send: send_id,
    message: page.message,
    sent_at: page.sent_at,
    held_until: page.hold_end(),
    pagers,
  })
}
