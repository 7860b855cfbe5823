// The rules that every change to the queue has to follow. Each looks only at the pages that
// changed. Those that are proved are `inline`, which the prover needs to follow them.
part of state

inline fn none_joins_early(before: State, after: State, now: Moment) -> Bool {
  after.pages.all_changes(before.pages, (_, was, page) => {
    joins_line = was?.turn is none and page?.turn is not none
    if joins_line and page?.hold_until is some(until) { until <= now } else { true }
  })
}

// Any page may be added, and one that's in line may leave. A held one only leaves with its send.
inline fn pages_stay_intact(before: State, after: State) -> Bool {
  after.pages.all_changes(before.pages, (key, was, page) => match (was, page) {
    (none, _) => true
    (some(removed), none) => removed.turn is not none or after.pages.count_under(key.0) == 0
    (some(earlier), some(later)) => is_allowed_edit(earlier, later)
  })
}

// A held page may get another hold time, a turn, or another next try, but can't lose its hold time.
// Once it's in line, all that may change is its next try, which no longer has any effect.
fn is_allowed_edit(earlier: Page, later: Page) -> Bool {
  retimed = Page { ..earlier, release_delay: later.release_delay }
  if earlier.turn is not none { return later == retimed }
  until = later.hold_until else return false
  later == Page { ..retimed, hold_until: until, turn: later.turn }
}

inline fn pages_leave_in_turn(before: State, after: State) -> Bool {
  after.pages.all_changes(before.pages, (key, was, page) => {
    removed = was else return true
    if removed.turn is not none and page is none { before.is_first(key, removed) } else { true }
  })
}

// If each page that moves agrees with the ones beside it, so does the whole of its send.
fn sends_move_whole(before: State, after: State) -> Bool {
  after.pages.all_changes(before.pages, (key, was, page) => {
    (some(earlier), some(later)) = (was, page) else return true
    if later.hold_until == earlier.hold_until { return true }
    after.pages_beside(key).all(other => other.hold_until == later.hold_until)
  })
}

// Returns the pages of the same send that come just before and just after this one.
fn State.pages_beside(self, key: PageKey) -> List<Page> {
  @pages.all().under(key.0).before(key).reversed().limit(1).values()
    + @pages.all().under(key.0).after(key).limit(1).values()
}

fn holds_end_in_order(before: State, after: State) -> Bool {
  after.pages.all_changes(before.pages, (key, was, page) => {
    (some(earlier), some(released)) = (was, page) else return true
    if earlier.turn is not none or released.turn is none { return true }
    until = released.hold_until else return false
    (next_key, next) = after.first_held(released.attendant) else return true
    (until, key) < (next.hold_end(), next_key)
  })
}

fn pages_join_at_back(before: State, after: State) -> Bool {
  after.pages.all_changes(before.pages, (_, _, page) => {
    joined = page else return true
    turn = joined.turn else return true
    if before.last_turn(joined.attendant) is some(last) { last < turn } else { true }
  })
}

fn State.last_turn(self, attendant: Str) -> Text? {
  @pages.all_by(it => it.line).under(attendant).reversed().limit(1).values().first()?.turn
}

// With no job a line would never move, and with two a page could be written twice.
fn lines_have_one_job(before: State, after: State, tx: saved_state.Tx) -> Bool {
  after.pages.all_changes(before.pages, (_, was, page) => {
    changed = page else was else return true
    has_line = after.first_in_line(changed.attendant) is not none
    Deliveries {}.count_for(tx, changed.attendant) == if has_line { 1 } else { 0 }
  })
}
