import server/saved_state
import ./state { held_until_noon, noon }

test "a release takes up to 100 of the earliest holds, and puts off a page that it doesn't reach" {
  position = each(0, 1, 99, 100, 119)
  key = (position.zero_pad(3), "0")
  var state = held_until_noon(120), tx = saved_state.fake_tx("", noon)
  release(edit state, edit tx, key)

  in_line = state.pages.all_by(it => it.line).under("maria").keys().map(found => found.0)
  expect in_line == List.filled_by(min(position + 1, 100), i => i.zero_pad(3))
  expect state.pages.get(key)?.release_delay == if position < 100 { 0s } else { 1s }
}

// Returns the sends whose next try is at this time, as `jobs.when_due` would find them.
fn tried_at(state: State, time: Moment) -> List<Text> {
  state.pages.all_by(it => it.held.index).from(time).through(time).keys().map(found => found.0)
}

test "each try that doesn't reach a page puts it off by another second, and moves no other" {
  sends = List.filled_by(250, i => i.zero_pad(3))
  var state = held_until_noon(250), tx = saved_state.fake_tx("", noon)
  expect tried_at(state, noon) == sends
  for _ in 0..2 { release(edit state, edit tx, ("249", "0")) }

  in_line = state.pages.all_by(it => it.line).under("maria").keys().map(found => found.0)
  expect in_line == sends[..200]
  expect tried_at(state, noon) == sends[200..249]
  expect tried_at(state, noon + 2s) == ["249"]
}

test "a moved page's first try is at its new time, though the old one was put off" {
  var state = held_until_noon(1), tx = saved_state.fake_tx("", noon - 1m)
  state.put_off(("000", "0"))
  until = noon + each(-1s, 0s, 1h)
  move(edit state, edit tx, "000", until)
  expect tried_at(state, until) == ["000"] and tried_at(state, noon + 1s) == []
}

test "a move to the past joins the line at once, unless an earlier hold's release is late" {
  var state = held_until_noon(2), tx = saved_state.fake_tx("", noon - 1m)
  state.move("000", noon - 1h, noon - 1m)
  is_earliest = each(true, false)
  move(edit state, edit tx, "001", if is_earliest { noon - 2h } else { noon - 1h })

  in_line = state.pages.all_by(it => it.line).under("maria").keys().map(found => found.0)
  expect in_line == if is_earliest { ["001"] } else { [] }
}
