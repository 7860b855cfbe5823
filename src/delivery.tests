import server/saved_state
import ./state { held_until_noon, noon }

test "a release takes up to 100 of the earliest holds, and puts off a page that it doesn't reach" {
  position = each(0, 1, 99, 100, 119)
  key = (position.zero_pad(3), "0")
  var state = held_until_noon(120), tx = saved_state.fake_tx("", noon)
  release(edit state, edit tx, key)

  in_line = state.pages.all_by(it => it.line).under("maria").keys().map(found => found.0)
  expect in_line == List.filled_by(min(position + 1, 100), i => i.zero_pad(3))
  expect state.pages.get(key)?.release_delay == if position < 100 { 0s } else { 1s }
}
