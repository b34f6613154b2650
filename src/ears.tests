import ./test_routines { ShortMove, expand_moves }

test "the two ears' fluid always moves in opposite ways" (
  short_moves: List<ShortMove>,
  axis: Axis,
) {
  ears = tumble(expand_moves(short_moves))
  expect ears.right.track(axis).flows == ears.left.track(axis).flows.map(flow => -flow)
}

test "a turn disturbs its own loop, and no other" {
  turned = each(Axis.all)
  ears = tumble(expand_moves([ShortMove { axis: turned, tenths: 10, ticks: 200, ease_ticks: 50 }]))
  for axis in Axis.all {
    expect (ears.left.track(axis).settled_at() > 0) == (axis == turned)
  }

  expect ears.left.track(turned).flow(200) > 0
  expect ears.ticks == ears.left.track(turned).settled_at()
}

test "a rest lasts as long as it says, though nothing moves" {
  ears = tumble([Move { turn: none, ticks: 500, ease_ticks: 50 }])
  expect ears.ticks == 500
  expect ears.left.tracks.all(track => track.flows == [0])
}
