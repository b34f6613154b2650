fn spin(axis: Axis, speed: Speed, ticks: Size) -> Move {
  Move { turn: Turn { axis, speed }, ticks, ease_ticks: 4 }
}

test "one move eases out as the next eases in" {
  moves = [spin(:cartwheel, 100, 5), spin(:pirouette, -40, 5)]
  expect head_speeds(moves, :cartwheel) == [25, 50, 75, 100, 100, 75, 50, 25, 0, 0]
  expect head_speeds(moves, :pirouette) == [0, 0, 0, 0, 0, -10, -20, -30, -40, -40]
  expect head_speeds(moves, :somersault) == List.filled(10, 0)
}

test "a move that's too short to reach its speed hands on the speed that it did reach" {
  moves = [spin(:cartwheel, 160, 2), Move { turn: none, ticks: 2, ease_ticks: 2 }]
  expect head_speeds(moves, :cartwheel) == [40, 80, 40, 0]
}

test "mirroring reverses a turn about any axis" {
  axis = each(Axis.all)
  expect mirrored([spin(axis, 7, 3)]) == [spin(axis, -7, 3)]
}
