test "the table's sine is within two parts in a million" (phase: i32) {
  exact = (tau * F64(phase) / F64(cycle)).sin()
  expect (F64(sine(phase)) / F64(full)).is_near(exact, 2e-6)
}

test "a rise goes from silence to full, and never dips" {
  gains = List.filled_by(1002, elapsed => rise(elapsed, 1000))
  expect gains[0] == 0 and gains[500] == full / 2 and gains[1000] == full
  expect gains.is_sorted()
}
