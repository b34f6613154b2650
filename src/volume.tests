test "a sample is scaled to the nearest step, and alike on both sides of zero" {
  (percent, sample, scaled) = each(
    (100, 12_345, 12_345),
    (50, 12_345, 6173),
    (150, 10_000, 15_000),
    (1, 49, 0),
    (1, 50, 1),
    (400, 0, 0),
    (400, 30_000, 120_000),
  )

  expect Volume { percent }.scale(sample) == scaled
  expect Volume { percent }.scale(-sample) == -scaled
}
