test "a sample is scaled to the nearest step, and alike on both sides of zero" {
  (percent, sample, scaled) = each(
    (100, 12_345, 12_345),
    (50, 12_345, 6173),
    (150, 10_000, 15_000),
    (1, 49, 0),
    (1, 50, 1),
    (400, 0, 0),
    (400, 30_000, 120_000),
  )

  expect Volume { percent }.scale(sample) == scaled
  expect Volume { percent }.scale(-sample) == -scaled
}

test "the loudest volume takes a peak right up to the end of 16 bits, and no further" {
  (peak, percent) = each(
    (0, 400),
    (8191, 400),
    (8192, 399),
    (16_383, 200),
    (16_384, 199),
    (21_700, 151),  // That's exactly 32,767.
    (21_701, 150),
    (30_000, 109),
  )

  expect loudest_for(peak) == Volume { percent }
}
