import ./ears
import ./gurgle { Gurgle }
import ./listen { record }
import ./parse { parse }
import ./test_routines { Spoken, routine_of }
import ./tuning { Tuning }

test "any sound can be turned up until one more percent would clip it, and no further" (
  said: Spoken,
  tuning: Tuning,
  gurgle: Gurgle,
) {
  routine = routine_of(said)
  loudest = Sound {
    ears: ears.tumble(parse(routine)),
    tuning,
    gurgle,
    volume: Volume { percent: 400 },
  }

  limit = exceeded_limit(loudest) else panic("even the resting chord clips at 400%")
  expect exceeded_limit(Sound { ..loudest, volume: limit }) is none
  expect exceeded_limit(Sound { ..loudest, volume: Volume { percent: limit.percent + 1 } }) == limit

  plain = record(routine, tuning, gurgle)
  expect record(routine, tuning, gurgle, limit).is_percent_of(limit.percent, plain)
  expect (plain.left + plain.right).any(sample => sample.abs() * (limit.percent + 1) > 3_276_700)
}
