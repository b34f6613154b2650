import ./gurgle { Gurgle }
import ./listen { record }

test "the volume scales every sample in both ears, bubbles and fades included" {
  percent = each(1, 50, 99, 101, 150)
  routine = "half a spin, 0.44 spins right"
  sound = record(routine, gurgle: Gurgle { percent: 100 }, volume: Volume { percent })
  expect sound.is_percent_of(percent, record(routine, gurgle: Gurgle { percent: 100 }))
}
