// Finds whether a sound would clip at its volume, and how loud it can be.
import ./song { Choir, Sound, SungTick, at_volume, fits_in_a_wav, total_ticks }
import ./timing { Tick, margin_ticks, tick_frames }
import ./volume { Mixed, Peak, Volume, loudest_for, max_mixed }
import ./wav

// Whether every sample of the file fits in 16 bits.
pub spec fn is_unclipped(sound: Sound) -> Bool {
  fits_in_a_wav(sound.ears)
    and every tick in -margin_ticks..total_ticks(sound.ears) - margin_ticks {
      every frame in 0..tick_frames { height(sound.samples_at(tick, frame)) <= 32_767 }
    }
}

// How far from zero the larger of a frame's two samples is.
spec fn height(samples: (Int, Int)) -> Int { max(samples.0.abs(), samples.1.abs()) }

// Whether the mix gets just this far from zero, and no further, in the ticks before `end`.
spec fn is_peak_until(end: Tick, sound: Sound, peak: Int) -> Bool {
  fits_in_a_wav(sound.ears)
    and (every tick in -margin_ticks..end {
      every frame in 0..tick_frames { height(sound.mixed_at(tick, frame)) <= peak }
    })
    and (peak == 0 or any tick in -margin_ticks..end {
      any frame in 0..tick_frames { height(sound.mixed_at(tick, frame)) == peak }
    })
}

// Sings the whole file without writing it, which takes nearly as long.
fn peak_of(sound: Sound) -> Peak {
  claim is_peak_until(total_ticks(sound.ears) - margin_ticks, sound, result)

  var choir = Choir(sound), peak: Peak = 0
  while not choir.is_done() {
    invariant identical(choir.sound, sound) and is_peak_until(choir.tick, sound, peak)

    peak = max(peak, peak_in_tick(choir.next_tick()))
  }

  peak
}

fn peak_in_tick(sung: SungTick) -> Peak {
  claim every frame in 0..tick_frames { height(sung.mixed(frame)) <= result }
  claim result == 0 or any frame in 0..tick_frames { height(sung.mixed(frame)) == result }

  var peak: Peak = 0
  for frame in 0..tick_frames {
    (left, right) = sung.mixed(frame)
    peak = max(peak, max(left.abs(), right.abs()))
  }

  peak
}

proof fn scaling_keeps_the_order(mixed: (Mixed, Mixed), peak: Peak, volume: Volume) {
  claim if height(mixed) <= peak { height(at_volume(mixed, volume)) <= volume.scale(peak) }
  claim if height(mixed) == peak { height(at_volume(mixed, volume)) == volume.scale(peak) }
}

// A file clips just if its peak does.
proof fn the_peak_decides(sound: Sound, peak: Peak) {
  require fits_in_a_wav(sound.ears)
  require is_peak_until(total_ticks(sound.ears) - margin_ticks, sound, peak)

  claim is_unclipped(sound) == (sound.volume.scale(peak) <= 32_767)

  prove every tick in -margin_ticks..total_ticks(sound.ears) - margin_ticks {
    every frame in 0..tick_frames {
      spec scaled = height(sound.samples_at(tick, frame))
      scaled <= sound.volume.scale(peak)
        and if height(sound.mixed_at(tick, frame)) == peak { scaled == sound.volume.scale(peak) }
    }
  } by {
    scaling_keeps_the_order(sound.mixed_at(tick, frame), peak, sound.volume)
  }
}

proof fn an_ordinary_volume_never_clips(sound: Sound) {
  claim if fits_in_a_wav(sound.ears) and sound.volume.scale(max_mixed) <= 32_767 {
    is_unclipped(sound)
  }

  if fits_in_a_wav(sound.ears) {
    prove every tick in -margin_ticks..total_ticks(sound.ears) - margin_ticks {
      every frame in 0..tick_frames {
        height(sound.samples_at(tick, frame)) <= sound.volume.scale(max_mixed)
      }
    } by {
      scaling_keeps_the_order(sound.mixed_at(tick, frame), max_mixed, sound.volume)
    }
  }
}

// If the file would clip at this volume, returns the highest at which it wouldn't.
pub fn exceeded_limit(sound: Sound) -> Volume? {
  claim if fits_in_a_wav(sound.ears) { (result is none) == is_unclipped(sound) }

  claim if result is some(limit) {
    every other: Volume {
      is_unclipped(Sound { ..sound, volume: other }) == (other.percent <= limit.percent)
    }
  }

  // No mix can clip at an ordinary volume, so there's no need to sing it twice.
  if sound.volume.scale(max_mixed) <= wav.max_sample {
    proof an_ordinary_volume_never_clips(sound)
    return none
  }

  peak = peak_of(sound)
  limit = loudest_for(peak)
  prove every other: Volume {
    is_unclipped(Sound { ..sound, volume: other }) == (other.percent <= limit.percent)
  } by {
    the_peak_decides(Sound { ..sound, volume: other }, peak)
  }

  if sound.volume.percent > limit.percent { limit } else { none }
}
