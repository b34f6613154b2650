// Turns a sound into the bytes of a WAV.
import ./clipping { is_unclipped }
import ./song { Choir, Sound, SungTick, at_volume, fits_in_a_wav, total_ticks }
import ./timing { margin_ticks, tick_frames }
import ./volume { Volume }
import ./wav

// Every piece of the file goes through here, so that claims can say what's in it.
fn send<E>(piece: [u8], add: fn([u8]) fails E) { add(piece) }

// Passes the bytes of a WAV file to `add`, in order.
pub fn write<E>(sound: Sound, add: fn([u8]) fails E) {
  // The volume has to be checked first, since what's been passed on can't be taken back.
  proved require if fits_in_a_wav(sound.ears) { is_unclipped(sound) }

  // The file is a header, and then every tick of `samples_at`.
  claim if succeeds { send.calls.size == 1 + total_ticks(sound.ears) } except [add]
  claim before send(piece, _) {
    if send.calls.size == 0 {
      piece == wav.header(total_ticks(sound.ears) * tick_frames)
    } else {
      piece.size == 4 * tick_frames and every frame in 0..tick_frames {
        wav.frame_in(piece, frame) == sound.samples_at(send.calls.size - 1 - margin_ticks, frame)
      }
    }
  } except [add]

  var choir = Choir(sound), bytes = List<u8>()
  send(wav.header(choir.ticks * tick_frames), add)
  while not choir.is_done() {
    invariant identical(choir.sound, sound) and send.calls.size == 1 + margin_ticks + choir.tick

    encode(edit bytes, choir.next_tick(), sound.volume)
    send(bytes, add)
  }
}

// Replaces `bytes` with one tick of the file.
fn encode(edit bytes: List<u8>, sung: SungTick, volume: Volume) {
  claim bytes.size == 4 * tick_frames
  claim every frame in 0..tick_frames {
    wav.frame_in(bytes, frame) == at_volume(sung.mixed(frame), volume)
  }

  bytes.clear()
  for frame in 0..tick_frames {
    invariant bytes.size == 4 * frame
    invariant every done in 0..frame {
      wav.frame_in(bytes, done) == at_volume(sung.mixed(done), volume)
    }

    (left, right) = at_volume(sung.mixed(frame), volume)
    wav.add_frame(edit bytes, left, right)
  }
}
