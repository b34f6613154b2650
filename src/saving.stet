// Saves or prints the WAV, so that a signal leaves no part-written file behind.
import io
import sockets
import tasks
import unix { SignalKind }
import ./clipping { is_unclipped }
import ./song { Sound, fits_in_a_wav }
import ./writing

// Carries the proof that a sound doesn't clip into the closures that write it.
type Checked { sound: read Sound }
  claim if fits_in_a_wav(@sound.ears) { is_unclipped(@sound) }

fn Checked.write<E>(self, add: fn([u8]) fails E) { writing.write(@sound, add) }

// Ctrl-C, a plain kill and a closed terminal.
const interruptions: List<SignalKind> = [:int, :term, :hup]

// A signal has to end the run within a second, even if the disk is stuck.
const tidying_time = 900ms

// Whether this is standard output, a pipe or a device. If it can't be looked at, the save says why.
fn is_stream(out: Path?) -> Bool {
  path = out else return true
  found = io.stat(path) catch _ { return false }
  found is some(stat) and stat.kind != :file
}

// Saves the sound, or prints it if `out` is none. If that's interrupted, the old file or the whole
// new one is left, and this returns the signal, which the program then has to end by.
pub fn save(out: Path?, sound: Sound) -> SignalKind? {
  proved require if fits_in_a_wav(sound.ears) { is_unclipped(sound) }

  checked = Checked { sound }

  // A stream leaves nothing to remove, and may be stuck for good, so a signal is left to end it.
  if is_stream(out) {
    io.save_or_print(out, add => checked.write(add))
    return none
  }

  (_, received) = sockets.until_signal(interruptions, tidying_time, () => {
    io.save_or_print(out, add => checked.write(piece => {
      // Writing to a file doesn't wait, so it would never notice the signal by itself.
      if not tasks.yield_now() { fail io.Error { path: "", reason: :canceled } }
      add(piece)
    })) catch io.Error { reason: :canceled, .. } {}
  })

  received
}
