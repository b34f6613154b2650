// The command: it reads the options, and saves the sound.
import cli
import io
import ./song
import ./tuning { Chord, Root, Tuning }

// Makes a WAV of the fluid in your inner ears.
data Options {
  out: cli.FileOrDash?,   // where to save the WAV, if not in dizzy.wav
  root: Root = 220,       // the lowest note, in hertz
  chord: Chord = :major,  // the chord that the loops sing
}

Options is cli.Cli {
  out as "-o --out FILE", root as "--root HZ", chord as "--chord"
}

fn main() -> u8 {
  options = cli.read<Options>("dizzy") catch e { return cli.report(e) }
  tuning = Tuning { root: options.root, chord: options.chord }
  out: Path? = if options.out is some(named) { named.path() } else { "dizzy.wav" }
  io.save_or_print(out, add => song.write(tuning, add)) catch e {
    return io.report(1, "dizzy: {e}")
  }

  0
}
