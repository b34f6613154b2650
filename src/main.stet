// The command: it reads a routine, and saves the sound.
import cli
import io
import sockets { Signals }
import system
import ./clipping { exceeded_limit }
import ./coach { advise }
import ./ears
import ./gurgle { Gurgle, GurglePercent }
import ./parse { Mistake, parse }
import ./report { report }
import ./routine { Move }
import ./saving { save }
import ./song { Sound }
import ./tuning { Chord, Root, Tuning }
import ./volume { Volume }
import ./writing

// Makes a WAV of the fluid in your inner ears, as you tumble through a routine.
data Options {
  words: List<Text>,           // such as "two cartwheels, a pirouette and a sudden stop"
  out: cli.FileOrDash?,        // where to save the WAV, if not in dizzy.wav
  mirror: Bool,                // make every turn go the other way
  root: Root = 220,            // the lowest note, in hertz
  chord: Chord = :major,       // the chord that the loops sing
  gurgle: GurglePercent = 50,  // how much the stirred fluid bubbles, from 0 to 100
  seed: Int = 1,               // chooses the bubbles
  volume: Volume = Volume {},  // how loud, in percent, from 1 to 400, unless that would clip
  coach: Bool,                 // finish the routine with counter-turns that quiet it sooner
  par: Bool,                   // tell the score that --coach would get, but not how
} where not (coach and par), "--coach and --par can't be used together"

Options is cli.Cli {
  words as "ROUTINE",
  out as "-o --out FILE",
  root as "--root HZ",
  chord as "--chord",
  volume as "--volume N"
}

// The moves to play, and what the coach says about them, if it was asked.
data Performance { moves: List<Move>, remark: Text? = none }

fn Options.performance(self) -> Performance {
  typed = @words.join(" ")
  if @coach {
    advice = advise(typed)
    Performance { moves: parse(advice.finished), remark: advice.coach_line() }
  } else if @par {
    Performance { moves: parse(typed), remark: advise(typed).par_line() }
  } else {
    Performance { moves: parse(typed) }
  }
}

fn explain(mistake: Mistake) -> Text {
  advice = mistake.problem.advice
  if mistake.problem == :empty { advice } else { "can't do \"{mistake.text}\": {advice}" }
}

fn main() -> u8 {
  // The sound is of the routine and the options that were asked for. The coach's routine is read
  // from its words, just as a typed one is.
  claim before writing.write(written, _) {
    any cli.read<Options>(_, _, _, _, _) returned options {
      written.tuning == Tuning { root: options.root, chord: options.chord }
        and written.gurgle == Gurgle { percent: options.gurgle, seed: options.seed }
        and written.volume == options.volume
        and any parse(text) returned moves {
          text
              == if options.coach {
                advise(options.words.join(" ")).finished
              } else {
                options.words.join(" ")
              }
            and written.ears
              == ears.tumble(if options.mirror { routine.mirrored(moves) } else { moves })
        }
    }
  }

  options = cli.read<Options>("dizzy") catch e { return cli.report(e) }
  Performance { moves, remark } = options.performance() catch mistake {
    return io.report(2, "dizzy: {system.unquoted_line(explain(mistake))}")
  }

  sound = Sound {
    ears: ears.tumble(if options.mirror { routine.mirrored(moves) } else { moves }),
    tuning: Tuning { root: options.root, chord: options.chord },
    gurgle: Gurgle { percent: options.gurgle, seed: options.seed },
    volume: options.volume,
  }

  if exceeded_limit(sound) is some(limit) {
    return io.report(
      2,
      "dizzy: --volume: this sound would clip above {limit.percent}, so ask for that or less",
    )
  }

  out: Path? = if options.out is some(named) { named.path() } else { "dizzy.wav" }
  received = save(out, sound) catch e { return io.report(1, "dizzy: {e}") }

  if received is some(signal) {
    Signals.exit_with_signal(signal)
    return signal.exit_code()
  }

  // The score mustn't end up in a WAV that's printed.
  io.print_error(report(sound.ears, remark))
  0
}
