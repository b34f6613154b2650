// These tests run the real main on a simulated machine.
import server/scenarios { CommandResult, read_file_bytes, run_command, write_file }
import ./listen { decode, wav_of }

fn with_tool(scene: fn()) { scenarios.run(main, autostart: false, scene) }

fn saved(path: Str) -> List<u8> { read_file_bytes(path) else panic("nothing was saved") }

// Both commands have to save the same file and print the same lines, with this score.
fn expect_same_run(command: Str, meaning: Str, score: Str) {
  ran = run_command(command)
  expect ran.exit_code == 0 and ran.stdout == ""
  expect ran.stderr.ends_with("\nScore: all quiet {score} s after the start.\n")
  expect run_command("{meaning} -o meant.wav") == ran
  expect saved("dizzy.wav") == saved("meant.wav")
}

// --- Saving and scoring ---

test "the sound is saved as dizzy.wav, or where --out says" with scenarios {
  with_tool(() => {
    expect run_command("rest").exit_code == 0
    expect run_command("rest -o other.wav").exit_code == 0
    sound = read_file_bytes("dizzy.wav") else panic("nothing was saved")
    expect sound.starts_with("RIFF") and sound.le32(4) == u32(sound.size - 8)
    expect read_file_bytes("other.wav") == sound
  })
}

test "a failed save is reported, and there's no score" with scenarios {
  routine = each("rest", "3 spins")
  with_tool(() => {
    expect run_command("{routine} -o missing/a.wav") == CommandResult {
      exit_code: 1,
      stderr: "dizzy: \"missing/a.wav\": no such file or folder\n",
    }

    expect read_file_bytes("missing/a.wav") is none and read_file_bytes("dizzy.wav") is none
  })
}

test "the spec's routine is scored" with scenarios {
  with_tool(() => {
    expect run_command("two cartwheels, a pirouette and a sudden stop") == CommandResult {
      stderr: """
        You stop after 3.04 s, and are dizzy for 13.90 s more.
          cartwheel   swirling left at 0.31 turns a second, settles in 13.90 s
          somersault  undisturbed
          pirouette   swirling left at 0.20 turns a second, settles in 12.22 s
        Score: all quiet 16.94 s after the start.

        """,
    }
  })
}

test "the score is the last line on standard error" with scenarios {
  (command, score) = each(
    ("a cartwheel, then a second fast cartwheel", "16.79"),
    ("a double flip and a second double flip", "20.81"),
    ("a second of fast cartwheels, wait a second, a 2 second spin", "18.96"),
    ("3 spins", "19.10"),
    ("3 spins, 0.001 cartwheels in 20s", "23.26"),
    ("3 spins, 1.71 spins right, rest for 30s --mirror", "7.02"),
    ("rest for 2s, 3 spins", "21.10"),
  )

  with_tool(() => {
    ran = run_command(command)
    expect ran.exit_code == 0 and ran.stdout == ""
    expect ran.stderr.ends_with("\nScore: all quiet {score} s after the start.\n")
  })
}

// --- Routines ---

test "a bad routine is explained, and nothing is saved" with scenarios {
  with_tool(() => {
    expect run_command("spin, somersault left") == CommandResult {
      exit_code: 2,
      stderr: "dizzy: can't do \"somersault left\": somersaults go forward or backward\n",
    }

    expect run_command("") == CommandResult {
      exit_code: 2,
      stderr: "dizzy: describe a routine, such as \"two cartwheels and a sudden stop\"\n",
    }

    expect read_file_bytes("dizzy.wav") is none
  })
}

test "a routine of over six hours is refused, and nothing is saved" with scenarios {
  with_tool(() => {
    expect run_command("rest for 21571 seconds, keep spinning") == CommandResult {
      exit_code: 2,
      stderr: "dizzy: can't do \"keep spinning\": a WAV has no room for a routine of over six hours\n",
    }

    expect read_file_bytes("dizzy.wav") is none
  })
}

test "a rate is refused with the same advice, whatever fraction its time has" with scenarios {
  routine = each(
    "spin 10 times a minute",
    "spin 10 times a half minute",
    "spin three times a half second",
    "spin twice a quarter of a minute",
    "spin 10 times half a minute",
    "spin 10 a half minute",
  )

  advice = "to set a speed, fit a count \"in\" a time, such as \"6 spins in 2 seconds\""
  with_tool(() => {
    expect run_command(routine)
      == CommandResult { exit_code: 2, stderr: "dizzy: can't do \"{routine}\": {advice}\n" }
    expect read_file_bytes("dizzy.wav") is none
  })
}

test "a count \"in\" a fraction of a time isn't a rate" with scenarios {
  with_tool(() => expect_same_run("spin 10 times in a half minute", "10 spins in 30s", "44.26"))
}

test "\"keep spinning\" carries on the turn before it" with scenarios {
  (kept, meaning, score) = each(
    ("keep spinning for 20 seconds", "fast spin right for 20 seconds", "42.83"),
    ("keep spinning slowly for 5 seconds", "slow spin right for 5 seconds", "22.57"),
    ("stop, keep spinning for 2 seconds", "stop, spin for 2 seconds", "10.32"),
  )

  with_tool(() => {
    expect_same_run("3 fast spins right, {kept}", "3 fast spins right, {meaning}", score)
  })
}

test "\"keep spinning\" with no count or time lasts for 30 seconds" with scenarios {
  (command, meaning, score) = each(
    ("keep spinning steadily, then stop", "spin for 30 seconds, then stop", "48.57"),
    ("3 spins right in 2s, keep spinning --mirror", "3 spins in 2s, 45 spins in 30s", "52.17"),
  )

  with_tool(() => expect_same_run(command, meaning, score))
}

test "\"keep\" carries on the speed that was asked for, even if it wasn't reached" with scenarios {
  (before, kept, meaning, score) = each(
    ("0.1 fast spins right", "keep spinning", "fast spin right for 30s", "51.38"),
    ("3 fast spins right, 0 spins in 0.1s", "keep spinning for 2s", "spin left for 2s", "7.72"),
  )

  with_tool(() => expect_same_run("{before}, {kept}", "{before}, {meaning}", score))
}

// --- Options ---

test "each option reaches the sound, and the rest keep their defaults" with scenarios {
  (options, root, chord, percent, seed) = each(
    ("", 220, Chord.major, 50, 1),
    ("--root 55", 55, Chord.major, 50, 1),
    ("--chord minor", 220, Chord.minor, 50, 1),
    ("--gurgle 0", 220, Chord.major, 0, 1),
    ("--seed 2", 220, Chord.major, 50, 2),
    ("--root 880 --chord seventh --gurgle 100 --seed=-7", 880, Chord.seventh, 100, -7),
  )

  // The counter-turn keeps the file short.
  routine = "half a spin, 0.44 spins right"
  expected = wav_of(routine, Tuning { root, chord }, Gurgle { percent, seed })
  expect (expected == wav_of(routine, Tuning {}, Gurgle {})) == options.is_empty()
  with_tool(() => {
    expect run_command("{routine} {options}").exit_code == 0
    expect read_file_bytes("dizzy.wav") == expected
  })
}

test "a bad option is refused" with scenarios {
  with_tool(() => {
    expect run_command("rest --root 20") == CommandResult {
      exit_code: 2,
      stderr: "dizzy: --root: must be from 55 to 880 (see --help)\n",
    }
  })
}

test "an option that's just out of range is refused, and nothing is saved" with scenarios {
  option = each("--root 54", "--root 881", "--gurgle=-1", "--gurgle 101", "--chord sad", "--seed x")
  with_tool(() => {
    expect run_command("rest {option}").exit_code == 2
    expect read_file_bytes("dizzy.wav") is none
  })
}

test "--mirror is the same as writing each turn the other way" with scenarios {
  with_tool(() => {
    expect run_command("cartwheel, backflip, half spin right --mirror -o a.wav").exit_code == 0
    expect run_command("cartwheel right, frontflip, half spin left -o b.wav").exit_code == 0
    expect read_file_bytes("a.wav") == read_file_bytes("b.wav")
  })
}

test "with --mirror, the turn that helps is typed the way that the fluid swirls" with scenarios {
  with_tool(() => {
    expect run_command("3 spins --mirror").stderr.contains("swirling right")
    expect_same_run("3 spins, 1 spin left --mirror", "3 spins right, 1 spin right", "20.81")
    expect_same_run("3 spins, 1 spin right --mirror", "3 spins right, 1 spin left", "16.13")
  })
}

// --- The coach and par ---

test "the coach's line follows the finished routine's five" with scenarios {
  with_tool(() => {
    expect run_command("3 spins --coach") == CommandResult {
      stderr: """
        You stop after 4.17 s, and are dizzy for 2.38 s more.
          cartwheel   undisturbed
          somersault  undisturbed
          pirouette   swirling left at 0.01 turns a second, settles in 2.38 s
        Score: all quiet 6.55 s after the start.
        Coach: added "1.85 fast pirouettes right", down from 19.10 s.

        """,
    }
  })
}

test "typing the coach's words gives its file and its five lines" with scenarios {
  (routine, options, said) = each(
    ("a fast double backflip", "--mirror", "4.59"),
    ("3 spins, 3 spins right", "--chord minor --seed 7", "9.15"),
    ("3 spins, rest for 12s", "", "17.23"),
    ("two cartwheels, a pirouette and a sudden stop", "", "down from 16.94 s"),
  )

  with_tool(() => {
    coached = run_command("{routine} --coach {options} -o coached.wav")
    expect coached.exit_code == 0 and coached.stdout == "" and coached.stderr.contains(said)
    lines = coached.stderr.lines()
    expect lines.size == 6

    words = lines[5].split('"').get(1) else panic("the coach added nothing")
    expect run_command("{routine}, {words} {options}").stderr.lines() == lines[..5]
    expect read_file_bytes("coached.wav") == read_file_bytes("dizzy.wav")
  })
}

test "no option changes the coach's words" with scenarios {
  options = each("--mirror", "--root 55 --chord fifths --gurgle 100 --seed 9")
  with_tool(() => {
    plain = run_command("half a spin --coach").stderr.lines()[5]
    expect plain.contains("pirouettes right")
    expect run_command("half a spin --coach {options}").stderr.lines()[5] == plain
  })
}

test "a coach with nothing to add says so, and changes nothing else" with scenarios {
  with_tool(() => {
    mine = run_command("3 spins, rest for 30s").stderr
    expect run_command("3 spins, rest for 30s --coach -o coached.wav")
      == CommandResult { stderr: mine + "Coach: nothing to add.\n" }
    expect read_file_bytes("coached.wav") == read_file_bytes("dizzy.wav")
  })
}

test "there's no sixth line for a motionless head, a bad routine or a failed save" with scenarios {
  command = each("rest", "0 spins in 1s", "somersault left", "", "0.1 spins -o missing/out.wav")
  option = each("--coach", "--par")
  with_tool(() => {
    plain = run_command(command)
    expect plain.stderr.lines().size == 1
    expect run_command("{command} {option}") == plain
  })
}

test "par follows my own five lines and file, and is the coach's score" with scenarios {
  (command, par) = each(
    ("3 spins", "6.55"),
    ("keep spinning for 25 seconds, then stop suddenly", "29.23"),
    ("a fast double backflip --mirror", "4.59"),
    ("3 spins, rest for 30s", "19.10"),
  )

  with_tool(() => {
    mine = run_command(command).stderr
    expect run_command("{command} --par -o par.wav")
      == CommandResult { stderr: mine + "Par: {par} s.\n" }
    expect read_file_bytes("par.wav") == read_file_bytes("dizzy.wav")
    expect run_command("{command} --coach").stderr.contains("Score: all quiet {par} s")
  })
}

test "--coach with --par is refused, and nothing is saved" with scenarios {
  routine = each("3 spins", "rest")
  with_tool(() => {
    expect run_command("{routine} --coach --par") == CommandResult {
      exit_code: 2,
      stderr: "dizzy: --coach and --par can't be used together (see --help)\n",
    }

    expect read_file_bytes("dizzy.wav") is none
  })
}

// --- The volume ---

test "--volume scales the same run's sound, and changes nothing else" with scenarios {
  (command, percent, said) = each(
    ("3 spins", 50, "19.10"),
    ("two cartwheels, a pirouette and a sudden stop --mirror", 150, "16.94"),
    ("3 spins --coach --chord minor", 120, "1.85"),
    ("3 fast spins right, keep spinning --coach", 150, "36.88"),
    ("3 spins --par", 100, "6.55"),
    ("stand still for 5 seconds", 1, "steady"),
    ("half a spin --par --root 880 --gurgle 100 --seed 7", 200, "Par"),
    ("rest", 291, "steady"),
  )

  with_tool(() => {
    ran = run_command("{command} --volume {percent}")
    expect ran.exit_code == 0 and ran.stdout == "" and ran.stderr.contains(said)
    expect run_command("{command} -o plain.wav") == ran

    (scaled, plain) = (saved("dizzy.wav"), saved("plain.wav"))
    expect scaled[..44] == plain[..44] and (scaled == plain) == (percent == 100)
    expect decode(scaled).is_percent_of(percent, decode(plain))
  })
}

test "a bad volume is refused with its range, and nothing is saved" with scenarios {
  percent = each("0", "401", "-5", "99999999999999999999", "1.5", "50%", "loud")
  with_tool(() => {
    expect run_command("3 spins --volume {percent}") == CommandResult {
      exit_code: 2,
      stderr: "dizzy: --volume must be a whole number from 1 to 400 (see --help)\n",
    }

    expect read_file_bytes("dizzy.wav") is none
  })
}

test "a volume that would clip is refused, and the last file is left alone" with scenarios {
  (command, limit) = each(
    ("rest --volume 292", 291),
    ("rest --volume 400 -o -", 291),
    ("3 spins --volume 248", 247),
    ("3 spins --volume 248 --par", 247),
    ("3 spins --volume 248 --mirror", 247),
    ("3 spins --volume 240 --coach --chord minor", 232),
  )

  with_tool(() => {
    write_file("dizzy.wav", "the last file")
    expect run_command(command) == CommandResult {
      exit_code: 2,
      stderr: "dizzy: --volume: this sound would clip above {limit}, so ask for that or less\n",
    }

    expect saved("dizzy.wav") == "the last file".bytes
  })
}

test "--help lists the volume, with its range and its default" with scenarios {
  with_tool(() => {
    lines = run_command("--help").stdout.lines()
    expect lines.any(line => {
      line.starts_with("  --volume N")
        and line.contains("1 to 400")
        and line.contains("100 by default")
    })
  })
}
