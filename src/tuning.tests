fn hertz(tuning: Tuning) -> List<Int> {
  Axis.all.map(axis => tuning.phase(axis, nanoseconds_per_second) / wave.cycle)
}

expect hertz(Tuning {}) == [220, 330, 550]
expect hertz(Tuning { root: 200, chord: :minor }) == [200, 300, 480]
expect hertz(Tuning { root: 200, chord: :fifths }) == [200, 300, 450]
expect hertz(Tuning { root: 200, chord: :seventh }) == [200, 250, 350]
