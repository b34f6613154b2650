import ./test_routines { Spoken, routine_of }

fn score_of(text: Str) -> Seconds { score(tumble(parse(text))) }

test "par is the finished routine's score, and beats mine if there's an ending" (said: Spoken) {
  mine = routine_of(said)
  advice = advise(mine)
  expect advice.own_score == score_of(mine) and advice.par == score_of(advice.finished)
  expect if advice.ending is none { advice.finished == mine } else { advice.par < advice.own_score }
}
