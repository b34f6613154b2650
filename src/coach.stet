// Finishes a routine with the counter-turns that quiet it soonest.
import ./ending { in_words, moves_of }
import ./parse { typed_moves }
import ./report { Seconds }
import ./search { best_plan }

pub data Advice {
  ending: Text?,   // The counter-turns to add, if any help.
  finished: Text,  // The whole routine, as it would be typed.
  own_score: Seconds,
  par: Seconds,  // The finished routine's score.
}

// Fails as `parse` does, if the routine can't be read.
pub fn advise(routine: Str) -> Advice {
  typed = typed_moves(routine)
  plan = best_plan(typed)
  if plan.ending.is_empty() {
    return Advice { ending: none, finished: routine, own_score: plan.own_score, par: plan.score }
  }

  ending = in_words(plan.ending)
  finished = "{routine}, {ending}"
  read_back = typed_moves(finished) catch _ { panic("the coach's words are refused") }
  if read_back != typed + moves_of(plan.ending) { panic("the coach's words aren't its moves") }
  Advice { ending, finished, own_score: plan.own_score, par: plan.score }
}

pub fn Advice.coach_line(self) -> Text {
  ending = @ending else return "Coach: nothing to add."
  "Coach: added \"{ending}\", down from {@own_score} s."
}

pub fn Advice.par_line(self) -> Text { "Par: {@par} s." }
