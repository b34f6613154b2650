// Finishes a routine with the counter-turns that quiet it soonest.
import ./ears { tumble }
import ./ending { in_words, moves_of }
import ./parse { parse, typed_moves }
import ./rehearsal { Times, are_times_of }
import ./report { Seconds, score }
import ./routine { Move, usual_stop, with_stop }
import ./search { best_plan }

pub data Advice {
  ending: Text?,   // The counter-turns to add, if any help.
  finished: Text,  // The whole routine, as it would be typed.
  own_score: Seconds,
  par: Seconds,  // The finished routine's score.
}

// Fails as `parse` does, if the routine can't be read.
pub fn advise(text: Str) -> Advice {
  // Both scores are those that the routines get when they're typed.
  claim if succeeds {
    if parse(text) returns moves { result.own_score == score(tumble(moves)) }
  }

  claim if succeeds {
    if parse(result.finished) returns moves { result.par == score(tumble(moves)) }
  }

  // It either lowers the score, or leaves the routine alone.
  claim if succeeds {
    if result.ending is some(words) {
      result.finished == "{text}, {words}" and result.par < result.own_score
    } else {
      result.finished == text and result.par == result.own_score
    }
  }

  typed = typed_moves(text)
  plan = best_plan(typed)
  own_score = plan.own.score()
  par = plan.coached.score()

  // A rehearsal's score is the real one, both here and for the finished routine below.
  proof is_scored_as_typed(typed, plan.own)
  if par >= own_score {
    return Advice { ending: none, finished: text, own_score, par: own_score }
  }

  ending = in_words(plan.ending)
  finished = "{text}, {ending}"
  read_back = typed_moves(finished) catch _ { panic("the coach's words are refused") }
  if read_back != typed + moves_of(plan.ending) { panic("the coach's words aren't its moves") }
  proof is_scored_as_typed(read_back, plan.coached)
  Advice { ending, finished, own_score, par }
}

proof fn is_scored_as_typed(typed: [Move], times: Times) {
  require not typed.is_empty(), routine.stops_are_whole(typed)
  require are_times_of(typed + [usual_stop], times)

  claim times.score() == score(tumble(with_stop(typed)))

  if typed.last()?.turn is none { rehearsal.a_second_stop_keeps_true_times(typed, times) }
  rehearsal.true_times_give_the_score(with_stop(typed), times)
}

pub fn Advice.coach_line(self) -> Text {
  ending = @ending else return "Coach: nothing to add."
  "Coach: added \"{ending}\", down from {@own_score} s."
}

pub fn Advice.par_line(self) -> Text { "Par: {@par} s." }
