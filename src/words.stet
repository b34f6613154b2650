// The words that a routine is written in. Only this module knows how they're spelled.
import ./routine { Pace }
import ./tuning { Axis }

pub type Direction = left | right | forward | backward
pub type Action = turn(Axis) | flip(Direction) | stop | rest

// These say nothing by themselves, but all except `filler` affect how other words are read.
pub type SmallWord = article | of | times | keep | filler

pub type Word =
  | action(Action)
  | direction(Direction)
  | pace(Pace)
  | number(F64)
  | factor(F64)  // Multiplies the number before it, if there is one, as in "three quarters".
  | unit(F64)    // So many seconds.
  | second       // A unit, or "another", as the words around it decide.
  | for_time
  | in_time
  | small(SmallWord)
  | so_many_times(F64)  // Short for a number and "times".
  | conjunction         // Adds a fraction to a number, or else parts two moves.
  | separator

table vocabulary(word: Str) -> Word? {
  "cartwheel" or "cartwheels"                => :action(:turn(:cartwheel))
  "somersault" or "somersaults" or "flip" or "flips" => :action(:turn(:somersault))
  "pirouette" or "pirouettes" or "twirl" or "twirls" => :action(:turn(:pirouette))
  "spin" or "spins" or "spinning" or "turn" or "turns" => :action(:turn(:pirouette))
  "backflip" or "backflips"                  => :action(:flip(:backward))
  "frontflip" or "frontflips"                => :action(:flip(:forward))
  "stop" or "freeze"                         => :action(:stop)
  "rest" or "pause" or "wait" or "still"     => :action(:rest)
  "left"                                     => :direction(:left)
  "right"                                    => :direction(:right)
  "forward" or "forwards" or "front"         => :direction(:forward)
  "backward" or "backwards" or "back"        => :direction(:backward)
  "slow" or "slowly" or "gentle" or "gently" => :pace(:slow)
  "fast" or "quick" or "quickly" or "sudden" or "suddenly" => :pace(:fast)
  "once"                                     => :so_many_times(1.0)
  "twice"                                    => :so_many_times(2.0)
  "quarter" or "quarters"                    => :factor(0.25)
  "half"                                     => :factor(0.5)
  "double"                                   => :factor(2.0)
  "triple"                                   => :factor(3.0)
  "second"                                   => :second
  "s" or "seconds"                           => :unit(1.0)
  "minute" or "minutes"                      => :unit(60.0)
  "hour" or "hours"                          => :unit(3600.0)
  "for"                                      => :for_time
  "in"                                       => :in_time
  "a" or "an"                                => :small(:article)
  "of"                                       => :small(:of)
  "times"                                    => :small(:times)
  "keep"                                     => :small(:keep)
  "the" or "to" or "do" or "stand" or "steady" or "steadily" => :small(:filler)
  "and"                                      => :conjunction
  "then"                                     => :separator
  else                                       => none
}

const number_names: List<Text> = [
  "one", "two", "three", "four", "five", "six", "seven", "eight", "nine", "ten", "eleven", "twelve",
  "thirteen", "fourteen", "fifteen", "sixteen", "seventeen", "eighteen", "nineteen", "twenty",
]

fn number(word: Str) -> F64? {
  if number_names.find_where(name => name == word) is some(index) { return F64(index + 1) }
  if word.bytes.all(byte => byte.is_digit() or byte == '.') { word.to_float() } else { none }
}

data Token { text: Text, word: Word }

pub data UnknownWord { text: Text }

const punctuation = ascii_set(",;!\n")

// The comma in "1,5" could be a decimal point, or could part two moves.
fn has_comma_between_digits(word: Str) -> Bool {
  for at in 1..word.size - 1 {
    if word[at] == ',' and word[at - 1].is_digit() and word[at + 1].is_digit() { return true }
  }

  false
}

// Splits a routine into words. Punctuation becomes a separator, and so does the routine's end.
fn tokens(routine: Str) -> List<Token> {
  if routine.words().first_where(has_comma_between_digits) is some(text) {
    fail UnknownWord { text }
  }

  var found = List<Token>()
  for stretch in routine.lower_ascii().split_in(punctuation) {
    for written in stretch.words() {
      text = written.trim_suffix(".")
      if not text.is_empty() { add_word(edit found, text) }
      if text != written { found.push(Token { text: ".", word: :separator }) }
    }

    found.push(Token { text: ",", word: :separator })
  }

  found
}

fn add_word(edit found: List<Token>, text: Str) {
  if vocabulary(text) is some(word) {
    found.push(Token { text, word })
  } else if number(text) is some(value) {
    found.push(Token { text, word: :number(value) })
  } else if text[0].is_digit()
      and text.strip_suffix("s") is some(digits)
      and number(digits) is some(value) {
    found.push(Token { text: digits, word: :number(value) })
    found.push(Token { text: "s", word: :unit(1.0) })
  } else {
    fail UnknownWord { text }
  }
}

// The words of one move. They include no separator, conjunction or `so_many_times`.
pub data Clause {
  words: List<Word>,
  text: Text,  // For quoting in a message.
}

// Splits a routine into a clause for each move.
pub fn clauses(routine: Str) -> List<Clause> {
  all = tokens(routine)
  var found = List<Clause>(), at = 0
  while at < all.size {
    (words, length) = words_of_move(all[at..])
    if length > 0 {
      text = all[at..at + length].map(token => token.text).join(" ")
      found.push(Clause { words, text })
    }

    at += length + 1
  }

  found
}

// Returns the words of the move that `rest` starts with, and how many tokens it has.
fn words_of_move(rest: [Token]) -> (List<Word>, Size) {
  var words = List<Word>(), at = 0
  while rest[at].word is not :separator | :conjunction {
    if mixed_number(rest[at..]) is some((value, length)) {
      // "Keep" counts wherever it is in a move, even in "2 and keep half".
      if rest[at..at + length].any(token => token.word == :small(:keep)) {
        words.push(:small(:keep))
      }

      words.push(:number(value))
      at += length
    } else {
      match rest[at].word {
        :so_many_times(count) => words.extend([:number(count), :small(:times)])
        else => words.push(rest[at].word)
      }

      at += 1
    }
  }

  (words, at)
}

// If `rest` starts with a number such as "two and a half", whose "and" doesn't begin another move,
// returns its value and how many tokens it has.
fn mixed_number(rest: [Token]) -> (F64, Size)? {
  [first, next, ..] = rest else return none
  if next.word is not :conjunction { return none }

  // "Spin twice and a half" is one move, but "spin twice and a half cartwheel" is two.
  whole = match first.word {
    :number(value) => value
    :so_many_times(count) if not names_a_move(rest[2..]) => count
    else => return none
  }

  (fraction, length) = match rest[2..].first_items(2).map(token => token.word) {
    [:factor(part), ..] => (part, 3)
    [:small(_), :factor(part)] => (part, 4)
    [:number(parts) | :so_many_times(parts), :factor(part)] => (parts * part, 4)
    else => return none
  }

  if fraction < 1.0 { (whole + fraction, length) } else { none }
}

// Whether a move is named before the next separator or conjunction.
fn names_a_move(rest: [Token]) -> Bool {
  next = rest.first_where(token => token.word is :action(_) | :separator | :conjunction)
  next?.word is some(:action(_))
}
