// The words that a routine is written in.
import ./tuning { Axis }

pub type Direction = left | right | forward | backward
pub type Pace = slow | normal | fast
pub type Action = turn(Axis) | flip(Direction) | stop | rest

pub type Word =
  | action(Action)
  | direction(Direction)
  | pace(Pace)
  | number(F64)
  | factor(F64)  // Multiplies the number before it, if there is one, as in "three quarters".
  | unit(F64)    // So many seconds.
  | for_time
  | in_time
  | separator
  | filler

table vocabulary(word: Str) -> Word? {
  "cartwheel" or "cartwheels"                 => :action(:turn(:cartwheel))
  "somersault" or "somersaults" or "flip" or "flips" => :action(:turn(:somersault))
  "pirouette" or "pirouettes" or "twirl" or "twirls" => :action(:turn(:pirouette))
  "spin" or "spins" or "spinning" or "turn" or "turns" => :action(:turn(:pirouette))
  "backflip" or "backflips"                   => :action(:flip(:backward))
  "frontflip" or "frontflips"                 => :action(:flip(:forward))
  "stop" or "freeze"                          => :action(:stop)
  "rest" or "pause" or "wait" or "still"      => :action(:rest)
  "left"                                      => :direction(:left)
  "right"                                     => :direction(:right)
  "forward" or "forwards" or "front"          => :direction(:forward)
  "backward" or "backwards" or "back"         => :direction(:backward)
  "slow" or "slowly" or "gentle" or "gently"  => :pace(:slow)
  "fast" or "quick" or "quickly" or "sudden" or "suddenly" => :pace(:fast)
  "once"                                      => :number(1.0)
  "twice"                                     => :number(2.0)
  "quarter" or "quarters"                     => :factor(0.25)
  "half"                                      => :factor(0.5)
  "double"                                    => :factor(2.0)
  "triple"                                    => :factor(3.0)
  "s" or "second" or "seconds"                => :unit(1.0)
  "minute" or "minutes"                       => :unit(60.0)
  "hour" or "hours"                           => :unit(3600.0)
  "for"                                       => :for_time
  "in"                                        => :in_time
  "and" or "then"                             => :separator
  "a" or "an" or "the" or "to" or "of" or "do" or "times" => :filler
  "keep" or "stand" or "steady" or "steadily" => :filler
  else                                        => none
}

const number_names: List<Text> = [
  "one", "two", "three", "four", "five", "six", "seven", "eight", "nine", "ten", "eleven", "twelve",
  "thirteen", "fourteen", "fifteen", "sixteen", "seventeen", "eighteen", "nineteen", "twenty",
]

fn number(word: Str) -> F64? {
  if number_names.find_where(name => name == word) is some(index) { return F64(index + 1) }
  if word.bytes.all(byte => byte.is_digit() or byte == '.') { word.to_float() } else { none }
}

pub data Token { text: Text, word: Word }

pub data UnknownWord { text: Text }

const punctuation = ascii_set(",;!\n")

// The comma in "1,5" could be a decimal point, or could part two moves.
fn has_comma_between_digits(word: Str) -> Bool {
  for at in 1..word.size - 1 {
    if word[at] == ',' and word[at - 1].is_digit() and word[at + 1].is_digit() { return true }
  }

  false
}

// Splits a routine into words. Punctuation becomes a separator.
pub fn tokens(routine: Str) -> List<Token> {
  if routine.words().first_where(has_comma_between_digits) is some(text) {
    fail UnknownWord { text }
  }

  var found = List<Token>()
  for clause in routine.lower_ascii().split_in(punctuation) {
    for written in clause.words() {
      text = written.trim_suffix(".")
      if not text.is_empty() { add_word(edit found, text) }
      if text != written { found.push(Token { text: ".", word: :separator }) }
    }

    found.push(Token { text: ",", word: :separator })
  }

  join_fractions(found)
}

fn add_word(edit found: List<Token>, text: Str) {
  if vocabulary(text) is some(word) {
    found.push(Token { text, word })
  } else if number(text) is some(value) {
    found.push(Token { text, word: :number(value) })
  } else if text[0].is_digit()
      and text.strip_suffix("s") is some(digits)
      and number(digits) is some(value) {
    found.push(Token { text: digits, word: :number(value) })
    found.push(Token { text: "s", word: :unit(1.0) })
  } else {
    fail UnknownWord { text }
  }
}

// Makes one token of each number such as "two and a half", whose "and" doesn't begin another move.
fn join_fractions(found: [Token]) -> List<Token> {
  var joined = List<Token>(), at = 0
  while at < found.size {
    if mixed_number(found[at..]) is some((value, length)) {
      text = found[at..].first_items(length).map(token => token.text).join(" ")
      joined.push(Token { text, word: :number(value) })
      at += length
    } else {
      joined.push(found[at])
      at += 1
    }
  }

  joined
}

// If `rest` starts with such a number, returns its value and how many tokens it has.
fn mixed_number(rest: [Token]) -> (F64, Size)? {
  [first, second, ..] = rest else return none
  :number(whole) = first.word else return none
  if second.text != "and" { return none }

  // "Spin twice and a half" is one move, but "spin twice and a half cartwheel" is two.
  if first.text is "once" | "twice" and names_a_move(rest[2..]) { return none }

  (fraction, length) = match rest[2..].first_items(2).map(token => token.word) {
    [:factor(part), ..] => (part, 3)
    [:filler, :factor(part)] => (part, 4)
    [:number(parts), :factor(part)] => (parts * part, 4)
    else => return none
  }

  if fraction < 1.0 { (whole + fraction, length) } else { none }
}

// Whether a move is named before the next separator.
fn names_a_move(rest: [Token]) -> Bool {
  rest.first_where(token => token.word is :action(_) | :separator)?.word is some(:action(_))
}
