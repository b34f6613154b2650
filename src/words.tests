// The words of each move.
fn words_of(routine: Str) -> List<List<Word>> { clauses(routine).map(clause => clause.words) }

expect words_of("Two BACKFLIPS") == [[:number(2.0), :action(:flip(:backward))]]
expect words_of("1.5s") == [[:number(1.5), :unit(1.0)]]
expect words_of("twenty .25") == [[:number(20.0), :number(0.25)]]
expect words_of("stop. rest") == [[:action(:stop)], [:action(:rest)]]
expect words_of("two and a half") == [[:number(2.5)]]
expect words_of("two and keep half") == [[:small(:keep), :number(2.5)]]
expect words_of("two and twice quarter") == [[:number(2.5)]]

expect words_of("once twice double triple")
  == [[:number(1.0), :small(:times), :number(2.0), :small(:times), :factor(2.0), :factor(3.0)]]

expect words_of("second seconds") == [[:second, :unit(1.0)]]

expect words_of("a of times keep the")
  == [[:small(:article), :small(:of), :small(:times), :small(:keep), :small(:filler)]]

test "a clause quotes all the words of its move" {
  expect clauses("Spin  twice,, then two and a half flips in 2s.").map(clause => clause.text)
    == ["spin twice", "two and a half flips in 2 s"]
}

test "the numbers up to twenty have names" {
  names = "one two three four five six seven eight nine ten eleven twelve thirteen fourteen fifteen"
    + " sixteen seventeen eighteen nineteen twenty"

  expect words_of(names) == words_of(List.filled_by(20, i => "{i + 1}").join(" "))
}

test "each of these parts two moves" {
  between = each(",", ";", "!", "\n", ". ", " and ", " then ")
  expect words_of("stop{between}rest") == [[:action(:stop)], [:action(:rest)]]
}

test "a half after a move is the start of the next one" {
  expect words_of("stop and a half") == [[:action(:stop)], [:small(:article), :factor(0.5)]]
}

test "only \"and\" joins a number to what follows, and only to less than one" {
  between = each("then a half", ", a half", "and a double", "and two half", "and 3")
  expect words_of("two {between}")[0] == [:number(2.0)]
}

test "a comma with a digit on only one side parts two moves" {
  expect words_of("stop,2,stop") == words_of("stop, 2, stop")
}

test "anything else is an unknown word" {
  text = each("moonwalk", "-1", "1e3", "1.2.3", "1,5", "10,000", "nan", "twos", "é")
  expect clauses("a {text}") fails UnknownWord { text }
}

test "synonyms mean the same" {
  synonyms = each(
    "cartwheel cartwheels",
    "somersault somersaults flip flips",
    "pirouette pirouettes spin spins spinning twirl twirls turn turns",
    "backflip backflips",
    "frontflip frontflips",
    "stop freeze",
    "rest pause wait still",
    "forward forwards front",
    "backward backwards back",
    "slow slowly gentle gently",
    "fast quick quickly sudden suddenly",
    "quarter quarters",
    "s seconds",
    "minute minutes",
    "hour hours",
    "a an",
    "the to do stand steady steadily",
  )
    .words()
    .map(word => words_of(word))

  for meaning in synonyms { expect meaning == synonyms[0] }
}
