table Gap  | typed: Str {
  space    | " "
  double   | "  "
  tab      | "\t"
  no_break | "\u{a0}"
  split    | " \u{200b} "
}

table Unseen  | typed: Str {
  nothing     | ""
  zero_width  | "\u{200b}"
  soft_hyphen | "\u{ad}"
  direction   | "\u{200e}"
  selector    | "\u{fe0f}"
}

type Word = Int where 0 <= it <= 99

test "a name's key is just its words, however they're spaced or padded" (
  words: List<(Gap, Word, Unseen)>,
) {
  typed = words.map(((gap, number, unseen)) => "{gap.typed}W{unseen.typed}{number}").join("")
  expect key(typed) == words.map(((_, number, _)) => "w{number}").join(" ")
}

expect key("Zoe\u{308}") == key("Zoë") and key("Zoë") != key("Zoe")
