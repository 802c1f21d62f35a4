table Gap  | typed: Str {
  space    | " "
  double   | "  "
  tab      | "\t"
  no_break | "\u{a0}"
  split    | " \u{200b} "
}

table Unseen  | typed: Str {
  nothing     | ""
  zero_width  | "\u{200b}"
  soft_hyphen | "\u{ad}"
  direction   | "\u{200e}"
  selector    | "\u{fe0f}"
}

type Word = Int where 0 <= it <= 99

test "a name's key is just its words, however they're spaced or padded" (
  words: List<(Gap, Word, Unseen)>,
) {
  typed = words.map(((gap, number, unseen)) => "{gap.typed}W{unseen.typed}{number}").join("")
  expect key(typed) == words.map(((_, number, _)) => "w{number}").join(" ")
}

expect key("Zoe\u{308}") == key("Zoë") and key("Zoë") != key("Zoe")

test "a name is at fault for just U+2800, line breaks and controls, wherever they are" {
  for code in 0..0x11_0000 {
    char = Char.of(code) else continue
    is_listed = unicode.category(char) is :control | :line_separator | :paragraph_separator
      or code == 0x2800
      or 0x202a <= code <= 0x202e
      or 0x2066 <= code <= 0x2069
    expect (fault("W{char}n") is not none) == is_listed
    if is_listed {
      expect fault("{char}W") is not none and fault("W{char}") is not none
    }
  }
}
