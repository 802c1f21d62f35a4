import unicode

table Piece     | typed: Str | is_harmless: Bool {
  latin         | "Zoë 2"    | true
  chinese       | "天气"     | true
  line_break    | "\n"       | true
  paragraph_end | "\u{2029}" | true
  hebrew        | "דנה"      | false
  arabic_digit  | "\u{663}"  | false
  mark          | "\u{200f}" | false
  override      | "\u{202e}" | false
  open_isolate  | "\u{2067}" | false
  close_isolate | "\u{2069}" | false
}

test "text that could reorder its line is in one isolate, which nothing in it ends" (
  pieces: List<Piece>,
) {
  typed = pieces.map(it => it.typed).join("")
  if pieces.all(it => it.is_harmless) {
    expect isolated(typed) == typed
  } else {
    inside = isolated(typed).strip_prefix("\u{2068}")?.strip_suffix("\u{2069}") else never
    expect not inside.chars.any(char => char is '\n' | '\u{2029}' | '\u{2066}'..='\u{2069}')
    expect inside.contains("דנה") == pieces.has(:hebrew)
  }
}

test "that takes in every letter of the usual right-to-left scripts" {
  for code in 0..0x2_0000 {
    char = Char.of(code) else continue
    if unicode.script(char) is :hebrew | :arabic | :syriac | :thaana | :nko | :adlam {
      expect can_reorder(char)
    }
  }
}
