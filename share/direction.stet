// Keeps right-to-left text from reordering the words and times around it.

// Use this for any name or note that shares a line with other text. Most come back as they are.
pub fn isolated(text: Str) -> Text {
  if not text.chars.any(can_reorder) { return text }
  var inside = ""
  for char in text.chars {
    match char {
      // A note, or a name that an earlier build saved, could end the isolate with one of these.
      '\u{2066}'..='\u{2069}' => {}
      '\n' | '\r' | '\u{1c}'..='\u{1e}' | '\u{85}' | '\u{2029}' => inside.push(' ')
      else => inside.push_char(char)
    }
  }

  "\u{2068}{inside}\u{2069}"
}

// These are the blocks that Unicode keeps for right-to-left scripts, and its direction controls.
fn can_reorder(char: Char) -> Bool {
  char is '\u{590}'..='\u{8ff}' | '\u{fb1d}'..='\u{fdff}' | '\u{fe70}'..='\u{fefe}'
    or char is '\u{10800}'..='\u{10fff}' | '\u{1e800}'..='\u{1efff}'
    or char is '\u{200f}' | '\u{202a}'..='\u{202e}' | '\u{2066}'..='\u{2069}'
}
