// Boards and logs go by name. So two names that look the same count as one, and a new name is
// refused if it has a blank, a line break or a control character that could disguise it.
import calls
import unicode

// This is empty if the name shows nothing. Letters from different alphabets always differ.
pub fn key(name: Str) -> Text {
  var visible = ""
  for char in name.chars {
    if not unicode.is_default_ignorable(char) { visible.push_char(char) }
  }

  unicode.name_key(unicode.words(visible).join(" "))
}

pub fn check_new(name: Str, field: Str = "name") {
  if fault(name) is some(reason) { fail calls.invalid(reason, field: field) }
}

// Returns why a new name is refused, if it has a character that could blank or disguise it. Names
// that an earlier build saved may have any of these.
pub fn fault(name: Str) -> Str? {
  for char in name.chars {
    if fault_of(char) is some(reason) { return reason }
  }

  none
}

fn fault_of(char: Char) -> Str? {
  match char {
    '\u{2800}' => "A name can't have a blank Braille character (U+2800)."
    '\n'..='\r' | '\u{85}' | '\u{2028}' | '\u{2029}' => "A name can't have a line break."
    '\u{0}'..='\u{1f}' | '\u{7f}'..='\u{9f}' =>
      "A name can't have a tab or another control character."
    '\u{202a}'..='\u{202e}' | '\u{2066}'..='\u{2069}' =>
      "A name can't have a character that changes the direction of text."
    else => none
  }
}
