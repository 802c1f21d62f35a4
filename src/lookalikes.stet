// Boards and logs go by name, so two names that look the same have to count as one.
import unicode

// This is empty if the name shows nothing. Letters from different alphabets always differ.
pub fn key(name: Str) -> Text {
  var visible = ""
  for char in name.chars {
    if not unicode.is_default_ignorable(char) { visible.push_char(char) }
  }

  unicode.name_key(unicode.words(visible).join(" "))
}
