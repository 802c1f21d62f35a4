// Boards and logs go by name, so two names that look the same have to count as one.
import unicode

pub fn key(name: Str) -> Text { unicode.name_key(name) }
