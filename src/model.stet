// What a poll is made of, as it's saved.

// A form shows the message that follows each `where`.
pub type Title = Text
  where not it.is_blank() and it.char_count() <= 80, "Enter a title of up to 80 characters."

pub type SystemName = Text
  where not it.is_blank() and it.char_count() <= 30, "Name the system, in up to 30 characters."

pub type Note = Text where it.char_count() <= 300, "Keep this to 300 characters."

pub data System { owner_id: Text }

// One launch attempt.
pub data Poll {
  title: Title,
  briefing: Note,
  director_id: Text,
  opened_at: Moment,
  systems: Map<Text, System> = Map(),  // by name, in the order that they're called
  revision: Int = 0,                   // the number of its latest log entry
}

pub type Event = opened

// One line of a poll's log.
pub data Entry { at: Moment, author_id: Text, event: Event }
