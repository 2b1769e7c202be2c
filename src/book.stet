// What the book holds about each family. A form shows the message that follows each `where`.
import time
import unicode

pub type Name = Text
  where not unicode.trim(it).is_empty() and it.char_count() <= 100,
    "Enter a name of up to 100 characters."

pub type Note = Text where it.char_count() <= 1_000, "Keep this to 1,000 characters."

pub data Deceased { name: Name, died_on: time.Date, notes: Note = "" }

pub data Family { deceased: Deceased }
