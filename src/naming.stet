// What a new or changed name needs. The names' types can't ask for this, since a name that was
// saved without it has to be read, and sent back by a form that edits something else.
import calls
import unicode

// Refuses a name at the form's field, unless it's legible or is the one that's `saved` already.
pub fn check(name: Str, saved: Str? = none, field: Str = "name") {
  claim succeeds == (is_legible(name) or saved == name)

  if saved != name and not is_legible(name) {
    fail calls.invalid("A name needs at least one visible letter or digit.", field: field)
  }
}

// Whether it has at least one visible letter or digit, in any script.
pub fn is_legible(name: Str) -> Bool { name.chars.list().any(is_visible_letter_or_digit) }

pub fn is_visible_letter_or_digit(letter: Char) -> Bool {
  // Hangul's fillers, which are ignorable, and the two blank hieroglyphs count as letters.
  is_blank = unicode.is_default_ignorable(letter) or letter is '\u{13441}' | '\u{13442}'
  unicode.category(letter).label[0] is 'L' | 'N' and not is_blank
}
