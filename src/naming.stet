// The rules on names: what a new or changed one needs, and when two are the same.
import calls
import text_search
import unicode

// Refuses a name at the form's field, unless it's legible or is the one that's `saved` already. The
// names' types can't ask for this, since a name that was saved without it has to be read, and sent
// back by a form that edits something else.
pub fn check(name: Str, saved: Str? = none, field: Str = "name") {
  claim succeeds == (is_legible(name) or saved == name)

  if saved != name and not is_legible(name) {
    fail calls.invalid("A name needs at least one visible letter or digit.", field: field)
  }
}

// Whether it has at least one visible letter or digit, in any script.
pub fn is_legible(name: Str) -> Bool { name.chars.list().any(is_visible_letter_or_digit) }

fn is_visible_letter_or_digit(letter: Char) -> Bool {
  // Hangul's fillers, which are ignorable, and the two blank hieroglyphs count as letters.
  is_blank = unicode.is_default_ignorable(letter) or letter is '\u{13441}' | '\u{13442}'
  unicode.category(letter).label[0] is 'L' | 'N' and not is_blank
}

// Two names are the same if they have the same key. Only letters and digits tell them apart, with
// the marks that aren't accents, and capitals make no difference.
pub fn key(name: Str) -> Text {
  var kept = ""
  for letter in unicode.nfd(text_search.fold(unicode.name_key(name))).chars {
    if is_visible_letter_or_digit(letter) or is_spelling_mark(letter) { kept.push_char(letter) }
  }

  unicode.nfd(kept)  // Marks that something ignored kept apart may be out of order.
}

// A mark that's part of a spelling, such as a vowel in Hindi.
fn is_spelling_mark(letter: Char) -> Bool {
  is_accent = letter is '\u{300}'..='\u{36f}'

  // A musical note is a symbol, but comes apart into its head and these.
  is_stem_or_flag = letter is '\u{1d165}' | '\u{1d16e}'..='\u{1d172}'
  unicode.category(letter).label.starts_with("M")
    and not (is_accent or is_stem_or_flag or unicode.is_default_ignorable(letter))
}

expect key(" Walter  HALE, Jr. ") == key("walter hale jr")
expect key("Walter Hale") != key("Walter Hale Jr.")
