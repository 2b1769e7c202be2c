// What a new or changed name needs. The names' types can't ask for this, since a name that was
// saved without it has to be read, and sent back by a form that edits something else.
import unicode

// Whether it has at least one visible letter or digit, in any script.
pub fn is_legible(name: Str) -> Bool { name.chars.list().any(is_visible_letter_or_digit) }

fn is_visible_letter_or_digit(letter: Char) -> Bool {
  // Hangul's fillers, which are ignorable, and the two blank hieroglyphs count as letters.
  is_blank = unicode.is_default_ignorable(letter) or letter is '\u{13441}' | '\u{13442}'
  unicode.category(letter).label[0] is 'L' | 'N' and not is_blank
}
