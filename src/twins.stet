// How the store checks that nobody is listed twice. It mustn't call `naming.key`, as the
// mutations do, or one slip there would get past both.
import text_search
import unicode
import ./book { Relative }

// Whether each name that a change adds or alters differs from all the others in its family.
pub fn adds_none(before: [Relative], after: [Relative]) -> Bool {
  after.all(relative => {
    name = relative.person.name
    before.any(earlier => earlier.id == relative.id and earlier.person.name == name)
      or after.count(other => spelling(other.person.name) == spelling(name)) == 1
  })
}

// The characters that tell a name from another.
fn spelling(name: Str) -> List<Char> {
  folded = unicode.nfd(text_search.fold(unicode.name_key(name)))
  kept = folded.chars.list().filter(is_spelled_out).map(letter => "{letter}")
  unicode.nfd(kept.join("")).chars.list()
}

fn is_spelled_out(letter: Char) -> Bool {
  if unicode.is_default_ignorable(letter) { return false }
  if letter is '\u{13441}' | '\u{13442}' { return false }                // blank hieroglyphs
  if letter is '\u{1d165}' | '\u{1d16e}'..='\u{1d172}' { return false }  // parts of musical notes
  match unicode.category(letter).label {
    "Lu" | "Ll" | "Lt" | "Lm" | "Lo" | "Nd" | "Nl" | "No" => true
    // The marks past the block of accents include the vowels of scripts such as Hindi's.
    "Mn" | "Mc" | "Me" => letter > '\u{36f}'
    else => false
  }
}

// What every saved family has to pass. It ignores only the punctuation that the first release did,
// since a server doesn't start if a row that was saved earlier fails this.
pub fn are_distinct(relatives: [Relative]) -> Bool {
  Set.of(relatives.map(relative => relative.id)).size == relatives.size
    and Set.of(relatives.map(relative => first_spelling(relative.person.name))).size
      == relatives.size
}

fn first_spelling(name: Str) -> List<Char> {
  folded = text_search.fold(unicode.name_key(name))
  folded.chars.list().filter(letter => {
    letter is not '.' | ',' | '-' | '\'' | '’' and not unicode.trim("{letter}").is_empty()
  })
}
