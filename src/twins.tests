// These hold both ways of comparing names, the mutations' and the store's, to the rule in NOTES.md.
import server/scenarios
import ./families
import ./main { play }
import ./naming { is_legible }
import ./office { awaiting_mary, deceased, utc }

fn are_the_same(name: Str, other: Str) -> Bool {
  by_key = naming.key(name) == naming.key(other)
  expect by_key == (spelling(name) == spelling(other))
  by_key
}

test are_the_same {
  "Robert (Bob) Hale", `Robert "Bob" Hale` => true
  "O'Hale", "O`Hale"                       => true
  "Mary–Ann", "mary/ann"                   => true
  "Cal", "Cal\u{200b}"                     => true
  "Cal", "Cal\u{fe0f}\u{3164}"             => true
  "Łukasz Søren Đặng", "Lukasz Soren Dang" => true
  "IŞIK Strauß", "Işık STRAUSS"            => true
  "Ἑλένη", "ΕΛΕΝΗ"                         => true
  "ก\u{e48}♥\u{e38}", "ก\u{e48}\u{e38}"    => true
  "Cal Hale", "Hale, Cal"                  => false
  "Cal Hale II", "Cal Hale III"            => false
  "Cal Hale 2", "Cal Hale 3"               => false
  "राम", "रीमा"                            => false
  "かん", "がん"                           => false
  "김철수", "김철순"                       => false
}

test "no character's case or accent makes a new name, nor does any space or punctuation" {
  set_time_limit(2m)
  for code in 0..0x20000 {
    letter = Char.of(code) else continue
    category = unicode.category(letter).label
    if category is "Cn" | "Co" | "Lo" | "So" { continue }  // These are many, and mostly caseless.
    name: Text = "a{letter}"
    expect are_the_same(name, unicode.upper(name)) and are_the_same(name, unicode.lower(name))
    expect are_the_same(name, unicode.nfd(name)) and are_the_same(name, "{name}\u{306}")
    if category[0] is 'P' | 'Z' or category is "Cc" | "Cf" { expect are_the_same(name, "a") }
  }
}

test "a character makes a new name just when it's a visible letter or digit, or a mark that counts" {
  set_time_limit(5m)
  (first, end) = each((0, 0x10000), (0x10000, 0x20000), (0xe0000, 0xe0200), (0x10ff00, 0x110000))
  for code in first..end {
    letter = Char.of(code) else continue
    if code == 0x1cbc { continue }  // It's unassigned, but `unicode` takes it for a capital.
    expect (code, are_the_same("Cal", "Cal{letter}")) == (code, not should_count(letter))
  }
}

fn should_count(letter: Char) -> Bool {
  match Int(letter) {
    0x2bb | 0x2bc | 0x640 => false  // two apostrophes, and the stroke that stretches Arabic
    0x345 => true                   // It's read as an iota.
    // accents and vowel points
    0x300..=0x36f | 0x591..=0x5c2 | 0x5c7 | 0x64b..=0x65f | 0x670 => false
    0x1d165 | 0x1d16e..=0x1d172 => false  // the stem and flags of a musical note
    else => {
      is_mark = unicode.category(letter).label[0] == 'M'
      is_legible("{letter}") or (is_mark and not unicode.is_default_ignorable(letter))
    }
  }
}

// Each letter can be typed in any of four ways.
table Letter | forms: Str {
  e          | "e E é Ệ"
  o          | "o O ø Ö"
  sigma      | "σ Σ ς σ\u{301}"
  two        | "2 2 2 2"
  li         | "李 李 李 李"
}

table Filler | text: Str {
  nothing    | ""
  space      | "\u{a0}"
  dash       | " — "
  quote      | "“"
  bracket    | ")"
  invisible  | "\u{200e}"
  blank      | "\u{2800}"
  symbol     | "♥"
  sign       | "≠"
  half_note  | "\u{1d15e}"
}

type Form = Int where 0 <= it < 4
type Typing = List<(Letter, Form, Filler)>

fn typed(typing: Typing) -> Text {
  typing
    .map(((letter, form, filler)) => "{letter.forms.words().list()[form]}{filler.text}")
    .join("")
}

test "names are the same exactly when they have the same letters in order" (
  one: Typing,
  other: Typing,
) {
  plainly: Typing = one.map(key => (key.0, 0, :nothing))
  expect are_the_same(typed(one), typed(plainly))
  expect are_the_same(typed(one), typed(other))
    == (one.map(key => key.0) == other.map(key => key.0))
  expect are_the_same(typed(one), typed(one + other)) == other.is_empty()
}

test "the store never refuses a name that a mutation accepts" (name: Text) {
  expect naming.key(name).chars.list() == spelling(name)
  expect are_the_same(name, first_spelling(name).map(letter => "{letter}").join(""))
}

test "saved families are held to the first release's comparison, and no stricter one" {
  (twin, may_start) = each(("C. ÁL", false), ("(Cal)", true))
  cal = Relative { id: "1", person: book.Person { name: "Cal", kinship: "child" } }
  family = [cal, Relative { id: "2", person: book.Person { name: twin, kinship: "child" } }]
  expect are_distinct(family) == may_start
}

test "a symbol makes no second relative, arrangement or file" with scenarios {
  play(() => {
    office = awaiting_mary()
    for symbol in ["\u{2800}", "\u{fffc}", "\u{1d159}", "+", "♥"] {
      expect office.list([("Cal{symbol}", "child")]) fails e
        and e.message.starts_with("Cal is already listed")
      expect office.ann.send(office.renaming("Eli", "Cal{symbol}")) fails e
        and e.message.starts_with("Cal is already listed")
      expect office.arrange("Cremation{symbol}") fails e
        and e.message == "This family is already being asked about Cremation."
      expect office.ann.send(Server.families.open(utc, deceased("Walter Hale{symbol}"))) fails e
        and e.message == "There's already a file for Walter Hale, who died that day."
    }

    for name in ["Cal 2", "राम", "रमा", "かな", "がな"] { office.list([(name, "child")]) }
  })
}
