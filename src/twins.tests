// These hold both ways of comparing names, the mutations' and the store's, to the rule in NOTES.md.
import server/scenarios
import ./families
import ./main { play }
import ./office { awaiting_mary, deceased }

fn are_the_same(name: Str, other: Str) -> Bool {
  by_key = book.name_key(name) == book.name_key(other)
  expect by_key == (spelling(name) == spelling(other))
  by_key
}

test are_the_same {
  "Robert (Bob) Hale", `Robert "Bob" Hale` => true
  "O'Hale", "O`Hale"                       => true
  "Mary–Ann", "mary/ann"                   => true
  "Cal", "Cal\u{200b}"                     => true
  "Cal", "Cal\u{fe0f}\u{3164}"             => true
  "Łukasz Søren Đặng", "Lukasz Soren Dang" => true
  "IŞIK Strauß", "Işık STRAUSS"            => true
  "Ἑλένη", "ΕΛΕΝΗ"                         => true
  "Cal Hale", "Hale, Cal"                  => false
  "Cal Hale II", "Cal Hale III"            => false
  "Cal Hale 2", "Cal Hale 3"               => false
  "राम", "रीमा"                            => false
  "かん", "がん"                           => false
  "김철수", "김철순"                       => false
}

test "no character's case or accent makes a new name, nor does any space or punctuation" {
  set_time_limit(2m)
  for code in 0..0x20000 {
    letter = Char.of(code) else continue
    category = unicode.category(letter).label
    if category is "Cn" | "Co" | "Lo" | "So" { continue }  // These are many, and mostly caseless.
    name: Text = "a{letter}"
    expect are_the_same(name, unicode.upper(name)) and are_the_same(name, unicode.lower(name))
    expect are_the_same(name, unicode.nfd(name)) and are_the_same(name, "{name}\u{306}")
    if category[0] is 'P' | 'Z' or category is "Cc" | "Cf" { expect are_the_same(name, "a") }
  }
}

// Each letter can be typed in any of four ways.
table Letter | forms: Str {
  e          | "e E é Ệ"
  o          | "o O ø Ö"
  sigma      | "σ Σ ς σ\u{301}"
  two        | "2 2 2 2"
  li         | "李 李 李 李"
}

table Filler | text: Str {
  nothing    | ""
  space      | "\u{a0}"
  dash       | " — "
  quote      | "“"
  bracket    | ")"
  invisible  | "\u{200e}"
}

type Form = Int where 0 <= it < 4
type Typing = List<(Letter, Form, Filler)>

fn typed(typing: Typing) -> Text {
  typing
    .map(((letter, form, filler)) => "{letter.forms.words().list()[form]}{filler.text}")
    .join("")
}

test "names are the same exactly when they have the same letters in order" (
  one: Typing,
  other: Typing,
) {
  plainly: Typing = one.map(key => (key.0, 0, :nothing))
  expect are_the_same(typed(one), typed(plainly))
  expect are_the_same(typed(one), typed(other))
    == (one.map(key => key.0) == other.map(key => key.0))
  expect are_the_same(typed(one), typed(one + other)) == other.is_empty()
}

test "the store never refuses a name that a mutation accepts" (name: Text) {
  expect book.name_key(name).chars.list() == spelling(name)
  expect are_the_same(name, first_spelling(name).map(letter => "{letter}").join(""))
}

test "saved families are held to the first release's comparison, and no stricter one" {
  (twin, may_start) = each(("C. ÁL", false), ("(Cal)", true))
  cal = Relative { id: "1", person: book.Person { name: "Cal", kinship: "child" } }
  family = [cal, Relative { id: "2", person: book.Person { name: twin, kinship: "child" } }]
  expect are_distinct(family) == may_start
}

test "a symbol makes no second relative, arrangement or file" with scenarios {
  play(() => {
    office = awaiting_mary()
    for symbol in ["\u{2800}", "\u{fffc}", "\u{1d159}", "+", "♥"] {
      expect office.list([("Cal{symbol}", "child")]) fails e
        and e.message.starts_with("Cal is already listed")
      expect office.ann.send(office.renaming("Eli", "Cal{symbol}")) fails e
        and e.message.starts_with("Cal is already listed")
      expect office.arrange("Cremation{symbol}") fails e
        and e.message == "This family is already being asked about Cremation."
      expect office.ann.send(Server.families.open(deceased("Walter Hale{symbol}"))) fails e
        and e.message == "There's already a file for Walter Hale, who died that day."
    }

    for name in ["Cal 2", "राम", "रमा", "かな", "がな"] { office.list([(name, "child")]) }
  })
}
