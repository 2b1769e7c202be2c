import calls { Edit }
import test_tabs { css }
import server/scenarios { anonymous }
import ./account
import ./book { Plan }
import ./families
import ./main { play }
import ./office { deceased, Office, utc, widowed }
import ./people
import ./ranking

// Every call that sets a name.
type Call =
  | open_file
  | correct_file
  | add_relative
  | correct_relative
  | add_arrangement
  | change_arrangement
  | add_kinship
  | rename_kinship
  | invite
  | join

fn give_name(office: Office, call: Call, name: Str) {
  director = office.director
  match call {
    :open_file => _ = director.send(Server.families.open(utc, deceased(name, "2027-02-01")))
    :correct_file => _ = director.send(office.correcting_file(deceased(name)))
    :add_relative => office.list([(name, "child")])
    :correct_relative => _ = director.send(office.renaming("Eve", name))
    :add_arrangement => office.arrange(name)
    :change_arrangement => _ = director.send(office.replanning(0, Plan { title: name }))
    :add_kinship => director.send(Server.ranking.add(name))
    :rename_kinship => _ = director.send(Server.ranking.rename("parent", Edit.of("Parent", name)))
    :invite => director.send(Server.people.invite(name, "bo@example.com", :staff))
    :join => anonymous().send(Server.account.join(name, "cy@example.com", "a-password", none))
  }
}

const refusal = "A name needs at least one visible letter or digit."

test "a name with no visible letter or digit is refused everywhere" with scenarios {
  play(() => {
    office = widowed()
    for call in Call.all {
      for name in ["\u{200b}", "\u{3164}", "\u{2800}", "?"] {
        expect give_name(office, call, name) fails e and e.message == refusal
      }
    }
  })
}

test "each form says why it refuses such a name" with scenarios, test_tabs {
  play(() => {
    tab = widowed().directors_tab()
    (field, button) = match each(0..7) {
      0 => {
        tab.click("Edit file")
        ("Name of the deceased", "Save")
      }
      1 => {
        tab.click("Add a relative")
        tab.type("Relationship", "Sibling")
        ("Full name", "Add")
      }
      2 => {
        tab.click("Add an arrangement")
        ("Arrangement", "Add")
      }
      3 => {
        tab.visit("/ranking")
        ("Another kind of relationship", "Add")
      }
      4 => {
        tab.visit("/ranking")
        tab.click("Rename Parent")
        ("Name", "Save")
      }
      5 => {
        tab.visit("/people")
        tab.type("Their email", "bo@example.com")
        ("Their name", "Invite")
      }
      else => {
        tab.click("Sign out")
        tab.click("Create an account")
        tab.type("Email", "cy@example.com")
        tab.type("Password", "a-password")
        ("Name", "Join")
      }
    }

    tab.type(field, "\u{200b}")
    tab.click(button)
    expect tab.has_text(css("body"), refusal)
  })
}

test "a letter or a digit of any script will do" with scenarios {
  play(() => {
    (call, name) = (Call.all[each(0..Call.all.size)], each("李明", "O'Neil", "2"))
    give_name(widowed(), call, name)
  })
}

test is_legible {
  "राम"                => true
  "김"                 => true
  "٣"                  => true
  "፫"                  => true
  "〇"                 => true
  "\u{200b}(é)"        => true
  ""                   => false
  "\u{115f}\u{1160}"   => false
  "\u{ffa0}"           => false
  "\u{13441}\u{13442}" => false
  "\u{301}"            => false
  "— … ★ 🙂"           => false
}

test "every letter and digit counts, but for six blanks, and no space, mark, sign or control does" {
  set_time_limit(2m)
  var blanks = List<Int>()
  for code in 0..0x40000 {
    letter = Char.of(code) else continue
    counts = is_legible("{letter}")
    if unicode.is_letter(letter) or unicode.is_digit(letter) {
      if not counts { blanks.push(code) }
    } else if counts {
      expect unicode.category(letter).label is "Nl" | "No"
    }
  }

  expect blanks == [0x115f, 0x1160, 0x3164, 0xffa0, 0x13441, 0x13442]
}
