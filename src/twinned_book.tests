// These scenes start on a book that was saved while symbols told names apart. It holds:
// - Walter Hale's file, with a second Cal whose name ends in a blank. Both consented to Embalming,
//   which was carried out. Cremation, "Flowers" and "Flowers ♥" are open.
// - Files for "Ida Moss" and "Ida Moss ✝", with one date of death.
// - The kinds of relationship "Parent" and "Parent+".
import calls { Edit }
import test_tabs { css }
import server/scenarios
import ./book { Deceased, Plan }
import ./office { day, mary }
import ./older_books { file_of, play_on }
import ./ranking

const journal: [u8] = embed "twinned_book.journal"
const twin = "Cal\u{2800}"

fn play(scene: fn()) { play_on(journal, scene) }

test "it opens, with its record as it was" with scenarios, test_tabs {
  play(() => {
    office = file_of("Walter Hale")
    expect office.statuses() == [:awaiting, :carried_out, :awaiting, :awaiting]
    tab = office.directors_tab()
    tab.click("Record of Embalming")
    expect tab.is_visible("3 of 4 entitled to decide")
    expect tab.texts(css(".relied-on strong")) == ["Cal", "Dee", twin]
  })
}

test "a pair blocks no change that leaves both names alone" with scenarios {
  play(() => {
    office = file_of("Walter Hale")
    for name in ["Cal", twin] {
      _ = office.ann.send(office.correcting(name, it => { it.contact = "555 0100" }))
      expect office.relative(name).person.contact == "555 0100"
    }

    for (number, title) in [(2, "Flowers"), (3, "Flowers ♥")] {
      dated = Plan { title, details: "Lilies", planned_for: day("2027-03-05") }
      expect office.ann.send(office.replanning(number, dated)) == dated
    }

    for name in ["Ida Moss", "Ida Moss ✝"] {
      mosses = file_of(name)
      noted = Deceased { ..mosses.file().deceased, notes: "A nurse" }
      expect mosses.ann.send(mosses.correcting_file(noted)) == noted
    }

    expect office.director.send(Server.ranking.rename("parent", Edit.of("Parent", "Parent")))
      == "Parent"
  })
}

test "neither of a pair can be renamed to a third spelling" with scenarios {
  play(() => {
    (office, mosses) = (file_of("Walter Hale"), file_of("Ida Moss ✝"))
    (director, ida) = (copy office.director, mosses.file().deceased)
    expect director.send(office.renaming(twin, "Cal+")) fails e
      and e.message.starts_with("Cal is already listed")
    expect director.send(office.replanning(3, Plan { title: "Flowers+" })) fails e
      and e.message == "This family is already being asked about Flowers."
    expect director.send(mosses.correcting_file(Deceased { ..ida, name: "Ida Moss+" })) fails e
      and e.message == "There's already a file for Ida Moss, who died that day."
    expect director.send(Server.ranking.rename("parent", Edit.of("Parent", "Parent♥"))) fails e
      and e.message == "That kind of relationship is already ranked."
  })
}

test "two such relatives block carrying out, until one is removed or renamed" with scenarios {
  play(() => {
    office = file_of("Walter Hale")
    office.answer(mary, :consents)
    expect office.director.send(office.marking()) fails e
      and e.message.starts_with("Someone is listed twice in this family")
    if each(true, false) {
      office.remove(twin)
    } else {
      _ = office.director.send(office.renaming(twin, "Cal Jr."))
    }

    office.director.send(office.marking())
    expect office.statuses()[0] is :carried_out
  })
}
