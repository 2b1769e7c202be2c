// These scenes start on a book that was saved before earlier objections were kept, or blank names
// refused. It holds:
// - Walter Hale's file. Mary and Sam objected to Viewing and to Cremation. Viewing was withdrawn,
//   Sam was removed, Mary consented to Cremation and to Flowers, and Flowers was carried out.
// - A file whose deceased, one relative and two arrangements have blank names. The relative has
//   consented to the first.
// - A kind of relationship with a blank name, and a director with one, who signs in as bo.
import calls { Edit }
import test_tabs { css }
import server/scenarios
import ./account { signed_in }
import ./book { Deceased, Plan }
import ./carrying_out
import ./office { day, Office }
import ./older_books { file_of, play_on }
import ./people
import ./ranking

const journal: [u8] = embed "nameless_book.journal"
const blank = "\u{200b}"

fn play(scene: fn()) { play_on(journal, scene) }

test "what was left standing on something withdrawn shows, but not on a record already fixed"
    with scenarios, test_tabs {
  play(() => {
    office = file_of("Walter Hale")
    expect office.statuses() == [:withdrawn, :ready, :carried_out]
    tab = office.directors_tab()
    tab.click("Carry out Cremation")
    tab.click("Mark as carried out")
    tab.click("Record of Cremation")
    expect tab.texts(css(".earlier-objections strong"))
      == ["Mary Hale", "A relative who has been removed"]
    expect tab.texts(css(".earlier-objections .note"))
      == ["No viewing", "Not wanted", "Not like this", "Not wanted"]

    flowers = office.director.send(Server.carrying_out.record(office.id, 2))
    expect flowers.earlier_objections.is_empty()
    expect flowers.tally.consenting().map(voice => voice.name) == ["Mary Hale"]
  })
}

test "a blank name that's already saved blocks no other change" with scenarios {
  play(() => {
    office = file_of(blank)
    Office { ann, director, .. } = office
    _ = ann.send(office.correcting_file(Deceased { ..office.file().deceased, notes: "A veteran" }))
    _ = ann.send(office.correcting(blank, it => { it.contact = "555 0100" }))
    _ = ann.send(office.replanning(0, Plan { title: blank, planned_for: day("2027-03-05") }))
    office.list([("Sam", "sibling")])
    office.arrange("Ashes")
    office.answer(blank, :objects, [2])
    director.send(Server.ranking.add("Cousin"))
    order = director.send(Server.ranking.list()).map(kind => kind.id)
    director.send(Server.ranking.reorder(order, order.reversed()))
    director.send(Server.ranking.reorder(order.reversed(), order))
    signed_in("bo").send(office.marking())
    expect office.statuses() == [:carried_out, :awaiting, :opposed]
  })
}

test "it can be corrected, though not to another blank one" with scenarios {
  play(() => {
    office = file_of(blank)
    (director, kind) = (copy office.director, copy office.file().ranking[8])
    name = each("Ida", "?")
    for reply in [
      director.post_call(office.correcting_file(Deceased { ..office.file().deceased, name })),
      director.post_call(office.renaming(blank, name)),
      director.post_call(office.replanning(1, Plan { title: name })),
      director.post_call(Server.ranking.rename(kind.id, Edit.of(kind.name, name))),
    ] {
      expect reply.status() == if name == "Ida" { 200 } else { 400 }
    }
  })
}

test "a director corrects an account's blank name, and no other" with scenarios, test_tabs {
  play(() => {
    (director, ann) = (signed_in(each("admin", "bo")), signed_in("ann"))
    everyone = director.send(Server.people.list())
    for person in everyone {
      correcting = Server.people.correct_name(person.id, "Mal")
      expect ann.send(correcting) fails e and e.message == "Only a director can manage accounts."
      if person.email != "bo@example.com" {
        expect director.send(correcting) fails e
          and e.message == "That account doesn't need a name."
      }
    }

    tab = director.open_tab("/people")
    expect tab.count(css("button", text: "Correct the name")) == 1
    tab.click("Correct the name of bo@example.com")
    tab.type("Name", "?")
    tab.click("Save")
    expect tab.is_visible("A name needs at least one visible letter or digit.")
    tab.type("Name", "Bo Lind")
    tab.click("Save")
    expect signed_in("bo").send(Server.account.my_name()) == "Bo Lind"
    expect tab.count(css("dialog")) == 0 and tab.count(css("button", text: "Correct the name")) == 0
  })
}
