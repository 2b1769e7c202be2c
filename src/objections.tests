import calls { Seen }
import test_tabs { css }
import server/scenarios
import ./arrangements
import ./main { play }
import ./office { Office }
import ./relatives

// The widow objects to the cremation, and the son consents.
fn opposed() -> Office {
  office = Office()
  office.list([("Mary Hale", "spouse"), ("Cal Hale", "child")])
  office.arrange("Cremation")
  office.ann.send(office.answering("Mary Hale", :objects, note: "He wanted burial"))
  office.answer("Cal Hale", :consents)
  office
}

fn withdraw(office: Office, number: Int, reason: Str) {
  plan = copy office.file().arrangements[number].plan
  office.ann.send(Server.arrangements.withdraw(office.id, number, Seen.of(plan), reason))
}

fn remove(office: Office, name: Str, reason: Str) {
  office.director.send(Server.relatives.remove(office.id, Seen.of(office.relative(name)), reason))
}

test "however an objection ends, the director is shown it and the record prints it"
    with scenarios, test_tabs {
  play(() => {
    office = opposed()
    match each("reset", "removed", "withdrawn") {
      "reset" => {
        office.answer("Mary Hale", :undecided)
        office.answer("Mary Hale", :unreachable)
      }
      "removed" => remove(office, "Mary Hale", "Divorced in 2019")
      else => {
        withdraw(office, 0, "Start again")
        office.arrange("Cremation")
        office.answer("Mary Hale", :unreachable, [1])
        office.answer("Cal Hale", :consents, [1])
      }
    }

    tab = office.directors_tab()
    tab.click("Carry out Cremation")
    expect tab.has_text(css("dialog"), "He wanted burial")
    tab.click("Mark as carried out")
    tab.click("Record of Cremation")
    expect tab.has_text(css(".record"), "He wanted burial")
  })
}
