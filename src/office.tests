// What the scenes share: a funeral home with a director, a clerk named Ann, and Walter Hale's file.
import test_tabs { BrowserTab }
import time
import server/scenarios { TestClient }
import ./account { signed_in }
import ./arrangements
import ./book { Deceased, Person, Plan, Relative }
import ./families
import ./file { File }
import ./history
import ./people { invited }
import ./relatives

pub data Office { director: TestClient, ann: TestClient, id: Text }

pub fn day(text: Str) -> time.Date { time.Date.parse(text) else panic("not a date") }

pub fn deceased(name: Str, died_on: Str = "2027-02-26") -> Deceased {
  Deceased { name, died_on: day(died_on) }
}

pub fn Office.new() -> Office {
  (ann, _) = invited("ann")
  id = ann.send(Server.families.open(deceased("Walter Hale")))
  Office { director: signed_in("admin"), ann, id }
}

pub fn Office.anns_tab(self) -> BrowserTab { @ann.open_tab("/families/{@id}") }
pub fn Office.directors_tab(self) -> BrowserTab { @director.open_tab("/families/{@id}") }
pub fn Office.file(self) -> File { @ann.send(Server.file.show(@id)) }

pub fn Office.history(self) -> List<Text> {
  @ann.send(Server.history.of_family(@id)).map(line => line.text)
}

// Adds relatives, each given by a name and the id of a kinship.
pub fn Office.list(self, names_and_kinships: [(Str, Str)]) {
  for (name, kinship) in names_and_kinships {
    @ann.send(Server.relatives.add(@id, Person { name, kinship }))
  }
}

pub fn Office.relative(self, name: Str) -> Relative {
  members = @file().members
  members.first_where(member => member.relative.person.name == name)?.relative
    else panic("not listed")
}

pub fn Office.arrange(self, title: Str, planned_for: time.Date? = none) {
  @ann.send(Server.arrangements.add(@id, Plan { title, planned_for }))
}
