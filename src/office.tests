// What the scenes share: a funeral home with a director, a clerk named Ann, and Walter Hale's file.
import calls { Edit, ExportCall, Seen }
import test_tabs { BrowserTab }
import time
import server/scenarios { TestClient, wait }
import ../share/consent { Stance }
import ../share/means { Means }
import ../share/status { Status }
import ./account { signed_in }
import ./answers
import ./arrangements
import ./book { AttemptNote, Deceased, Person, Plan, Relative }
import ./carrying_out
import ./families
import ./file { File, Member, SearchReport }
import ./history
import ./people { invited }
import ./relatives
import ./searches

pub data Office { director: TestClient, ann: TestClient, id: Text }

pub fn day(text: Str) -> time.Date { time.Date.parse(text) else panic("not a date") }

pub fn deceased(name: Str, died_on: Str = "2027-02-26") -> Deceased {
  Deceased { name, died_on: day(died_on) }
}

pub fn Office.new() -> Office {
  (ann, _) = invited("ann")
  id = ann.send(Server.families.open(deceased("Walter Hale")))
  Office { director: signed_in("admin"), ann, id }
}

pub const mary = "Mary Hale"

// Two of three children consent to a cremation, and the widow hasn't answered.
pub fn awaiting_mary() -> Office {
  office = Office()
  office.list([(mary, "spouse"), ("Cal", "child"), ("Dee", "child"), ("Eli", "child")])
  office.arrange("Cremation")
  for name in ["Cal", "Dee"] { office.answer(name, :consents) }
  office
}

pub fn Office.anns_tab(self) -> BrowserTab { @ann.open_tab("/families/{@id}") }
pub fn Office.directors_tab(self) -> BrowserTab { @director.open_tab("/families/{@id}") }
pub fn Office.file(self) -> File { @ann.send(Server.file.show(@id)) }

pub fn Office.history(self) -> List<Text> {
  @ann.send(Server.history.of_family(@id)).map(line => line.text)
}

// Adds relatives, each given by a name and the id of a kinship.
pub fn Office.list(self, names_and_kinships: [(Str, Str)]) {
  for (name, kinship) in names_and_kinships {
    @ann.send(Server.relatives.add(@id, Person { name, kinship }))
  }
}

fn Office.member(self, name: Str) -> Member {
  members = @file().members
  members.first_where(member => member.relative.person.name == name) else panic("not listed")
}

pub fn Office.relative(self, name: Str) -> Relative { @member(name).relative }

pub fn Office.renaming(self, was: Str, name: Str) -> ExportCall<Person> {
  relative = @relative(was)
  change = Edit.of(relative.person, Person { ..relative.person, name })
  Server.relatives.correct(@id, relative.id, change)
}

pub fn Office.remove(self, name: Str, reason: Str = "A mistake") {
  @director.send(Server.relatives.remove(@id, Seen.of(@relative(name)), reason))
}

pub fn Office.arrange(self, title: Str, planned_for: time.Date? = none) {
  @ann.send(Server.arrangements.add(@id, Plan { title, planned_for }))
}

// The call that records an answer, from a screen that's up to date at this moment.
pub fn Office.answering(
  self,
  name: Str,
  stance: Stance,
  numbers: List<Int> = [0],
  note: Str = "By phone",
) -> ExportCall<()> {
  Server.answers.record(@id, Seen.of(@member(name).interview), numbers, stance, note)
}

pub fn Office.answer(self, name: Str, stance: Stance, numbers: List<Int> = [0]) {
  @ann.send(@answering(name, stance, numbers))
}

// The call that logs an attempt, from a screen that's up to date at this moment.
pub fn Office.logging(
  self,
  name: Str,
  means: Means,
  was_reached: Bool = false,
  note: AttemptNote = "No reply",
) -> ExportCall<()> {
  relative = @relative(name)
  Server.searches.log(@id, relative.id, Seen.of(relative.person.name), means, was_reached, note)
}

pub fn Office.miss(self, name: Str, means: Means = :phone) { @ann.send(@logging(name, means)) }

pub fn Office.reach(self, name: Str) {
  @ann.send(@logging(name, :phone, was_reached: true, note: "Picked up"))
}

// This meets the starting standard.
pub fn Office.search_fully(self, name: Str) {
  @miss(name, :phone)
  wait(1h)
  @miss(name, :letter)
  wait(47h)
  @miss(name, :phone)
}

pub fn Office.search(self, name: Str) -> SearchReport? { @member(name).search }

// The means of each attempt in their search.
pub fn Office.tried(self, name: Str) -> List<Means> {
  search = @search(name) else return []
  search.attempts.map(attempt => attempt.means)
}

// Who is entitled to decide it.
pub fn Office.deciding(self, number: Int = 0) -> List<Text> {
  @file().arrangements[number].tally.entitled.map(voice => voice.name)
}

pub fn Office.statuses(self) -> List<Status> { @file().arrangements.map(item => item.status) }

// The call that marks an arrangement as carried out, from a screen that's up to date at this
// moment.
pub fn Office.marking(self, number: Int = 0) -> ExportCall<()> {
  Server.carrying_out.mark(@id, Seen.of(@file().arrangements[number]), "")
}
