// What the scenes share: a funeral home with a director, a clerk named Ann, and Walter Hale's file.
// Their steps on the page are in screens.tests. account.tests and people.tests make other users.
import calls { Edit, ExportCall, Seen }
import tasks
import test_tabs { BrowserTab }
import time
import server/scenarios { TestClient, wait }
import ../share/consent { Stance }
import ../share/means { Means }
import ../share/status { Status }
import ./account { signed_in }
import ./answers
import ./arrangements
import ./book { AttemptNote, Deceased, Person, Plan, Relative, Standard }
import ./carrying_out
import ./dating { Timing }
import ./dossier { Dossier }
import ./families
import ./file { File, Member, SearchReport }
import ./history
import ./kinship { usual_ranking }
import ./passing_over { EarlyCase }
import ./people { invited }
import ./relatives
import ./searches
import ./standard

pub data Office { director: TestClient, ann: TestClient, id: Text }

pub const utc = 0  // how many minutes a screen in that zone is ahead of it

pub fn day(text: Str) -> time.Date { time.Date.parse(text) else panic("not a date") }

// Reads a time in 2027, in UTC, such as "03-01T09:00".
pub fn moment(text: Str) -> Moment { time.parse("2027-{text}:00Z") else panic("not a time") }

// Returns at once if that time has passed.
pub fn wait_until(text: Str) {
  left = moment(text) - Clock.now()
  if left > 0s { wait(left) }
}

pub fn deceased(name: Str, died_on: Str = "2027-02-26") -> Deceased {
  Deceased { name, died_on: day(died_on) }
}

pub fn usual_order() -> List<Text> { usual_ranking.map(kinship => kinship.id) }

// The usual order, with one kind moved to the top.
pub fn with_first(id: Text) -> List<Text> { usual_order().sorted_by(other => other != id) }

pub fn Office.new() -> Office {
  (ann, _) = invited("ann")
  id = ann.send(Server.families.open(utc, deceased("Walter Hale")))
  Office { director: signed_in("admin"), ann, id }
}

// The same staff, with a second file open.
pub fn Office.another_file(self, whose: Deceased = deceased("Ida Moss")) -> Office {
  Office { ..self, id: @ann.send(Server.families.open(utc, whose)) }
}

// The widow, Eve, hasn't answered about a cremation.
pub fn widowed() -> Office {
  office = Office()
  office.list([("Eve", "spouse")])
  office.arrange("Cremation")
  office
}

pub const mary = "Mary Hale"
pub const too_soon = "The search for Mary Hale doesn't meet the standard yet."

// Two of three children consent to a cremation, and the widow hasn't answered.
pub fn awaiting_mary() -> Office {
  office = Office()
  office.list([(mary, "spouse"), ("Cal", "child"), ("Dee", "child"), ("Eli", "child")])
  office.agree_on("Cremation")
  office
}

pub fn Office.anns_tab(self) -> BrowserTab { @ann.open_tab("/families/{@id}") }
pub fn Office.directors_tab(self) -> BrowserTab { @director.open_tab("/families/{@id}") }
pub fn Office.file(self) -> File { @ann.send(Server.file.show(@id)) }

pub fn Office.history(self) -> List<Text> {
  @ann.send(Server.history.of_family(@id)).map(line => line.text)
}

// Adds relatives, each given by a name and the id of a kinship.
pub fn Office.list(self, names_and_kinships: [(Str, Str)]) {
  for (name, kinship) in names_and_kinships {
    @ann.send(Server.relatives.add(@id, Person { name, kinship }))
  }
}

fn Office.member(self, name: Str) -> Member {
  members = @file().members
  members.first_where(member => member.relative.person.name == name) else panic("not listed")
}

pub fn Office.relative(self, name: Str) -> Relative { @member(name).relative }

// These four calls are from a screen that's up to date at this moment.
pub fn Office.correcting_file(self, wanted: Deceased) -> ExportCall<Deceased> {
  Server.families.correct(@id, utc, Edit.of(@file().deceased, wanted))
}

pub fn Office.correcting(self, name: Str, change: fn(edit Person)) -> ExportCall<Person> {
  relative = @relative(name)
  var person = copy relative.person
  change(edit person)
  Server.relatives.correct(@id, relative.id, Edit.of(relative.person, person))
}

pub fn Office.renaming(self, was: Str, name: Str) -> ExportCall<Person> {
  @correcting(was, it => { it.name = name })
}

pub fn Office.replanning(self, number: Int, wanted: Plan) -> ExportCall<Plan> {
  Server.arrangements.change(@id, number, Edit.of(@file().arrangements[number].plan, wanted))
}

pub fn Office.remove(self, name: Str, reason: Str = "A mistake") {
  @director.send(Server.relatives.remove(@id, Seen.of(@relative(name)), reason))
}

pub fn Office.arrange(self, title: Str, planned_for: time.Date? = none) {
  @ann.send(Server.arrangements.add(@id, Plan { title, planned_for }))
}

// Adds an arrangement that Cal and Dee consent to.
pub fn Office.agree_on(self, title: Str) {
  @arrange(title)
  for name in ["Cal", "Dee"] { @answer(name, :consents, [@statuses().size - 1]) }
}

pub fn Office.withdraw(self, number: Int, reason: Str = "Not wanted") {
  plan = copy @file().arrangements[number].plan
  @ann.send(Server.arrangements.withdraw(@id, number, Seen.of(plan), reason))
}

// The call that records an answer, from a screen that's up to date at this moment.
pub fn Office.answering(
  self,
  name: Str,
  stance: Stance,
  numbers: List<Int> = [0],
  note: Str = "By phone",
) -> ExportCall<()> {
  Server.answers.record(@id, Seen.of(@member(name).interview), numbers, stance, note)
}

pub fn Office.answer(self, name: Str, stance: Stance, numbers: List<Int> = [0]) {
  @ann.send(@answering(name, stance, numbers))
}

// The call that logs an attempt, from a screen that's up to date at this moment.
pub fn Office.logging(
  self,
  name: Str,
  means: Means,
  was_reached: Bool = false,
  note: AttemptNote = "No reply",
  made: Str = "",
) -> ExportCall<()> {
  relative = @relative(name)
  timing = Timing {
    given_time: if made.is_empty() { none } else { moment(made) },
    minutes_ahead_of_utc: utc,
  }

  seen_name = Seen.of(relative.person.name)
  Server.searches.log(@id, relative.id, seen_name, means, was_reached, note, timing)
}

pub fn Office.miss(self, name: Str, means: Means = :phone, made: Str = "") {
  @ann.send(@logging(name, means, made: made))
}

pub fn Office.reach(self, name: Str, made: Str = "") {
  @ann.send(@logging(name, :phone, was_reached: true, note: "Picked up", made: made))
}

// This meets the starting standard.
pub fn Office.search_fully(self, name: Str) {
  @miss(name, :phone)
  wait(1h)
  @miss(name, :letter)
  wait(47h)
  @miss(name, :phone)
}

pub fn Office.search(self, name: Str) -> SearchReport? { @member(name).search }

// The means of each attempt in their search.
pub fn Office.tried(self, name: Str) -> List<Means> {
  search = @search(name) else return []
  search.dossier.attempts.map(attempt => attempt.means)
}

pub fn Office.set_standard(self, wanted: Standard) {
  _ = @director.send(Server.standard.change(Edit.of(@ann.send(Server.standard.show()), wanted)))
}

// The file has no dossier for someone with no search. A caller could still make one up.
pub fn Office.dossier(self, name: Str) -> Dossier {
  member = @member(name)
  member.search?.dossier
    else Dossier { relative_id: member.relative.id, name, attempts: [], objections: [] }
}

// These two calls are from a screen that's up to date at this moment.
pub fn Office.passing_over(self, name: Str) -> ExportCall<()> {
  Server.passing_over.in_full(@id, Seen.of(@dossier(name)), "Moved abroad, no address")
}

pub fn Office.passing_over_early(self, name: Str, number: Int = 0) -> ExportCall<()> {
  plan = copy @file().arrangements[number].plan
  shown = EarlyCase { dossier: @dossier(name), number, title: plan.title, details: plan.details }
  Server.passing_over.early(@id, Seen.of(shown), "It can't wait")
}

pub fn Office.pass_over(self, name: Str) { @director.send(@passing_over(name)) }

pub fn Office.pass_over_early(self, name: Str, number: Int = 0) {
  @director.send(@passing_over_early(name, number))
}

// How many of those entitled consent, as in "2 of 3".
pub fn Office.count(self, number: Int = 0) -> Text {
  tally = copy @file().arrangements[number].tally
  "{tally.consenting().size} of {tally.entitled.size}"
}

// Who is entitled to decide it.
pub fn Office.deciding(self, number: Int = 0) -> List<Text> {
  @file().arrangements[number].tally.entitled.map(voice => voice.name)
}

pub fn Office.statuses(self) -> List<Status> { @file().arrangements.map(item => item.status) }

// The call that marks an arrangement as carried out, from a screen that's up to date at this
// moment.
pub fn Office.marking(self, number: Int = 0) -> ExportCall<()> {
  Server.carrying_out.mark(@id, Seen.of(@file().arrangements[number]), "")
}

// Sends two calls at once, each from its own caller. The scene is played with each starting first.
pub fn race(racers: [(TestClient, ExportCall<()>)]) {
  first = each(0, 1)
  simulate(only: [], () => {
    _ = tasks.map_index(2, i => {
      (caller, call) = racers[(first + i) % 2]
      caller.post_call(call)
    })
  })
}
