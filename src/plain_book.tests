// A plain model of one family's file, written from NOTES.md. It mustn't call the server's code.
// Relatives go by name, and each method that returns a Bool says whether the change is accepted.
import ../share/consent { Stance }
import ../share/means { Means }
import ../share/status { Status }

pub data PlainFile {
  kinships: Map<Text, Text> = Map(),
  items: List<Item> = [],
  objections: List<Objection> = [],          // in the order that they were made
  searches: Map<Text, PlainSearch> = Map(),  // for everyone who has had an attempt logged
  contacts: Map<Text, List<Int>> = Map(),    // each minute in which they were reached
}

pub data PlainStandard { attempts: Int = 3, means: Int = 2, hours: Int = 48 }

// Times are in minutes from 9:00 on March 1. Each death was on February 26.
const day_of_death = -81 * 60

// A search's tries are in the order that they were made.
data Try { means: Means, minute: Int }
data PlainSearch { tries: List<Try> = [], is_in_full: Bool = false, early_for: List<Int> = [] }

// Its name and kinship follow its maker's until they're removed.
data Objection {
  name: Text,
  kinship: Text,
  is_listed: Bool = true,
  number: Int,
  note: Text,
  ended_by: Text? = none,
}

pub data Item { said: Map<Text, Stance> = Map(), was_ready: Bool = false, closed: Outcome? = none }

// Each part is a line such as "Cal decides: consents", in the order of the names. Each
// earlier objection is one such as "Cal, child, Service 0, Note 3: removed". Each absence is one
// such as "Cal, early, phone letter, Note 3 Note 8", with its objections last, in the order of the
// names.
pub data Outcome {
  status: Status,
  parts: List<Text> = [],
  earlier: List<Text> = [],
  absences: List<Text> = [],
}

pub fn PlainFile.outcome(self, order: [Text], number: Int) -> Outcome {
  item = @items[number]
  if item.closed is some(fixed) { return fixed }
  var deciding = List<Stance>(), parts = List<Text>(), absences = List<Text>()
  for kind in order {
    is_settled = not deciding.is_empty()
    for name, kinship in @kinships {
      if kinship != kind { continue }
      var stance = item.said.get(name) else :undecided
      if stance is :undecided and @is_passed_over(name, number) {
        stance = :unreachable
        absences.push(@absence(name))
      }

      is_out = stance is :steps_aside | :unreachable
      part = if is_settled { "waits" } else if is_out { "is unavailable" } else { "decides" }
      if part == "decides" { deciding.push(stance) }
      parts.push("{name} {part}: {stance.name}")
    }
  }

  Outcome {
    status: status_from(deciding, item.was_ready),
    parts: parts.sorted(),
    earlier: @earlier_objections(number),
    absences: absences.sorted(),
  }
}

fn PlainFile.search(self, name: Str) -> PlainSearch { @searches.get(name) else PlainSearch {} }

fn PlainFile.is_passed_over(self, name: Str, number: Int) -> Bool {
  @search(name).is_in_full or @search(name).early_for.has(number)
}

fn PlainFile.absence(self, name: Str) -> Text {
  search = @search(name)
  notes = @objections.filter(it => it.name == name).map(it => it.note)
  how = if search.is_in_full { "in full" } else { "early" }
  "{name}, {how}, {search.tries.map(it => it.means.name).join(" ")}, {notes.join(" ")}"
}

// It's none if they have no search.
pub fn PlainFile.is_complete(self, name: Str, standard: PlainStandard) -> Bool? {
  tries = @search(name).tries
  if tries.is_empty() { return none }
  tries.size >= standard.attempts
    and Set.of(tries.map(it => it.means)).size >= standard.means
    and tries[tries.size - 1].minute - tries[0].minute >= 60 * standard.hours
}

pub fn PlainFile.tried(self, name: Str) -> List<Means> { @search(name).tries.map(it => it.means) }

pub fn PlainFile.log(
  edit self,
  name: Str,
  means: Means,
  was_reached: Bool,
  given: Int?,
  now: Int,
) -> Bool {
  minute = given else now
  if minute > now or minute < now - 168 * 60 or minute < day_of_death { return false }
  edit search = @searches.get_or_insert(name, PlainSearch {})
  edit contacts = @contacts.get_or_insert(name, [])
  if was_reached {
    search = PlainSearch {}
    contacts.push(minute)
  } else if given is none or contacts.all(reached => reached < minute) {
    search.tries.insert(search.tries.count(it => it.minute <= minute), Try { means, minute })
  }

  true
}

pub fn PlainFile.pass_over(
  edit self,
  name: Str,
  standard: PlainStandard,
  is_director: Bool,
) -> Bool {
  if not is_director or @is_complete(name, standard) != true { return false }
  if @search(name).is_in_full { return false }
  @searches[name].is_in_full = true
  true
}

pub fn PlainFile.pass_over_early(edit self, name: Str, number: Int, is_director: Bool) -> Bool {
  if not is_director or not @is_open(number) or @search(name).tries.is_empty() { return false }
  stance = @items[number].said.get(name) else :undecided
  if stance is not :undecided or @is_passed_over(name, number) { return false }
  @searches[name].early_for.push(number)
  true
}

fn PlainFile.earlier_objections(self, number: Int) -> List<Text> {
  var lines = List<Text>()
  for it in @objections {
    ending = it.ended_by else continue
    if it.number == number or @items[it.number].closed?.status == :withdrawn {
      lines.push("{it.name}, {it.kinship}, Service {it.number}, {it.note}: {ending}")
    }
  }

  lines
}

fn Objection.is_by(self, name: Str) -> Bool { @is_listed and @name == name }

fn Objection.end(edit self, cause: Str) {
  if @ended_by is none { @ended_by = cause }
}

fn status_from(deciding: [Stance], was_ready: Bool) -> Status {
  if deciding.is_empty() { return :nobody_entitled }
  if 2 * deciding.count(stance => stance is :consents) > deciding.size { return :ready }
  if 2 * deciding.count(stance => stance is :objects) >= deciding.size { return :opposed }
  if was_ready { :suspended } else { :awaiting }
}

// Call this after every change.
pub fn PlainFile.remember_what_is_ready(edit self, order: [Text]) {
  for number in 0..@items.size {
    if @outcome(order, number).status is :ready { @items[number].was_ready = true }
  }
}

pub fn PlainFile.add(edit self, name: Str, kinship: Str) -> Bool {
  if @kinships.has(name) { return false }
  @kinships[name] = kinship
  true
}

pub fn PlainFile.remove(edit self, name: Str, is_director: Bool) -> Bool {
  if not is_director { return false }
  _ = @kinships.swap_remove(name)
  _ = @searches.swap_remove(name)
  _ = @contacts.swap_remove(name)
  for edit item in @items { _ = item.said.swap_remove(name) }
  for edit objection in @objections {
    if objection.is_by(name) {
      objection.end("removed")
      objection.is_listed = false
    }
  }

  true
}

pub fn PlainFile.correct(
  edit self,
  order: [Text],
  name: Str,
  new_name: Str,
  kinship: Str,
  is_director: Bool,
) -> Bool {
  closer_kind = order.first_where(kind => kind == kinship or @kinships.get(name) == kind)
  if closer_kind != kinship and not is_director { return false }
  if new_name != name {
    is_on_record = @items.any(item => item.said.has(name)) or @searches.has(name)
    if @kinships.has(new_name) or (is_on_record and not is_director) { return false }
  }

  _ = @kinships.swap_remove(name)
  @kinships[new_name] = kinship
  if @searches.swap_remove(name) is some(search) { @searches[new_name] = search }
  if @contacts.swap_remove(name) is some(minutes) { @contacts[new_name] = minutes }
  for edit item in @items {
    if item.said.swap_remove(name) is some(stance) { item.said[new_name] = stance }
  }

  for edit objection in @objections {
    if objection.is_by(name) {
      objection = Objection { ..objection, name: new_name, kinship }
    }
  }

  true
}

pub fn PlainFile.is_open(self, number: Int) -> Bool { @items[number].closed is none }

pub fn PlainFile.answer(
  edit self,
  name: Str,
  stance: Stance,
  numbers: [Int],
  note: Str,
  now: Int,
) -> Bool {
  if not numbers.all(number => @is_open(number)) { return false }
  if stance is :unreachable { return false }
  if @searches.has(name) { @searches[name] = PlainSearch {} }
  @contacts.get_or_insert(name, []).push(now)
  for number in numbers.sorted() {
    @items[number].said[name] = stance
    @note_answer(name, stance, number, note)
  }

  true
}

fn PlainFile.note_answer(edit self, name: Str, stance: Stance, number: Int, note: Str) {
  standing =
    @objections.find_where(it => it.is_by(name) and it.number == number and it.ended_by is none)
  if stance is :objects {
    if standing is some(at) { _ = @objections.remove(at) }
    @objections.push(Objection { name, kinship: @kinships[name], number, note })
  } else if standing is some(at) {
    @objections[at].end("{stance.name}, {note}")
  }
}

pub fn PlainFile.withdraw(edit self, number: Int) -> Bool {
  if not @is_open(number) { return false }
  @items[number].closed = Outcome { status: :withdrawn }
  for edit objection in @objections {
    if objection.number == number { objection.end("withdrawn") }
  }

  true
}

pub fn PlainFile.carry_out(edit self, order: [Text], number: Int, is_director: Bool) -> Bool {
  outcome = @outcome(order, number)
  if not is_director or outcome.status is not :ready { return false }
  @items[number].closed = Outcome { ..outcome, status: :carried_out }
  true
}
