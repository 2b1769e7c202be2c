// A plain model of one family's file, written from NOTES.md. It mustn't call the server's code.
// Relatives go by name, and each method that returns a Bool says whether the change is accepted.
import ../share/consent { Stance }
import ../share/status { Status }

pub data PlainFile { kinships: Map<Text, Text> = Map(), items: List<Item> = [] }

pub data Item { said: Map<Text, Stance> = Map(), was_ready: Bool = false, closed: Outcome? = none }

// Each part is a line such as "Cal decides: consents", in the order of the names.
pub data Outcome { status: Status, parts: List<Text> = [] }

pub fn PlainFile.outcome(self, order: [Text], number: Int) -> Outcome {
  item = @items[number]
  if item.closed is some(fixed) { return fixed }
  var deciding = List<Stance>(), parts = List<Text>()
  for kind in order {
    is_settled = not deciding.is_empty()
    for name, kinship in @kinships {
      if kinship != kind { continue }
      stance = item.said.get(name) else :undecided
      is_out = stance is :steps_aside | :unreachable
      part = if is_settled { "waits" } else if is_out { "is passed over" } else { "decides" }
      if part == "decides" { deciding.push(stance) }
      parts.push("{name} {part}: {stance.name}")
    }
  }

  Outcome { status: status_from(deciding, item.was_ready), parts: parts.sorted() }
}

fn status_from(deciding: [Stance], was_ready: Bool) -> Status {
  if deciding.is_empty() { return :nobody_entitled }
  if 2 * deciding.count(stance => stance is :consents) > deciding.size { return :ready }
  if 2 * deciding.count(stance => stance is :objects) >= deciding.size { return :opposed }
  if was_ready { :suspended } else { :awaiting }
}

// Call this after every change.
pub fn PlainFile.remember_what_is_ready(edit self, order: [Text]) {
  for number in 0..@items.size {
    if @outcome(order, number).status is :ready { @items[number].was_ready = true }
  }
}

pub fn PlainFile.add(edit self, name: Str, kinship: Str) -> Bool {
  if @kinships.has(name) { return false }
  @kinships[name] = kinship
  true
}

pub fn PlainFile.remove(edit self, name: Str, is_director: Bool) -> Bool {
  if not is_director { return false }
  _ = @kinships.swap_remove(name)
  for edit item in @items { _ = item.said.swap_remove(name) }
  true
}

pub fn PlainFile.correct(
  edit self,
  order: [Text],
  name: Str,
  new_name: Str,
  kinship: Str,
  is_director: Bool,
) -> Bool {
  closer_kind = order.first_where(kind => kind == kinship or @kinships.get(name) == kind)
  if closer_kind != kinship and not is_director { return false }
  if new_name != name {
    has_answered = @items.any(item => item.said.has(name))
    if @kinships.has(new_name) or (has_answered and not is_director) { return false }
  }

  _ = @kinships.swap_remove(name)
  @kinships[new_name] = kinship
  for edit item in @items {
    if item.said.swap_remove(name) is some(stance) { item.said[new_name] = stance }
  }

  true
}

pub fn PlainFile.is_open(self, number: Int) -> Bool { @items[number].closed is none }

pub fn PlainFile.answer(edit self, name: Str, stance: Stance, numbers: [Int]) -> Bool {
  if not numbers.all(number => @is_open(number)) { return false }
  has_objected = numbers.any(number => @items[number].said.get(name) == :objects)
  if has_objected and stance is :unreachable { return false }
  for edit item in @items {
    is_found = stance is not :unreachable and item.said.get(name) == :unreachable
    if is_found { item.said[name] = :undecided }
  }

  for number in numbers { @items[number].said[name] = stance }
  true
}

pub fn PlainFile.withdraw(edit self, number: Int) -> Bool {
  if not @is_open(number) { return false }
  @items[number].closed = Outcome { status: :withdrawn }
  true
}

pub fn PlainFile.carry_out(edit self, order: [Text], number: Int, is_director: Bool) -> Bool {
  outcome = @outcome(order, number)
  if not is_director or outcome.status is not :ready { return false }
  @items[number].closed = Outcome { ..outcome, status: :carried_out }
  true
}
