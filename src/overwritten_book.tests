// These scenes start on a book in which "Can't be reached" was saved over other answers. That was
// on Monday, March 1, at 10:00, and it holds two files:
// - Walter Hale's. Mary had consented to Cremation at 9:00.
// - Ian Moss's, with Cremation and Viewing open. `mosses_pasts` says what each child had answered.
import random
import server/scenarios { kill, start, wait }
import ../share/means { Means }
import ./chance { any_answer, pick, time_at }
import ./office { mary }
import ./older_books { file_of, play_on }
import ./plain_book { Item, PlainFile }

const journal: [u8] = embed "overwritten_book.journal"

// Unlike the other older books, this one's calls have keys that no scene reuses, so a scene can go
// on the same day, at noon.
fn play(scene: fn()) { play_on(journal, after: 3h, scene) }

test "attempts from before an answer that was saved over go in the history alone" with scenarios {
  play(() => {
    office = file_of("Walter Hale")
    office.miss(mary, :phone, made: "02-26T09:00")
    office.miss(mary, :letter, made: "02-27T09:00")
    office.miss(mary, :visit, made: "03-01T08:00")
    expect office.search(mary) is none
    expect office.history()[..3].all(line => line.ends_with("so this isn't part of their search."))
    expect office.pass_over(mary) fails e and e.message.ends_with("doesn't meet the standard yet.")
    expect office.pass_over_early(mary) fails e
      and e.message == "Log at least one failed attempt to reach Mary Hale first."

    office.miss(mary, :phone, made: "03-01T09:30")
    expect office.tried(mary) == [:phone]
  })
}

// The minutes after 9:00 in which staff recorded an answer of theirs, other than "Can't be
// reached".
const mosses_pasts: List<(Text, List<Int>)> = [
  ("Al", [0]),       // He stepped aside.
  ("Bea", [0]),      // She had no answer yet.
  ("Cal", [0, 30]),  // He objected, and then stepped aside.
  ("Dee", [0]),      // She consented to Flowers, which has been withdrawn.
  ("Eli", []),       // The note on his "Can't be reached" has the words "Eli consents to".
  ("Flo", []),       // She consented, but was then removed and listed again.
  ("Gus", [30]),     // He consented to Viewing, which ended a "Can't be reached" on Cremation.
  ("Ívy", [0]),      // She consented as "Ivy", which is the same name.
]

test "a failed attempt joins a search just when it was made after they were last reached"
    with scenarios {
  set_time_limit(5m)
  seed = each(0..12)
  play(() => {
    office = file_of("Ian Moss")
    var dice = random.new(seed), now = 180, model = PlainFile { items: [Item {}, Item {}] }
    for (name, minutes) in mosses_pasts {
      expect model.add(name, "child")
      model.contacts[name] = minutes
    }

    for _ in 0..120 {
      (name, means) = (pick(edit dice, model.kinships.keys()), pick(edit dice, Means.all))
      minute = pick(edit dice, [-60, -1, 0, 1, 30, 31, 60, 61, now - 60, now - 1, now])
      match dice.below(20) {
        0 => {
          kill()
          start([])
        }
        1 | 2 => {
          wait(1h)
          now += 60
        }
        3 => {
          (stance, numbers) = (any_answer(edit dice), [dice.below(2)])
          note = pick(edit dice, ["By phone", "Has since been reached."])
          office.ann.send(office.answering(name, stance, numbers, note))
          expect model.answer(name, stance, numbers, note, now)
        }
        else => {
          was_reached = dice.below(6) == 0
          call = office.logging(name, means, was_reached: was_reached, made: time_at(minute))
          office.ann.send(call)
          expect model.log(name, means, was_reached, minute, now)
        }
      }

      expect (name, office.tried(name)) == (name, model.tried(name))
    }
  })
}
