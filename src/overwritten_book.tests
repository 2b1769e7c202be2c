// These scenes start on a book in which "Can't be reached" was saved over other answers. That was
// on Monday, March 1, at 10:00, and it holds two files:
// - Walter Hale's. Mary had consented to Cremation at 9:00.
// - Ian Moss's, with Cremation and Viewing open.
import server/scenarios
import ./main { play_with }
import ./office { mary, wait_until }
import ./older_book { file_of }

const journal: [u8] = embed "overwritten_book.journal"

// Unlike the other older books, this one's calls have keys that no scene reuses, so a scene can go
// on the same day.
fn play(scene: fn()) {
  play_with([("data/state.0", []), ("data/state.1", journal)], () => {
    wait_until("03-01T12:00")
    scene()
  })
}

test "attempts from before an answer that was saved over go in the history alone" with scenarios {
  play(() => {
    office = file_of("Walter Hale")
    office.miss(mary, :phone, made: "02-26T09:00")
    office.miss(mary, :letter, made: "02-27T09:00")
    office.miss(mary, :visit, made: "03-01T08:00")
    expect office.search(mary) is none
    expect office.history()[..3].all(line => line.ends_with("so this isn't part of their search."))
    expect office.pass_over(mary) fails e and e.message.ends_with("doesn't meet the standard yet.")
    expect office.pass_over_early(mary) fails e
      and e.message == "Log at least one failed attempt to reach Mary Hale first."

    office.miss(mary, :phone, made: "03-01T09:30")
    expect office.tried(mary) == [:phone]
  })
}
