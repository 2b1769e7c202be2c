// These scenes start on a book that was saved while "Can't be reached" was still an answer. It
// holds two files, in which each such answer has the note "Rang once":
// - Walter Hale's. Mary can't be reached about Cremation, and Cal and Dee consent.
// - Ian Moss's. Eve can't be reached about Cremation, Viewing or Embalming, and steps aside from
//   Flowers. Cal and Dee consent to all but Viewing, and Embalming was carried out. A brother, Sam,
//   can't be reached about Cremation.
import server/scenarios
import ./older_book { file_of, play_on }

const journal: [u8] = embed "unsearched_book.journal"

fn play(scene: fn()) { play_on(journal, scene) }

test "it opens with every status as it was" with scenarios {
  play(() => {
    expect file_of("Walter Hale").statuses() == [:ready]
    expect file_of("Ian Moss").statuses() == [:ready, :awaiting, :carried_out, :ready]
  })
}
