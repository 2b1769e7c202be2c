// What the scenes on older books share. Each NAME_book.journal is what an earlier release saved in
// a scene, so it's never edited or made again, and NAME_book.tests says what it holds. In the order
// of the releases that saved them, they are:
// 1. nameless_book, from before earlier objections were kept or blank names refused.
// 2. unsearched_book, from before searches, while "Can't be reached" was still an answer.
// 3. overwritten_book, from that same release, with "Can't be reached" saved over other answers.
// 4. undated_book, from before an attempt could be given a time.
// 5. twinned_book, from while symbols told names apart.
import server/scenarios { wait }
import ./account { signed_in }
import ./desk
import ./main { play_with }
import ./office { Office }

// Starts the server on a saved book, and runs a scene `after` a while. A scene saved it too, so for
// a day the server would take any call that has the same key for a repeat.
pub fn play_on(journal: [u8], after: Duration = 48h, scene: fn()) {
  play_with([("data/state.0", []), ("data/state.1", journal)], () => {
    wait(after)
    scene()
  })
}

pub fn file_of(name: Str) -> Office {
  (director, ann) = (signed_in("admin"), signed_in("ann"))
  row = ann.send(Server.desk.list()).first_where(it => it.deceased == name) else panic("no file")
  Office { director, ann, id: row.family_id }
}
