import calls { Edit, ExportCall, Seen }
import server/access_test { Customer }
import server/scenarios { anonymous }
import server/two_worlds
import ./account { joined, signed_in }
import ./arrangements
import ./book { Person, Plan, Standard }
import ./families
import ./main { play }
import ./office { deceased, usual_order, utc, widowed }
import ./people { invited }
import ./ranking
import ./relatives
import ./standard

// This fails if a user can see or change what's another's, or use what's only for staff. It finds
// each export by itself. Its `people` have joined, and are waiting to be let in.
test "each route keeps users apart" with scenarios {
  set_time_limit(5m)
  access_test.run(play, set_up_users, [
    :shared("/_calls/account/join"),
    :shared("/_calls/account/allowed"),  // It's the same for everyone who has the same role.
    :shared("/_calls/reset/*"),
  ])
}

// The test above lets a `:shared` route send anything. This one plays a scene twice, changing only
// a secret, and fails if any route then sends an outsider something different.
test "only a director can tell what someone's email address is" with scenarios {
  set_time_limit(5m)
  two_worlds.run(play, worlds => {
    (admin, (bo, bo_id)) = (signed_in("admin"), invited("bo"))
    _ = worlds.secretly_either(
      owner: admin,
      outsiders: [bo, anonymous()],
      () => admin.post_call(Server.people.invite("Ann", "ann@example.com", :staff)),
      () => admin.post_call(Server.people.invite("Ann", "amy@example.com", :staff)),
    )
    for outsider in [bo, anonymous()] {
      _ = outsider.post_call(Server.ranking.reorder(usual_order(), usual_order()))
      _ = outsider.post_call(Server.people.correct_name(bo_id, "Bob"))
    }
  })
}

test "an outsider can't tell what a relative said" with scenarios {
  set_time_limit(5m)
  two_worlds.run(play, worlds => {
    (office, outsiders) = (widowed(), [joined("mal"), anonymous()])
    (consenting, objecting) =
      (office.answering("Eve", :consents), office.answering("Eve", :objects))
    attempts = [consenting, office.marking(), Server.ranking.reorder(usual_order(), usual_order())]
    _ = worlds.secretly_either(
      owner: office.ann,
      outsiders: outsiders,
      () => office.ann.post_call(consenting),
      () => office.ann.post_call(objecting),
    )
    for outsider in outsiders {
      for attempt in attempts { _ = outsider.post_call(attempt) }
      _ = outsider.post_call(changing_the_standard())
    }
  })
}

// A table's size and its keys aren't private rows, so any query could give those away.
test "an outsider can't tell that a file has been opened" with scenarios {
  set_time_limit(5m)
  two_worlds.run(play, worlds => {
    ((ann, _), outsiders) = (invited("ann"), [joined("mal"), anonymous()])
    _ = worlds.secretly(
      owner: ann,
      outsiders: outsiders,
      () => ann.post_call(Server.families.open(utc, deceased("Walter Hale"))),
    )
    for outsider in outsiders { _ = outsider.post_call(changing_the_standard()) }
  })
}

fn changing_the_standard() -> ExportCall<Standard> {
  Server.standard.change(Edit.of(Standard {}, Standard { hours: 0 }))
}

test "an outsider who knows every id still can't change a file" with scenarios {
  play(() => {
    (office, stranger) = (widowed(), joined("mal"))
    office.answer("Eve", :consents)
    for attempt in [
      Server.relatives.add(office.id, Person { name: "Mal", kinship: "agent" }),
      Server.relatives.remove(office.id, Seen.of(office.relative("Eve")), "No"),
      Server.arrangements.add(office.id, Plan { title: "Burial" }),
      Server.arrangements.withdraw(office.id, 0, Seen.of(Plan { title: "Cremation" }), "No"),
      office.answering("Eve", :objects),
      office.logging("Eve", :phone),
      office.passing_over("Eve"),
      office.passing_over_early("Eve"),
      office.marking(),
    ] {
      expect anonymous().send(attempt) fails e and e.kind is :signed_out
      expect stranger.send(attempt) fails e
        and e.message == "A director has to let you in before you can use the book."
    }
  })
}

const only_for_directors =
  "/_calls/people/* /_calls/standard/change /_calls/ranking/* except /_calls/ranking/list"

// This is worded so that a route that's added later has to refuse outsiders too.
const only_for_staff =
  "/_calls/* except /_calls/account/* /_calls/reset/* /_calls/session /_calls/sign_out"

// This is called for each of two users, on one server. If the test can't make an export work, it
// prints a line to add here, and a release waits for that.
fn set_up_users(name: Str) -> Customer {
  (user, signed_out, admin) = (joined(name), joined("old-{name}"), signed_in("admin"))
  expect signed_out.post("/_calls/sign_out", "").status() == 204
  ((clerk, _), (leaver, leaver_id)) =
    (invited("clerk-{name}", :staff), invited("left-{name}", :staff))
  _ = leaver.send(Server.families.open(utc, deceased("The late {name}")))
  order = admin.send(Server.ranking.list()).map(kinship => kinship.id)
  admin.send(Server.ranking.reorder(order, order))
  Customer {
    people: [user],
    staff: [copy admin, copy clerk],  // They may see every user's data.
    staff_only: [only_for_staff],
    refused: [(signed_out, "/_calls/account/my_name"), (clerk, only_for_directors)],
    leavers: [(leaver, admin.new_call(Server.people.set_disabled(leaver_id, true)))],
  }
}
