import server/scenarios
import ./arrangements
import ./book { Plan }
import ./main { play }
import ./office { awaiting_mary, day, mary }

test "it tells of a relative's details, and of each plan with its date" with scenarios {
  play(() => {
    office = awaiting_mary()
    (earlier, viewing) = (office.history(), Plan { title: "Viewing", details: "Open casket" })
    _ = office.ann.send(office.correcting(mary, it => { it.contact = "555 0100" }))
    office.ann.send(Server.arrangements.add(office.id, viewing))
    _ = office.ann.send(office.replanning(1, Plan { ..viewing, planned_for: day("2027-03-05") }))
    expect office.history().reversed()[earlier.size..] == [
      "Changed the details of Mary Hale.",
      "Added the arrangement Viewing, with no date. “Open casket”",
      "Changed Viewing to Viewing, planned for 2027-03-05. “Open casket”",
    ]
  })
}
