import server/scenarios { kill, start }
import ./main { play }
import ./office { awaiting_mary, mary, race, wait_until }

test "a failed attempt from before she was last reached goes in the history alone" with scenarios {
  play(() => {
    office = awaiting_mary()
    office.arrange("Viewing")
    wait_until("03-02T09:00")
    match each(0..4) {
      0 => office.reach(mary)
      1 => office.answer(mary, :undecided)
      2 => {
        office.answer(mary, :objects, [1])
        office.withdraw(1)
      }
      else => {
        wait_until("03-03T08:00")
        office.reach(mary, made: "03-02T09:00")
        office.reach(mary, made: "03-01T07:00")
      }
    }

    _ = office.director.send(office.renaming(mary, "Ava"))
    kill()
    start([])
    wait_until("03-03T09:00")
    office.miss("Ava", :phone)
    office.miss("Ava", :visit, made: "03-02T09:01")
    for made in ["03-01T08:00", "03-02T09:00"] {
      office.miss("Ava", :letter, made: made)
      expect office.history()[0].lines() == [
        "Couldn't reach Ava by letter. “No reply”",
        "They've been reached since, so this isn't part of their search.",
      ]
    }

    expect office.tried("Ava") == [:visit, :phone]
    expect office.pass_over("Ava") fails e and e.message.ends_with("doesn't meet the standard yet.")
  })
}

test "reaching someone else, or her under an earlier listing, keeps nothing out" with scenarios {
  play(() => {
    office = awaiting_mary()
    for name in ["Eli", mary] { office.reach(name) }
    office.remove(mary)
    office.list([(mary, "spouse")])
    office.miss(mary, made: "02-28T12:00")
    expect office.tried(mary) == [:phone]
  })
}

test "it's left out whichever of the two is logged first" with scenarios {
  play(() => {
    office = awaiting_mary()
    lines = office.history().size
    race([
      (office.ann, office.logging(mary, :phone, made: "02-27T12:00")),
      (office.ann, office.logging(mary, :visit, was_reached: true, made: "02-28T12:00")),
    ])
    expect office.history().size == lines + 2 and office.search(mary) is none
  })
}
