fn attempt(note: Str, logged: Duration, given: Duration? = none) -> Attempt {
  stamp = Stamp { name: "Ann", at: Moment.epoch() + logged }
  Attempt { means: :phone, note, stamp, given_time: given.map(time => Moment.epoch() + time) }
}

test "attempts go in the order that they were made, and within a minute as they were logged" {
  search = Search {
    attempts: [
      attempt("c", 5m + 30s),
      attempt("d", 1h, given: 5m),
      attempt("a", 2h, given: 4m),
      attempt("e", 3h),
      attempt("b", 4h, given: 4m),
    ],
  }

  expect search.timeline().map(it => it.note) == ["a", "b", "c", "d", "e"]
}
