import ../share/consent { Stamp }

fn at(time: Duration) -> Moment { Moment.epoch() + time }

fn search_of(tries: [(Means, Duration)]) -> List<Attempt> {
  tries.map(((means, time)) => Attempt {
    means,
    note: "No reply",
    stamp: Stamp { name: "Ann", at: at(time) },
  })
}

test "exactly 48 hours is enough, and a moment less isn't" {
  expect of(Standard {}, search_of([(:phone, 0s), (:letter, 1h), (:phone, 48h)])) is none
  expect of(Standard {}, search_of([(:phone, 0s), (:letter, 1h), (:phone, 48h - 1us)]))
    == Shortfall { attempts: 0, means: 0, from: at(48h) }
}

test "each part of the standard is needed by itself" {
  expect of(Standard {}, search_of([(:phone, 0s), (:letter, 48h)]))
    == Shortfall { attempts: 1, means: 0, from: none }
  expect of(Standard {}, search_of([(:phone, 0s), (:phone, 1h), (:phone, 48h)]))
    == Shortfall { attempts: 0, means: 1, from: none }
}

test "no standard is met by no attempts, and the least is met by one" {
  least = Standard { attempts: 1, means: 1, hours: 0 }
  expect of(least, []) == Shortfall { attempts: 1, means: 1, from: none }
  expect of(least, search_of([(:visit, 0s)])) is none
}

test "the hours run from the earliest attempt to the latest, in whatever order they were logged" {
  tries = search_of([(:phone, 2h), (:phone, 100h), (:letter, 1h), (:phone, 3h)])
  expect of(Standard { hours: 100 }, tries) == Shortfall { attempts: 0, means: 0, from: at(101h) }
  expect of(Standard { hours: each(0, 99) }, tries) is none
}

test "they go by when an attempt was made, and not by when it was logged" {
  var tries = search_of([(:phone, 0s), (:letter, 72h), (:visit, 72h)])
  for edit late in tries[1..] { late.given_time = at(1h) }
  expect of(Standard {}, tries) == Shortfall { attempts: 0, means: 0, from: at(48h) }
  tries[2].given_time = at(-47h)
  expect of(Standard {}, tries) is none
}
