// Works out what a search still lacks.
import ../share/means { Means }
import ./book { Attempt, Standard }

// How many more attempts and means it takes. `from` is set until some attempt is late enough.
pub data Shortfall { attempts: Int, means: Int, from: Moment? }

// It's none if the search is complete. The attempts may be in any order.
pub fn of(standard: Standard, attempts: [Attempt]) -> Shortfall? {
  claim (result is none) == standard.is_met_by(attempts)

  means_tried = Means.all.count(means => attempts.any(attempt => attempt.means == means))
  lacking = Shortfall {
    attempts: max(standard.attempts - attempts.size, 0),
    means: max(standard.means - means_tried, 0),
    from: next_due(standard, attempts),
  }

  if lacking.attempts == 0 and lacking.means == 0 and lacking.from is none { none } else { lacking }
}

fn next_due(standard: Standard, attempts: [Attempt]) -> Moment? {
  // Nothing is due just when the screens show some two attempts as made far enough apart.
  claim (result is none)
    == (attempts.is_empty() or any one in attempts {
      any other in attempts { shown_time(other) - shown_time(one) >= 1h * standard.hours }
    })

  // It never asks for an attempt that they show it to have. This leaves out the ends of a Moment's
  // range, over 15,000 years away, where sums stop.
  claim if result is some(due) and due.seconds().abs() < 500_000_000_000 {
    every attempt in attempts { shown_time(attempt) < due.round_down(1m) }
  }

  times = attempts.map(attempt => attempt.made_at())
  (earliest, latest) = (try times.min(), try times.max())
  span = 1h * standard.hours
  if latest - earliest >= span { none } else { earliest + span }
}

// ## The rule in NOTES.md

spec fn shown_time(attempt: Attempt) -> Moment {
  (attempt.given_time else attempt.stamp.at).round_down(1m)
}
