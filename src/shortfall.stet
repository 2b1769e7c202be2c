// Works out what a search still lacks.
import ../share/means { Means }
import ./book { Attempt, Standard }

// How many more attempts and means it takes. `from` is set until the last attempt is late enough.
pub data Shortfall { attempts: Int, means: Int, from: Moment? }

// It's none if the search is complete. The attempts are in the order that they were logged.
pub fn of(standard: Standard, attempts: [Attempt]) -> Shortfall? {
  claim (result is none) == standard.is_met_by(attempts)

  means_tried = Means.all.count(means => attempts.any(attempt => attempt.means == means))
  lacking = Shortfall {
    attempts: max(standard.attempts - attempts.size, 0),
    means: max(standard.means - means_tried, 0),
    from: next_due(standard, attempts),
  }

  if lacking.attempts == 0 and lacking.means == 0 and lacking.from is none { none } else { lacking }
}

fn next_due(standard: Standard, attempts: [Attempt]) -> Moment? {
  (first, last) = (try attempts.first(), try attempts.last())
  span = 1h * standard.hours

  // With no hours to wait, a clock that was set back between two attempts doesn't matter.
  if standard.hours == 0 or last.stamp.at - first.stamp.at >= span { return none }
  first.stamp.at + span
}
