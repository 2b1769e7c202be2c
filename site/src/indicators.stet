// Small signs of where an arrangement stands.
import locale
import time
import ../../share/consent { Stance }
import ../../share/status { Status }

pub view StatusBadge(of: Status) { <span class="badge {of.tone}">{of.label}</span> }

// Has a segment for each relative who is entitled, with the consents first.
pub view Meter(stances: List<Stance>) {
  if not stances.is_empty() {
    <span class="tally">
      <span class="meter" aria-hidden="true">
        for i, stance in stances.sorted_by(said => Int(said)) key i {
          <span class="seat-{stance.name}"></span>
        }
      </span>
      "{stances.count(said => said is :consents)} of {stances.size}"
    </span>
  }
}

// The date of an arrangement that's still open.
pub view PlannedDate(day: time.Date) {
  var today = locale.local_date(Clock.now())

  // An office's screen may stay open overnight.
  task follow_the_date {
    loop {
      await sleep(10m)
      @today = locale.local_date(Clock.now())
    }
  }

  if @today is some(today) and day < today {
    <span class="danger">"{locale.date(day)} (passed)"</span>
  } else {
    <span>"{locale.date(day)}"</span>
  }
}
