// Small signs of where an arrangement stands.
import locale
import time
import ../../share/consent { Tally }
import ../../share/status { Status }
import ./wording

pub view StatusBadge(of: Status) { <span class="badge {of.tone}">{of.label}</span> }

// Has a segment for each relative who is entitled, with the consents first.
pub view Meter(tally: Tally) {
  <span class="meter" role="img" aria-label="{wording.count(tally)} consent">
    for voice in tally.entitled.sorted_by(voice => Int(voice.stance())) {
      <span class="seat-{voice.stance().name}"></span>
    }
  </span>
}

// The date of an arrangement that's still open.
pub view PlannedDate(day: time.Date) {
  var today = locale.local_date(Clock.now())

  // An office's screen may stay open overnight.
  task follow_the_date {
    loop {
      await sleep(10m)
      @today = locale.local_date(Clock.now())
    }
  }

  if @today is some(today) and day < today {
    <span class="danger">"{locale.date(day)} (passed)"</span>
  } else {
    <span>"{locale.date(day)}"</span>
  }
}
