// Says who recorded something and when, and for an attempt, any time that was given for it.
import locale
import ../../share/consent { Stamp }
import ../../src/book { Remark }
import ./wording

pub view RecordedBy(stamp: Stamp, given_time: Moment?) {
  if given_time is some(made_at) {
    <small class="made">"Attempt made {locale.date_time(made_at)}"</small>
  }
  <small class="muted">"Recorded by {wording.signed(stamp)}"</small>
}

pub view Byline(remark: Remark) {
  if remark.attempt?.given_time is some(made_at) {
    <RecordedBy stamp={remark.stamp} given_time={made_at}/>
  } else {
    <small>{wording.signed(remark.stamp)}</small>
  }
}
