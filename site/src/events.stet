// One thing that happened, such as an attempt or an objection, with its note and who recorded it.
import ../../share/consent { Stamp }
import ../../src/book { Ending }
import ./bylines { RecordedBy }

pub view Event(what: Str, note: Str, stamp: Stamp, given_time: Moment? = none) {
  <div class="event">
    <p>{what}</p>
    if not note.is_blank() { <p class="typed note">{note}</p> }
    <RecordedBy stamp={stamp} given_time={given_time}/>
  </div>
}

// What ended an objection.
pub view EndingEvent(ending: Ending) {
  match ending {
    :replaced(answer) => <Event
      what="Replaced by “{answer.stance.label}”"
      note={answer.note}
      stamp={answer.stamp}
    />
    :removed(reason) => <Event
      what="Ended by their removal from the family"
      note={reason.text}
      stamp={reason.stamp}
    />
    :withdrawn(reason) => <Event
      what="Ended by the arrangement's withdrawal"
      note={reason.text}
      stamp={reason.stamp}
    />
  }
}
