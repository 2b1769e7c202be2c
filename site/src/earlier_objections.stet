// The objections that no longer stand, with what ended each.
import ../../share/consent { Stamp }
import ../../src/book { EarlierObjection, Ending }
import ./bylines { RecordedBy }

pub view EarlierObjections(objections: List<EarlierObjection>) {
  if not objections.is_empty() {
    <div class="earlier-objections">
      <h4>"Earlier objections"</h4>
      <ul class="list">
        for i, earlier in objections key i {
          <li>
            <div>
              <p>
                <strong>{earlier.name}</strong>
                <span class="muted">" · {earlier.relationship}"</span>
              </p>
              <Event
                what="Objected to {earlier.title}"
                note={earlier.objection.note}
                stamp={earlier.objection.stamp}
              />
              <EndingEvent ending={earlier.ending}/>
            </div>
          </li>
        }
      </ul>
    </div>
  }
}

pub view EndingEvent(ending: Ending) {
  match ending {
    :replaced(answer) => <Event
      what="Replaced by “{answer.stance.label}”"
      note={answer.note}
      stamp={answer.stamp}
    />
    :removed(reason) => <Event
      what="Ended by their removal from the family"
      note={reason.text}
      stamp={reason.stamp}
    />
    :withdrawn(reason) => <Event
      what="Ended by the arrangement's withdrawal"
      note={reason.text}
      stamp={reason.stamp}
    />
  }
}

pub view Event(what: Str, note: Str, stamp: Stamp, given_time: Moment? = none) {
  <div class="event">
    <p>{what}</p>
    if not note.is_blank() { <p class="typed note">{note}</p> }
    <RecordedBy stamp={stamp} given_time={given_time}/>
  </div>
}
