// What has been done to find a relative.
import ../../src/book { Attempt, Objection, PassingOver }
import ./events { EndingEvent, Event }
import ./wording

pub view PassingGrounds(passing: PassingOver) {
  <div class="event decision">
    <p>
      if passing.was_early {
        "Passed over early, for this arrangement alone"
      } else {
        "Passed over after a complete search"
      }
    </p>
    <p class="typed note">{passing.reason.text}</p>
    <small class="muted">"Decided by {wording.signed(passing.reason.stamp)}"</small>
  </div>
  <Attempts attempts={passing.attempts}/>
  <Objections objections={passing.objections}/>
}

pub view Attempts(attempts: List<Attempt>) {
  <div class="attempts">
    for i, attempt in attempts key i {
      <Event
        what="Not reached {attempt.means.phrase}"
        note={attempt.note}
        stamp={attempt.stamp}
        given_time={attempt.given_time}
      />
    }
  </div>
}

pub view Objections(objections: List<Objection>) {
  if not objections.is_empty() {
    <div class="their-objections">
      <h4>"Their objections in this family"</h4>
      for i, objection in objections key i {
        verb = if objection.ending is none { "Objects" } else { "Objected" }
        <div class="objection">
          <Event
            what="{verb} to {objection.title}"
            note={objection.answer.note}
            stamp={objection.answer.stamp}
          />
          if objection.ending is some(ending) { <EndingEvent ending={ending}/> }
        </div>
      }
    </div>
  }
}
