// The form that logs an attempt to reach a relative.
import calls
import ../../share/means { Means }
import ../../src/book { AttemptNote }
import ../../src/dating { Timing }
import ../../src/file { Member }
import ../../src/searches
import ./forms { Field, FormButtons, FormDialog, LongField }
import ./zone

table Outcome | label: Str    | effect: Str {
  missed      | "Not reached" | "Adds to their search, unless they've been reached since"
  reached     | "Reached"     | "Ends their search, and any passing over"
}

pub view AttemptDialog(family_id: Text, member: Member, on.close) {
  live person = member.relative.person
  live decision = calls.deciding_on(member.relative.person.name)
  live hint = [member.relationship, @person.contact].filter(part => not part.is_blank()).join(" · ")

  fn log(means: Means, outcome: Outcome, note: AttemptNote, given_time: Moment?) {
    was_reached = outcome is :reached
    minutes_ahead_of_utc = zone.minutes_ahead_of_utc(given_time else Clock.now())
    timing = Timing { given_time, minutes_ahead_of_utc }
    await Server.searches.log(
      family_id, member.relative.id, @decision.seen, means, was_reached, note, timing,
    )
  }

  <FormDialog title="An attempt to reach {@person.name}" hint={@hint} on.close={on.close()}>
    // An attempt can't be changed, so an abandoned one mustn't come back.
    <form
      data-never-store=""
      on.submit={
        await log(form)
        on.close()
      }
    >
      <fieldset class="stances">
        <legend>"Means"</legend>
        for choice in Means.all {
          <label>
            <input type="radio" name="means" value={choice.name} required/>{choice.label}
          </label>
        }
      </fieldset>
      <fieldset class="stances">
        <legend>"Outcome"</legend>
        for choice in Outcome.all {
          <label>
            <input
              type="radio"
              name="outcome"
              value={choice.name}
              aria-label={choice.label}
              required
            />
            <span>{choice.label}<small>{choice.effect}</small></span>
          </label>
        }
      </fieldset>
      <Field label="When it was made, if not just now" name="given_time" type="datetime-local"/>
      <LongField label="Note" name="note" placeholder="The number or address, and what happened"/>
      <FormButtons accept="Log the attempt" on.dismiss={on.close()}/>
    </form>
  </FormDialog>
}
