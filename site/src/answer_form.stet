// The form that records what a relative has said. One call often covers several arrangements.
import calls
import ../../share/consent { Stance }
import ../../src/answers { Question }
import ../../src/file { Member }
import ./forms { FormButtons, FormDialog, LongField }

// `number` is the arrangement that starts out ticked.
pub view AnswerDialog(family_id: Text, member: Member, number: Int, on.close) {
  live person = member.relative.person
  live decision = calls.deciding_on(member.interview)
  live hint = [member.relationship, @person.contact].filter(part => not part.is_blank()).join(" · ")
  var ticked: List<Int> = [number]

  // A ticked one may have been closed since, and can't then be unticked.
  live numbers =
    member.interview.questions.map(question => question.number).filter(open => @ticked.has(open))

  <FormDialog title="What does {@person.name} say?" hint={@hint} on.close={on.close()}>
    // Every answer is chosen afresh, so an abandoned one mustn't come back.
    <form
      data-never-store=""
      on.submit={
        await Server.answers.record(family_id, @decision.seen, @numbers, form)
        on.close()
      }
    >
      <StanceChoices/>
      <p class="muted">
        "Any answer counts as reaching them, and ends a search. If you couldn't reach them, log an attempt under Relatives instead."
      </p>
      <fieldset>
        <legend>"About"</legend>
        for question in member.interview.questions {
          <QuestionChoice question={question} ticked={edit @ticked}/>
        }
      </fieldset>
      <LongField label="Note" name="note" placeholder="How they told you"/>
      <FormButtons accept="Record the answer" on.dismiss={on.close()}/>
    </form>
  </FormDialog>
}

table Choice  | stance: Stance | effect: Str {
  consents    | :consents      | "Counts toward a majority"
  objects     | :objects       | "Counts against one"
  steps_aside | :steps_aside   | "Leaves it to the others"
  undecided   | :undecided     | "Keeps their place meanwhile"
}

view StanceChoices() {
  <fieldset class="stances">
    <legend>"Their answer"</legend>
    for choice in Choice.all {
      stance = choice.stance
      <label>
        <input type="radio" name="stance" value={stance.name} aria-label={stance.label} required/>
        <span>{stance.label}<small>{choice.effect}</small></span>
      </label>
    }
  </fieldset>
}

view QuestionChoice(question: Question, edit ticked: List<Int>) {
  <label>
    <input
      type="checkbox"
      aria-label="About {question.title}"
      checked={@ticked.has(question.number)}
      on.change={
        @ticked.retain(other => other != question.number)
        if checked { @ticked.push(question.number) }
      }
    />
    <span>
      {question.title}
      if not question.details.is_blank() { <small class="typed">{question.details}</small> }
      if question.answer is some(answer) { <small>"On record: {answer.stance.label}"</small> }
    </span>
  </label>
}
