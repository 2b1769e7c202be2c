// The director's look at a missing relative, before passing them over.
import calls
import ../../src/dossier { Dossier }
import ../../src/file { SearchReport }
import ../../src/passing_over { EarlyCase }
import ../../src/standing { Standing }
import ./forms { FormButtons, FormDialog, LongField }
import ./search_details { Attempts, Objections }
import ./wording

pub view PassOverDialog(family_id: Text, name: Str, search: SearchReport?, on.close) {
  <FormDialog
    title="Pass over {name}?"
    hint="Until they're reached, they count as “Can't be reached” on every open arrangement, and on any added later. Where they've consented, objected or stepped aside, that stands."
    opens_at_top={true}
    on.close={on.close()}
  >
    if search is some(report) {
      <Findings report={report}/>
      <InFullForm family_id={family_id} dossier={report.dossier} on.close={on.close()}/>
    } else {
      <FoundMeanwhile on.close={on.close()}/>
    }
  </FormDialog>
}

view InFullForm(family_id: Text, dossier: Dossier, on.close) {
  live decision = calls.deciding_on(dossier)

  // A reason is for one relative, so an abandoned one mustn't come back for another.
  <form
    data-never-store=""
    on.submit={
      await Server.passing_over.in_full(family_id, @decision.seen, form)
      on.close()
    }
  >
    <LongField label="Reason" name="reason"/>
    <FormButtons accept="Pass them over" on.dismiss={on.close()}/>
  </form>
}

pub view PassOverEarlyDialog(
  family_id: Text,
  item: Standing,
  name: Str,
  search: SearchReport?,
  on.close,
) {
  <FormDialog
    title="Pass over {name} early for {item.plan.title}?"
    hint="This is for something that can't wait. It covers this arrangement alone, which can't then be reworded, and its record will say that this was early."
    opens_at_top={true}
    on.close={on.close()}
  >
    if not item.plan.details.is_blank() { <p class="typed">{item.plan.details}</p> }
    if search is some(report) {
      shown = EarlyCase {
        dossier: copy report.dossier,
        number: item.number,
        title: item.plan.title,
        details: item.plan.details,
      }

      <Findings report={report}/>
      <EarlyForm family_id={family_id} shown={shown} on.close={on.close()}/>
    } else {
      <FoundMeanwhile on.close={on.close()}/>
    }
  </FormDialog>
}

view EarlyForm(family_id: Text, shown: EarlyCase, on.close) {
  live decision = calls.deciding_on(shown)

  <form
    data-never-store=""
    on.submit={
      await Server.passing_over.early(family_id, @decision.seen, form)
      on.close()
    }
  >
    <LongField label="Reason" name="reason" placeholder="Why it can't wait"/>
    <FormButtons accept="Pass them over early" on.dismiss={on.close()}/>
  </form>
}

view Findings(report: SearchReport) {
  <div class="findings">
    <h4>"The search"</h4>
    <p>{wording.progress(report.shortfall)}</p>
    <Attempts attempts={report.dossier.attempts}/>
    <Objections objections={report.dossier.objections}/>
  </div>
}

view FoundMeanwhile(on.close) {
  <div class="stack">
    <p class="alert warning" role="alert">
      "They've been reached since, so their search has ended."
    </p>
    <div><button on.click={on.close()}>"Close"</button></div>
  </div>
}
