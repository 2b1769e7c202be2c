// The director's last look at the names, before they're fixed.
import calls
import ../../src/carrying_out
import ../../src/standing { Standing }
import ./earlier_objections { EarlierObjections }
import ./forms { FormDialog, LongField }
import ./voices { Grounds }

pub view CarryOutDialog(family_id: Text, item: Standing, on.close) {
  live decision = calls.deciding_on(item)

  <FormDialog
    title="{item.plan.title} for {item.deceased.name}"
    hint="Marking it as carried out fixes these names in the book. It can't be undone."
    opens_at_top={true}
    on.close={on.close()}
  >
    if not item.plan.details.is_blank() { <p class="typed">{item.plan.details}</p> }
    if item.status is :ready {
      <Grounds item={item}/>
    } else {
      <p class="alert danger" role="alert">
        "This is no longer authorized. {item.tally.outlook()}"
      </p>
    }
    <EarlierObjections objections={item.earlier_objections}/>
    <form
      on.submit={
        await Server.carrying_out.mark(family_id, @decision.seen, form)
        on.close()
      }
    >
      <LongField
        label="Note for the record"
        name="note"
        placeholder="Where and when, or a certificate number"
      />
      <footer>
        <button class="primary" disabled={item.status is not :ready}>"Mark as carried out"</button>
        <button type="button" on.click={on.close()}>"Cancel"</button>
      </footer>
    </form>
  </FormDialog>
}
