// The forms that add, change and withdraw an arrangement.
import calls
import editing { Draft }
import ../../src/arrangements
import ../../src/book { Plan }
import ../../src/standing { Standing }
import ./forms { Field, FormButtons, FormDialog, LongField }

const usual_titles: List<Text> = [
  "Cremation",
  "Burial",
  "Embalming",
  "Public viewing",
  "Transfer of remains",
  "Release of ashes",
]

pub view AddArrangementDialog(family_id: Text, on.close) {
  var draft = Draft<Plan>.blank()

  <FormDialog
    title="Add an arrangement"
    hint="Word it as the relatives will be asked. The wording is fixed once one of them answers."
    on.close={on.close()}
  >
    <form
      edits={edit @draft}
      key={family_id}
      on.submit={
        await Server.arrangements.add(family_id, form)
        on.close()
      }
    >
      <PlanFields draft={edit @draft} may_reword={true}/>
      <FormButtons accept="Add" on.dismiss={on.close()}/>
    </form>
  </FormDialog>
}

pub view EditArrangementDialog(family_id: Text, item: Standing, on.close) {
  var draft = Draft.of(item.plan)

  <FormDialog
    title="Edit an arrangement"
    hint={
      if item.may_reword {
        ""
      } else {
        "A relative has answered or was passed over early, so only the date can change."
      }
    }
    on.close={on.close()}
  >
    <form
      edits={edit @draft}
      key={item.number}
      on.submit={
        await Server.arrangements.change(family_id, item.number, form)
        on.close()
      }
    >
      <PlanFields draft={edit @draft} may_reword={item.may_reword}/>
      <FormButtons accept="Save" on.dismiss={on.close()}/>
    </form>
  </FormDialog>
}

pub view WithdrawDialog(family_id: Text, item: Standing, on.close) {
  live decision = calls.deciding_on(item.plan)

  <FormDialog
    title="Withdraw {item.plan.title}?"
    hint="It stays in the book, but can't be answered, carried out or reopened."
    on.close={on.close()}
  >
    <form
      on.submit={
        await Server.arrangements.withdraw(family_id, item.number, @decision.seen, form)
        on.close()
      }
    >
      <Field label="Reason" name="reason" required autocomplete="off"/>
      <FormButtons accept="Withdraw it" on.dismiss={on.close()}/>
    </form>
  </FormDialog>
}

view PlanFields(edit draft: Draft<Plan>, may_reword: Bool) {
  <Field
    label="Arrangement"
    value={edit @draft.title}
    list="usual-titles"
    required
    readonly={not may_reword}
    autocomplete="off"
  />
  <datalist id="usual-titles">
    for title in usual_titles { <option value={title}></option> }
  </datalist>
  <LongField label="Details" value={edit @draft.details} readonly={not may_reword}/>
  <Field label="Planned for" type="date" value={edit @draft.planned_for}/>
}
