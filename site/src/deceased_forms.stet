// The forms that open a family's file and correct it.
import editing { Draft }
import icons { Icon }
import router
import ../../src/book { Deceased }
import ../../src/families
import ./forms { Field, FormButtons, FormDialog, LongField }
import ./zone

pub view OpenFileButton() {
  var is_opening = false

  <button class="primary" on.click={@is_opening = true}>
    <Icon name={icons.plus}/>"Open a file"
  </button>
  if @is_opening { <OpenFileDialog on.close={@is_opening = false}/> }
}

view OpenFileDialog(on.close) {
  var draft = Draft<Deceased>.blank()

  <FormDialog title="Open a file" hint="You'll list the relatives next." on.close={on.close()}>
    <form
      edits={edit @draft}
      key={1}
      on.submit={
        id = await Server.families.open(zone.minutes_ahead_of_utc(Clock.now()), form)
        router.push("/families/{id}")
      }
    >
      <DeceasedFields draft={edit @draft}/>
      <FormButtons accept="Open the file" on.dismiss={on.close()}/>
    </form>
  </FormDialog>
}

pub view EditFileDialog(id: Text, deceased: Deceased, on.close) {
  var draft = Draft.of(deceased)

  <FormDialog title="Edit the file" on.close={on.close()}>
    <form
      edits={edit @draft}
      key={id}
      on.submit={
        await Server.families.correct(id, zone.minutes_ahead_of_utc(Clock.now()), form)
        on.close()
      }
    >
      <DeceasedFields draft={edit @draft}/>
      <FormButtons accept="Save" on.dismiss={on.close()}/>
    </form>
  </FormDialog>
}

view DeceasedFields(edit draft: Draft<Deceased>) {
  <Field label="Name of the deceased" value={edit @draft.name} required autocomplete="off"/>
  <Field label="Date of death" type="date" value={edit @draft.died_on} required/>
  <LongField label="Notes" value={edit @draft.notes}/>
}
