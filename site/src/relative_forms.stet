// The forms that add, correct and remove a relative.
import calls
import editing { Draft }
import ../../src/book { Person, Relative }
import ../../src/file { File }
import ../../src/kinship { Kinship }
import ../../src/relatives
import ./forms { Field, FormButtons, FormDialog }

pub view AddRelativeDialog(family: File, on.close) {
  var draft = Draft<Person>.blank()

  <FormDialog
    title="Add a relative"
    hint="Someone closer than those who are deciding takes over whatever hasn't been carried out."
    on.close={on.close()}
  >
    <form
      edits={edit @draft}
      key={family.id}
      on.submit={
        await Server.relatives.add(family.id, form)
        on.close()
      }
    >
      <PersonFields draft={edit @draft} ranking={family.ranking}/>
      <FormButtons accept="Add" on.dismiss={on.close()}/>
    </form>
  </FormDialog>
}

pub view EditRelativeDialog(family: File, relative: Relative, on.close) {
  var draft = Draft.of(relative.person)

  <FormDialog title="Edit a relative" on.close={on.close()}>
    <form
      edits={edit @draft}
      key={relative.id}
      on.submit={
        await Server.relatives.correct(family.id, relative.id, form)
        on.close()
      }
    >
      <PersonFields draft={edit @draft} ranking={family.ranking}/>
      <FormButtons accept="Save" on.dismiss={on.close()}/>
    </form>
  </FormDialog>
}

pub view RemoveRelativeDialog(family_id: Text, relative: Relative, on.close) {
  live decision = calls.deciding_on(relative)

  <FormDialog
    title="Remove {relative.person.name}?"
    hint="This is for someone who was listed by mistake. If they'd rather not decide, record that they step aside."
    on.close={on.close()}
  >
    <form
      on.submit={
        await Server.relatives.remove(family_id, @decision.seen, form)
        on.close()
      }
    >
      <Field label="Reason" name="reason" required autocomplete="off"/>
      <FormButtons accept="Remove from the family" on.dismiss={on.close()}/>
    </form>
  </FormDialog>
}

view PersonFields(edit draft: Draft<Person>, ranking: List<Kinship>) {
  <Field label="Full name" value={edit @draft.name} required autocomplete="off"/>
  <div class="pair">
    <div>
      <label>
        "Relationship"
        <select value={edit @draft.kinship} required>
          <option value="">"Choose…"</option>
          for kind in ranking { <option value={kind.id}>{kind.name}</option> }
        </select>
      </label>
    </div>
    <div>
      <label>
        "Also related as"
        <select value={edit @draft.other_kinship}>
          <option value="">"Nothing else"</option>
          for kind in ranking { <option value={kind.id}>{kind.name}</option> }
        </select>
      </label>
    </div>
  </div>
  <Field label="Phone or email" value={edit @draft.contact} autocomplete="off"/>
}
