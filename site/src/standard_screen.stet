// What a search takes before a relative can be passed over. Staff read it, and a director changes
// it.
import editing { Draft }
import icons { Icon }
import ../../src/account
import ../../src/book { Standard }
import ../../src/standard
import ./forms { Field, FormButtons, FormDialog }
import ./layout { Shell }

view StandardScreen() at "/standard" in Shell {
  live saved = await Server.standard.show()
  live allowed = await Server.account.allowed()
  var is_editing = false

  <title>"Search standard"</title>
  <header>
    <hgroup>
      <h1>"Search standard"</h1>
      <p>"The least that it takes before a director may pass over a missing relative in full."</p>
    </hgroup>
    if @allowed.has(:set_standard) {
      <button on.click={@is_editing = true}>
        <Icon name={icons.pencil}/>"Change the standard"
      </button>
    }
  </header>
  <dl class="stats">
    <div><dt>"Failed attempts"</dt><dd>"{@saved.attempts}"</dd></div>
    <div><dt>"Different means"</dt><dd>"{@saved.means}"</dd></div>
    <div><dt>"Hours from earliest to latest"</dt><dd>"{@saved.hours}"</dd></div>
  </dl>
  <p class="muted">
    "A search is a relative's failed attempts since they were last reached. The means are phone, message, letter and visit."
  </p>
  if @is_editing {
    <StandardDialog saved={@saved} on.close={@is_editing = false}/>
  }
}

view StandardDialog(saved: Standard, on.close) {
  var draft = Draft.of(saved)

  <FormDialog
    title="Change the standard"
    hint="It applies at once to every search. Whoever has been passed over stays so."
    on.close={on.close()}
  >
    <form
      edits={edit @draft}
      key="standard"
      on.submit={
        await Server.standard.change(form)
        on.close()
      }
    >
      <Field label="Attempts" inputmode="numeric" value={edit @draft.attempts} required/>
      <Field label="Means" inputmode="numeric" value={edit @draft.means} required/>
      <Field label="Hours" inputmode="numeric" value={edit @draft.hours} required/>
      <FormButtons accept="Save" on.dismiss={on.close()}/>
    </form>
  </FormDialog>
}
