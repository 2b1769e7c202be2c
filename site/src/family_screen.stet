// One family's file.
import icons { Icon }
import locale
import ../../src/file
import ./deceased_forms { EditFileDialog }
import ./history_list { HistoryList }
import ./layout { Shell }

view FamilyScreen(id: Text) at "/families/{id}" in Shell {
  live family = await Server.file.show(id)
  live deceased = @family.deceased
  var is_editing = false

  <title>{@deceased.name}</title>
  <header>
    <hgroup>
      <h1>{@deceased.name}</h1>
      <p>"Died {locale.date(@deceased.died_on, :long)}"</p>
    </hgroup>
    <button class="ghost" on.click={@is_editing = true}>
      <Icon name={icons.pencil}/>"Edit file"
    </button>
  </header>
  if not @deceased.notes.is_blank() { <p class="typed">{@deceased.notes}</p> }
  <HistoryList family_id={id}/>
  if @is_editing {
    <EditFileDialog id={id} deceased={@deceased} on.close={@is_editing = false}/>
  }
}
