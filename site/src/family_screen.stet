// One family's file.
import icons { Icon }
import locale
import widgets/tabs
import ../../src/account
import ../../src/file
import ./arrangements_panel { ArrangementsPanel }
import ./deceased_forms { EditFileDialog }
import ./history_list { HistoryList }
import ./layout { Shell }
import ./relatives_panel { RelativesPanel }

table Tab  | label: Str {
  consents | "Consents"
  history  | "History"
}

view FamilyScreen(id: Text, edit tab: Tab = :consents) at "/families/{id}" in Shell {
  live family = await Server.file.show(id)
  live allowed = await Server.account.allowed()
  live deceased = @family.deceased
  var is_editing = false

  <title>{@deceased.name}</title>
  <header>
    <hgroup>
      <h1>{@deceased.name}</h1>
      <p>"Died {locale.date(@deceased.died_on, :long)}"</p>
    </hgroup>
    <button on.click={@is_editing = true}>
      <Icon name={icons.pencil}/>"Edit file"
    </button>
  </header>
  if not @deceased.notes.is_blank() { <p class="typed">{@deceased.notes}</p> }
  <tabs.Tabs
    id="file"
    aria-label="Parts of the file"
    items={Tab.all}
    selected={@tab}
    on.select={@tab = value}
  >
    view label(item) { {item.label} }
  </tabs.Tabs>
  <tabs.Panel id="file">
    if @tab is :history {
      <HistoryList family_id={id}/>
    } else {
      <div class="two-columns">
        <ArrangementsPanel
          family={@family}
          may_carry_out={@allowed.has(:carry_out)}
          may_pass_over={@allowed.has(:pass_over)}
        />
        <RelativesPanel
          family={@family}
          may_remove={@allowed.has(:remove_relative)}
          may_pass_over={@allowed.has(:pass_over)}
        />
      </div>
    }
  </tabs.Panel>
  if @is_editing {
    <EditFileDialog id={id} deceased={@deceased} on.close={@is_editing = false}/>
  }
}
