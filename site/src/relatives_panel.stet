// A family's members, closest first.
import icons { Icon }
import widgets/menus
import ../../src/file { File, Member }
import ./attempt_form { AttemptDialog }
import ./pass_over_forms { PassOverDialog }
import ./relative_forms { AddRelativeDialog, EditRelativeDialog, RemoveRelativeDialog }
import ./search_details { Attempts }
import ./wording

pub view RelativesPanel(family: File, may_remove: Bool, may_pass_over: Bool) {
  var is_adding = false

  <aside class="stack relatives">
    <div class="row">
      <h2>"Relatives"</h2>
      <button class="end" on.click={@is_adding = true}>
        <Icon name={icons.user_plus}/>"Add a relative"
      </button>
    </div>
    if family.members.is_empty() {
      <p class="empty">"List every close relative, including any who are estranged or far away."</p>
    } else {
      <ul class="list">
        for member in family.members key member.relative.id {
          <MemberRow
            family={family}
            member={member}
            may_remove={may_remove}
            may_pass_over={may_pass_over}
          />
        }
      </ul>
    }
    if @is_adding {
      <AddRelativeDialog family={family} on.close={@is_adding = false}/>
    }
  </aside>
}

view MemberRow(family: File, member: Member, may_remove: Bool, may_pass_over: Bool) {
  live person = member.relative.person
  var is_editing = false
  var is_removing = false

  <li tabindex="-1">
    <span class="place" title="Place in the ranking">"{member.rank + 1}"</span>
    <div>
      <strong>{@person.name}</strong>
      <small>{member.relationship}</small>
      if not @person.contact.is_blank() { <small>{@person.contact}</small> }
      <SearchPanel family_id={family.id} member={member} may_pass_over={may_pass_over}/>
    </div>
    <menus.Menu class="ghost icon small" aria-label="More for {@person.name}">
      view label() { <Icon name={icons.ellipsis}/> }
      <menus.MenuItem on.click={@is_editing = true}>"Edit"</menus.MenuItem>
      if may_remove {
        <menus.MenuItem on.click={@is_removing = true}>"Remove"</menus.MenuItem>
      }
    </menus.Menu>
    if @is_editing {
      <EditRelativeDialog
        family={family}
        relative={member.relative}
        on.close={@is_editing = false}
      />
    }
    if @is_removing {
      <RemoveRelativeDialog
        family_id={family.id}
        relative={member.relative}
        on.close={@is_removing = false}
      />
    }
  </li>
}

view SearchPanel(family_id: Text, member: Member, may_pass_over: Bool) {
  live name = member.relative.person.name
  live can_be_passed_over =
    member.search is some(search) and search.shortfall is none and not search.is_passed_over_in_full
  var is_logging = false
  var is_passing_over = false

  if member.search is some(search) {
    <div class="search">
      if search.is_passed_over_in_full { <span class="status warning">"Passed over"</span> }
      <p>{wording.progress(search.shortfall)}</p>
      <details>
        <summary>
          {search.dossier.attempts.size.with_noun("failed attempt", "failed attempts")}
        </summary>
        <Attempts attempts={search.dossier.attempts}/>
      </details>
    </div>
  }
  <div class="row search-buttons">
    <button
      class="small"
      aria-label="Log an attempt to reach {@name}"
      on.click={@is_logging = true}
    >
      "Log an attempt"
    </button>
    if may_pass_over and @can_be_passed_over {
      <button class="small" aria-label="Pass over {@name}" on.click={@is_passing_over = true}>
        "Pass over…"
      </button>
    }
  </div>
  if @is_passing_over {
    <PassOverDialog
      family_id={family_id}
      name={@name}
      search={member.search}
      on.close={@is_passing_over = false}
    />
  }
  if @is_logging {
    <AttemptDialog family_id={family_id} member={member} on.close={@is_logging = false}/>
  }
}
