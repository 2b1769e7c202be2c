// A family's members, closest first.
import icons { Icon }
import widgets/menus
import ../../src/file { File, Member }
import ./relative_forms { AddRelativeDialog, EditRelativeDialog, RemoveRelativeDialog }

pub view RelativesPanel(family: File, may_remove: Bool) {
  var is_adding = false

  <aside class="stack relatives">
    <div class="row">
      <h2>"Relatives"</h2>
      <button class="end" on.click={@is_adding = true}>
        <Icon name={icons.user_plus}/>"Add a relative"
      </button>
    </div>
    if family.members.is_empty() {
      <p class="empty">"List every close relative, including any who are estranged or far away."</p>
    } else {
      <ul class="list">
        for member in family.members key member.relative.id {
          <MemberRow family={family} member={member} may_remove={may_remove}/>
        }
      </ul>
    }
    if @is_adding {
      <AddRelativeDialog family={family} on.close={@is_adding = false}/>
    }
  </aside>
}

view MemberRow(family: File, member: Member, may_remove: Bool) {
  live person = member.relative.person
  var is_editing = false
  var is_removing = false

  <li tabindex="-1">
    <span class="place" title="Place in the ranking">"{member.rank + 1}"</span>
    <div>
      <strong>{@person.name}</strong>
      <small>{member.relationship}</small>
      if not @person.contact.is_blank() { <small>{@person.contact}</small> }
    </div>
    <menus.Menu class="ghost icon small" aria-label="More for {@person.name}">
      view label() { <Icon name={icons.ellipsis}/> }
      <menus.MenuItem on.click={@is_editing = true}>"Edit"</menus.MenuItem>
      if may_remove {
        <menus.MenuItem on.click={@is_removing = true}>"Remove"</menus.MenuItem>
      }
    </menus.Menu>
    if @is_editing {
      <EditRelativeDialog
        family={family}
        relative={member.relative}
        on.close={@is_editing = false}
      />
    }
    if @is_removing {
      <RemoveRelativeDialog
        family_id={family.id}
        relative={member.relative}
        on.close={@is_removing = false}
      />
    }
  </li>
}
