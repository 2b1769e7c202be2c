// One open arrangement: who decides it, what each has said, and whose agreement is missing.
import icons { Icon }
import widgets/menus
import ../../share/consent { Tally }
import ../../src/book { Remark }
import ../../src/file { File }
import ../../src/standing { Standing }
import ./arrangement_forms { EditArrangementDialog, WithdrawDialog }
import ./bylines { Byline }
import ./carry_out_form { CarryOutDialog }
import ./earlier_objections { EarlierObjections }
import ./indicators { Meter, PlannedDate, StatusBadge }
import ./voices { Voices }

pub view ArrangementCard(family: File, item: Standing, may_carry_out: Bool, may_pass_over: Bool) {
  var is_carrying_out = false

  <section class="card stack arrangement" aria-label={item.plan.title}>
    <div class="row">
      <h3>{item.plan.title}</h3>
      <StatusBadge of={item.status}/>
      <div class="end">
        <MoreMenu family_id={family.id} item={item}/>
      </div>
    </div>
    if item.plan.planned_for is some(day) {
      <p class="muted">"Planned for " <PlannedDate day={day}/></p>
    }
    if not item.plan.details.is_blank() { <p class="typed muted">{item.plan.details}</p> }
    if item.remark is some(cause) { <SuspensionNotice cause={cause}/> }
    <div class="row outlook" class.is-ready={item.status is :ready}>
      <Outlook tally={item.tally}/>
      if item.status is :ready and may_carry_out {
        <button
          class="primary"
          aria-label="Carry out {item.plan.title}"
          on.click={@is_carrying_out = true}
        >
          <Icon name={icons.stamp}/>"Carry out…"
        </button>
      }
    </div>
    <Voices family={family} item={item} may_pass_over={may_pass_over}/>
    <EarlierObjections objections={item.earlier_objections}/>
    if @is_carrying_out {
      <CarryOutDialog family_id={family.id} item={item} on.close={@is_carrying_out = false}/>
    }
  </section>
}

view SuspensionNotice(cause: Remark) {
  <div class="alert warning suspension">
    <Icon name={icons.circle_pause}/>
    <div>
      <strong>"This was authorized until a change took its majority away."</strong>
      <p class="typed">{cause.text}</p>
      <Byline remark={cause}/>
    </div>
  </div>
}

view Outlook(tally: Tally) {
  <div>
    <p>{tally.outlook()}</p>
    if not tally.entitled.is_empty() {
      <small>
        <Meter stances={tally.entitled.map(voice => voice.stance())}/>
        " consent · a majority is {tally.needed()}"
      </small>
    }
  </div>
}

view MoreMenu(family_id: Text, item: Standing) {
  var is_editing = false
  var is_withdrawing = false

  <menus.Menu class="ghost icon small" aria-label="More for {item.plan.title}">
    view label() { <Icon name={icons.ellipsis}/> }
    <menus.MenuItem on.click={@is_editing = true}>"Edit"</menus.MenuItem>
    <menus.MenuItem on.click={@is_withdrawing = true}>"Withdraw"</menus.MenuItem>
  </menus.Menu>
  if @is_editing {
    <EditArrangementDialog family_id={family_id} item={item} on.close={@is_editing = false}/>
  }
  if @is_withdrawing {
    <WithdrawDialog family_id={family_id} item={item} on.close={@is_withdrawing = false}/>
  }
}
