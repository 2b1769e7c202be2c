// A family's arrangements, with the open ones first.
import icons { Icon }
import ../../share/consent
import ../../src/file { File }
import ../../src/standing { Standing }
import ./arrangement_card { ArrangementCard }
import ./arrangement_forms { AddArrangementDialog }
import ./indicators { StatusBadge }
import ./wording

pub view ArrangementsPanel(family: File, may_carry_out: Bool, may_pass_over: Bool) {
  var is_adding = false

  <div class="stack">
    <div class="row">
      <h2>"Arrangements"</h2>
      <button class="end" on.click={@is_adding = true}>
        <Icon name={icons.plus}/>"Add an arrangement"
      </button>
    </div>
    if family.arrangements.is_empty() {
      <p class="empty">"Add each thing that needs the family's permission, such as a cremation."</p>
    }
    for item in family.arrangements if item.status.is_open() {
      <ArrangementCard
        family={family}
        item={item}
        may_carry_out={may_carry_out}
        may_pass_over={may_pass_over}
      />
    }
    for item in family.arrangements if not item.status.is_open() {
      <ClosedCard family_id={family.id} item={item}/>
    }
    if @is_adding {
      <AddArrangementDialog family_id={family.id} on.close={@is_adding = false}/>
    }
  </div>
}

view ClosedCard(family_id: Text, item: Standing) {
  <section class="card stack closed" aria-label={item.plan.title}>
    <div class="row">
      <h3>{item.plan.title}</h3>
      <StatusBadge of={item.status}/>
      if item.status is :carried_out {
        <a
          class="button small end"
          href="/families/{family_id}/records/{item.number}"
          aria-label="Record of {item.plan.title}"
        >
          <Icon name={icons.scroll_text}/>"See the record"
        </a>
      }
    </div>
    <div>
      if item.status is :carried_out {
        <p>"Relied on {consent.names(item.tally.consenting())}."</p>
      }
      if item.remark is some(remark) {
        if not remark.text.is_blank() { <p class="typed note">{remark.text}</p> }
        <small class="muted">{wording.signed(remark.stamp)}</small>
      }
    </div>
  </section>
}
