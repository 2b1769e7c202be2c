// A family's arrangements, with the open ones first.
import icons { Icon }
import ../../src/file { File }
import ../../src/standing { Standing }
import ./arrangement_card { ArrangementCard }
import ./arrangement_forms { AddArrangementDialog }
import ./indicators { StatusBadge }
import ./wording

pub view ArrangementsPanel(family: File) {
  var is_adding = false

  <div class="stack">
    <div class="row">
      <h2>"Arrangements"</h2>
      <button class="end" on.click={@is_adding = true}>
        <Icon name={icons.plus}/>"Add an arrangement"
      </button>
    </div>
    if family.arrangements.is_empty() {
      <p class="empty">"Add each thing that needs the family's permission, such as a cremation."</p>
    }
    for item in family.arrangements if item.status.is_open() {
      <ArrangementCard family={family} item={item}/>
    }
    for item in family.arrangements if not item.status.is_open() { <ClosedCard item={item}/> }
    if @is_adding {
      <AddArrangementDialog family_id={family.id} on.close={@is_adding = false}/>
    }
  </div>
}

view ClosedCard(item: Standing) {
  <article class="card stack closed" aria-label={item.plan.title}>
    <div class="row heading">
      <h3>{item.plan.title}</h3>
      <StatusBadge of={item.status}/>
    </div>
    if item.remark is some(reason) {
      <p class="typed">{reason.text}<small>{wording.signed(reason.stamp)}</small></p>
    }
  </article>
}
