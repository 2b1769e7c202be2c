// The record of an arrangement that's been carried out, laid out to be printed.
import icons { Icon }
import locale
import ../../src/carrying_out
import ./earlier_objections { EarlierObjections }
import ./layout { Shell }
import ./voices { Grounds }
import ./wording

view RecordScreen(id: Text, number: Int) at "/families/{id}/records/{number}" in Shell {
  live item = await Server.carrying_out.record(id, number)

  <title>"{@item.plan.title} for {@item.deceased.name}"</title>
  <nav class="row">
    <a class="button ghost" href="/families/{id}">
      <Icon name={icons.arrow_left}/>"Back to the file"
    </a>
    <button class="end" on.click={Window.print()}><Icon name={icons.printer}/>"Print"</button>
  </nav>
  <div class="card stack record">
    <hgroup>
      <p>"Record of authorization"</p>
      <h1>"{@item.plan.title} for {@item.deceased.name}"</h1>
    </hgroup>
    <dl>
      <dt>"Date of death"</dt>
      <dd>"{locale.date(@item.deceased.died_on, :long)}"</dd>
      if not @item.plan.details.is_blank() {
        <dt>"Details"</dt>
        <dd class="typed">{@item.plan.details}</dd>
      }
      <dt>"Consent"</dt>
      <dd>"{wording.count(@item.tally)} entitled to decide"</dd>
      if @item.remark is some(remark) {
        <dt>"Marked carried out"</dt>
        <dd>{wording.signed(remark.stamp)}</dd>
        if not remark.text.is_blank() {
          <dt>"Note"</dt>
          <dd class="typed">{remark.text}</dd>
        }
      }
    </dl>
    <Grounds item={@item}/>
    <EarlierObjections objections={@item.earlier_objections}/>
    <small class="muted">
      "These names were fixed when the arrangement was marked as carried out. No later change to the family or the ranking alters them."
    </small>
  </div>
}
