// The order in which relatives decide. Staff read it, and a director changes it.
import calls
import editing { Draft }
import icons { Icon }
import extra/sortable { Sortable }
import widgets/dialog
import widgets/toasts
import ../../src/account
import ../../src/kinship { Kinship }
import ../../src/ranking { Handover }
import ./forms { Field, FormButtons, FormDialog }
import ./layout { Shell }

view RankingScreen() at "/ranking" in Shell {
  live kinships = await Server.ranking.list()
  live allowed = await Server.account.allowed()

  <title>"Ranking"</title>
  <header>
    <hgroup><h1>"Ranking"</h1><p>"The order in which relatives decide, closest first."</p></hgroup>
  </header>
  <div class="two-columns">
    <div class="stack">
      if @allowed.has(:rank) {
        <RankingEditor saved={@kinships}/>
      } else {
        <ol class="list ranking">
          for i, kinship in @kinships { <li><Ranked place={i + 1} name={kinship.name}/></li> }
        </ol>
      }
    </div>
    <HowItWorks/>
  </div>
}

// A new order that hasn't been saved, and the ids of the one that it began from.
data Proposal { was: List<Text>, kinships: List<Kinship> }

// Moves are saved together, so that no family is ever judged by an order that's half finished.
view RankingEditor(saved: List<Kinship>) {
  var proposal: Proposal? = none
  live shown = @proposal?.kinships else saved

  fn propose(move: sortable.Move<Text>) {
    var next = @proposal else Proposal { was: ids(saved), kinships: saved }
    move.apply(edit next.kinships, kinship => kinship.id)
    @proposal = if ids(next.kinships) == next.was { none } else { next }
  }

  <Sortable
    class="ranking"
    items={@shown}
    id={kinship => kinship.id}
    name={kinship => kinship.name}
    label="Kinds of relationship"
    on.move={propose(value)}
  >
    view row(kinship) {
      <Ranked place={(@shown.find(kinship) else 0) + 1} name={kinship.name}/>
      if @proposal is none { <KinshipButtons kinship={kinship}/> }
    }
  </Sortable>
  if @proposal is some(proposal) {
    <SaveOrder proposal={proposal} on.close={@proposal = none}/>
  } else {
    <NewKinshipForm/>
  }
}

fn ids(kinships: [Kinship]) -> List<Text> { kinships.map(kinship => kinship.id) }

view Ranked(place: Int, name: Str) {
  <span class="place">"{place}"</span>
  <span class="kinship">{name}</span>
}

view SaveOrder(proposal: Proposal, on.close) {
  live handovers = Server.ranking.preview(ids(proposal.kinships))

  <form
    class="card"
    on.submit={
      await Server.ranking.reorder(proposal.was, ids(proposal.kinships))
      toasts.show("The ranking has been saved.", kind: :success)
      on.close()
    }
  >
    <h2>"This order isn't saved yet"</h2>
    if @handovers is some(handovers) { <Handovers handovers={handovers}/> }
    <footer>
      <button class="primary">"Save this order"</button>
      <button type="button" on.click={on.close()}>"Discard"</button>
    </footer>
  </form>
}

view Handovers(handovers: List<Handover>) {
  if handovers.is_empty() {
    <p>"It wouldn't change who decides any open arrangement."</p>
  } else {
    <p>
      "It would change who decides {handovers.size.with_noun("open arrangement", "open arrangements")}:"
    </p>
    <ul class="list handovers">
      for i, handover in handovers key i {
        <li>
          <div>
            <strong>"{handover.title} for {handover.deceased}"</strong>
            <small>"From {handover.from} to {handover.to}"</small>
          </div>
        </li>
      }
    </ul>
  }
}

view NewKinshipForm() {
  <form
    class="row"
    on.submit={
      await Server.ranking.add(form)
      form.reset()
    }
  >
    <div>
      <input
        name="name"
        aria-label="Another kind of relationship"
        placeholder="Another kind, such as Cousin"
        required
      />
    </div>
    <button>"Add"</button>
  </form>
}

view KinshipButtons(kinship: Kinship) {
  live decision = calls.deciding_on(kinship.name)
  var is_renaming = false

  <button
    class="ghost icon small"
    aria-label="Rename {kinship.name}"
    on.click={@is_renaming = true}
  >
    <Icon name={icons.pencil}/>
  </button>
  <button
    class="ghost icon small"
    aria-label="Remove {kinship.name}"
    on.click={
      if await dialog.confirm("Remove “{kinship.name}”?", accept: "Remove", is_destructive: true) {
        await Server.ranking.remove(kinship.id, @decision.seen)
      }
    }
  >
    <Icon name={icons.trash}/>
  </button>
  if @is_renaming {
    <RenameDialog kinship={kinship} on.close={@is_renaming = false}/>
  }
}

view RenameDialog(kinship: Kinship, on.close) {
  var draft = Draft.of(kinship.name)

  <FormDialog
    title="Rename a kind of relationship"
    hint="Everyone who is listed under it stays there."
    on.close={on.close()}
  >
    <form
      edits={edit @draft}
      key={kinship.id}
      on.submit={
        await Server.ranking.rename(kinship.id, form)
        on.close()
      }
    >
      <Field label="Name" value={edit @draft} required/>
      <FormButtons accept="Save" on.dismiss={on.close()}/>
    </form>
  </FormDialog>
}

view HowItWorks() {
  <aside class="card stack">
    <h2>"How it's applied"</h2>
    <p>
      "For each arrangement, the closest relatives who are available and willing decide. More than half of them have to consent."
    </p>
    <p>
      "The decision passes down a rank only when everyone above has stepped aside, or can't be reached and has been passed over by a director. Someone who objects, or hasn't answered, keeps their place."
    </p>
    <p class="muted">
      "The law differs from place to place. A director should check this order against the one that applies here."
    </p>
  </aside>
}
