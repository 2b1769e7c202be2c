// The objections that no longer stand, with what ended each.
import ../../src/book { EarlierObjection }
import ./events { EndingEvent, Event }

pub view EarlierObjections(objections: List<EarlierObjection>) {
  if not objections.is_empty() {
    <div class="earlier-objections">
      <h4>"Earlier objections"</h4>
      <ul class="list">
        for i, earlier in objections key i {
          <li>
            <div>
              <p>
                <strong>{earlier.name}</strong>
                <span class="muted">" · {earlier.relationship}"</span>
              </p>
              <Event
                what="Objected to {earlier.title}"
                note={earlier.objection.note}
                stamp={earlier.objection.stamp}
              />
              <EndingEvent ending={earlier.ending}/>
            </div>
          </li>
        }
      </ul>
    </div>
  }
}
