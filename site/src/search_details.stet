// What has been done to find a relative.
import ../../src/book { Attempt }
import ./earlier_objections { Event }

pub view Attempts(attempts: List<Attempt>) {
  <div class="attempts">
    for i, attempt in attempts key i {
      <Event what="Not reached {attempt.means.phrase}" note={attempt.note} stamp={attempt.stamp}/>
    }
  </div>
}
