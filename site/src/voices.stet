// Every relative's part in one open arrangement.
import ../../share/consent { Stance, Voice }
import ../../src/standing { Standing }

pub view Voices(item: Standing) {
  live tally = item.tally

  if not @tally.entitled.is_empty() {
    <div class="entitled">
      <h4>"Entitled to decide"</h4>
      <VoiceList item={item} voices={@tally.entitled}/>
    </div>
  }
  if not @tally.passed_over.is_empty() {
    <div class="passed-over">
      <h4>"Passed over"</h4>
      <VoiceList item={item} voices={@tally.passed_over}/>
    </div>
  }
  if not @tally.in_line.is_empty() {
    <details class="in-line">
      <summary>"{@tally.in_line.size} further in line, with no say for now"</summary>
      <VoiceList item={item} voices={@tally.in_line}/>
    </details>
  }
}

table tone(stance: Stance) -> Literal {
  :consents                  => "success"
  :objects                   => "danger"
  :unreachable               => "warning"
  :steps_aside or :undecided => "neutral"
}

view VoiceList(item: Standing, voices: List<Voice>) {
  <ul class="list voices" aria-label="Answers on {item.plan.title}">
    for voice in voices {
      <li>
        <div>
          <strong>{voice.name}</strong>
          <small>{voice.relationship}</small>
        </div>
        <span class="status {tone(voice.stance())}">{voice.stance().label}</span>
      </li>
    }
  </ul>
}
