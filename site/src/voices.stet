// Every relative's part in one arrangement.
import ../../share/consent { Stance, Voice }
import ../../src/book { Absence }
import ../../src/file { File }
import ../../src/standing { Standing }
import ./answer_form { AnswerDialog }
import ./pass_over_forms { PassOverEarlyDialog }
import ./search_details { PassingGrounds }
import ./wording

pub view Voices(family: File, item: Standing, may_pass_over: Bool) {
  live tally = item.tally
  live sought_ids = family.members
    .filter(member => may_pass_over and member.search is not none)
    .map(member => member.relative.id)

  // The dialogs are kept here, since a colleague's change can move a row to another list.
  var asked_id: Text? = none
  var early_id: Text? = none

  if not @tally.entitled.is_empty() {
    <div class="entitled">
      <h4>"Entitled to decide"</h4>
      <VoiceList
        item={item}
        voices={@tally.entitled}
        sought_ids={@sought_ids}
        on.ask={@asked_id = value}
        on.pass_over={@early_id = value}
      />
    </div>
  }
  if not @tally.unavailable.is_empty() {
    <div class="passed-over">
      <h4>"Passed over"</h4>
      <VoiceList
        item={item}
        voices={@tally.unavailable}
        sought_ids={@sought_ids}
        on.ask={@asked_id = value}
        on.pass_over={@early_id = value}
      />
    </div>
  }
  if not @tally.in_line.is_empty() {
    objections = @tally.in_line.count(voice => voice.stance() is :objects)
    <details class="in-line">
      <summary>
        "{@tally.in_line.size} further in line, with no say for now"
        if objections > 0 { " ({objections.with_noun("objection", "objections")})" }
      </summary>
      <VoiceList
        item={item}
        voices={@tally.in_line}
        sought_ids={@sought_ids}
        on.ask={@asked_id = value}
        on.pass_over={@early_id = value}
      />
    </details>
  }
  if family.members.first_where(member => @asked_id == member.relative.id) is some(asked) {
    <AnswerDialog
      family_id={family.id}
      member={asked}
      number={item.number}
      on.close={@asked_id = none}
    />
  }
  if family.members.first_where(member => @early_id == member.relative.id) is some(missing) {
    <PassOverEarlyDialog
      family_id={family.id}
      item={item}
      name={missing.relative.person.name}
      search={missing.search}
      on.close={@early_id = none}
    />
  }
}

// `sought_ids` are the relatives whose search lets this user pass them over early.
view VoiceList(
  item: Standing,
  voices: List<Voice>,
  sought_ids: List<Text>,
  on.ask: Text,
  on.pass_over: Text,
) {
  <ul class="list voices">
    for voice in voices {
      <li>
        <VoiceSummary voice={voice} absences={item.absences}/>
        if sought_ids.has(voice.id) and is_still_missing(item, voice) {
          <button
            class="small"
            aria-label="Pass over {voice.name} early for {item.plan.title}"
            on.click={on.pass_over(voice.id)}
          >
            "Pass over early…"
          </button>
        }
        <button
          class="small"
          aria-label="Record {voice.name} on {item.plan.title}"
          on.click={on.ask(voice.id)}
        >
          "Record"
        </button>
      </li>
    }
  </ul>
}

// No answer of theirs stands here, and no director has passed them over for it.
fn is_still_missing(item: Standing, voice: Voice) -> Bool {
  voice.stance() is :undecided
    or item.absences.any(it => it.relative_id == voice.id and it.passing is none)
}

// What an authorization rests on, and who was against it.
pub view Grounds(item: Standing) {
  live tally = item.tally

  <VoiceGroup class="relied-on" title="Relied on" voices={@tally.consenting()}/>
  <VoiceGroup
    class="outvoted"
    title="Also entitled"
    voices={@tally.entitled.filter(voice => not voice.consents())}
  />
  <VoiceGroup
    class="passed-over"
    title="Passed over"
    voices={@tally.unavailable}
    absences={item.absences}
  />
  <VoiceGroup
    class="outranked"
    title="Objections from further in line"
    voices={@tally.in_line.filter(voice => voice.stance() is :objects)}
  />
}

view VoiceGroup(title: Str, voices: List<Voice>, absences: List<Absence> = [], ...div) {
  if not voices.is_empty() {
    <div ...>
      <h4>{title}</h4>
      <ul class="list voices">
        for voice in voices {
          <li><VoiceSummary voice={voice} absences={absences}/></li>
        }
      </ul>
    </div>
  }
}

view VoiceSummary(voice: Voice, absences: List<Absence>) {
  live absence = absences.first_where(it => it.relative_id == voice.id)

  <div>
    <p><strong>{voice.name}</strong><span class="muted">" · {voice.relationship}"</span></p>
    if @absence?.passing is some(passing) {
      <PassingGrounds passing={passing}/>
    } else if voice.answer is some(answer) {
      if @absence is not none { <p class="warning">"No search on record"</p> }
      if not answer.note.is_blank() { <p class="typed note">{answer.note}</p> }
      <small>"Recorded by {wording.signed(answer.stamp)}"</small>
    }
  </div>
  <span class="status {tone(voice.stance())}">{voice.stance().label}</span>
}

table tone(stance: Stance) -> Literal {
  :consents                  => "success"
  :objects                   => "danger"
  :unreachable               => "warning"
  :steps_aside or :undecided => "neutral"
}
