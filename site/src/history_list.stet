// All that's been done to a family's file, newest first.
import ../../src/history
import ./bylines { Byline }

pub view HistoryList(family_id: Text) {
  live lines = Server.history.of_family(family_id)

  if @lines is some(lines) {
    <ol class="list history">
      for i, line in lines key lines.size - i {
        <li>
          <div>
            <p class="typed">{line.text}</p>
            <Byline remark={line}/>
          </div>
        </li>
      }
    </ol>
  } else {
    <p class="muted" aria-busy="true">"Loading the history…"</p>
  }
}
