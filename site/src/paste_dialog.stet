import json { Json }
import storage
import widgets/dialog
import ./desk
import ./roster_table { RosterTable }
import ./start_list

const problems_shown = 5

// What has been typed, and the session's list when the typing began.
data Draft { text: Text, original: Text }
Draft is Json

// Each tab has its own, which lasts through Escape and a reload.
live saved_draft = storage.slot<Draft?>("start-list-draft", none, area: :session)

pub view PasteDialog(on.close) {
  live current = if desk.is_sample { "" } else { start_list.write(desk.plan.roster) }
  live draft = @saved_draft.value else Draft { text: @current, original: @current }
  live reading = start_list.parse(@draft.text)

  fn submit() {
    :read(roster) = @reading else return
    desk.load(roster)
    finish()
  }

  fn finish() {
    @saved_draft.set(none)
    on.close()
  }

  // A stray click outside this kind of dialog doesn't close it.
  <dialog.AlertDialog
    aria-label="The session’s lifters"
    class="wide-dialog list-dialog"
    on.close={on.close()}
  >
    <form on.submit={submit()}>
      <h2>"Who’s lifting?"</h2>
      <label>
        "Start list"
        <textarea
          class="start-list"
          autofocus
          spellcheck="false"
          placeholder="Ana Costa, Kim Park, 70, 90\nBea Novak, Kim Park, 74, 100"
          value={@draft.text}
          on.input={@saved_draft.set(Draft { ..@draft, text: value })}
        ></textarea>
        <small>
          "Give each lifter a line, in any order: name, coach, snatch opener, clean and jerk opener. "
          "Rows from a spreadsheet work too. If it has other columns, include its headings."
        </small>
      </label>
      <div role="status" id="reading">
        if desk.has_record {
          <p class="danger">
            "The session has begun, so the list can’t change until the record is cleared."
          </p>
        }
        if @draft.original != @current {
          <p class="danger">
            "The lifters have changed since you began this list. Sharing it out will undo that."
          </p>
        }
        if not @draft.text.is_blank() { <Verdict reading={@reading}/> }
      </div>
      if @reading is :read(roster) { <RosterTable roster={roster}/> }
      <footer>
        <button type="button" on.click={finish()}>"Cancel"</button>
        <button class="primary" disabled={desk.has_record or @reading is :refused(_)}>
          "Share out the platforms"
        </button>
      </footer>
    </form>
  </dialog.AlertDialog>
}

view Verdict(reading: start_list.Reading) {
  match reading {
    :read(roster) => {
      <p class="success">
        "Found {roster.lifters.size.with_noun("lifter", "lifters")} and "
        "{roster.teams().size.with_noun("coach", "coaches")}."
      </p>
      if desk.loses_kept_to(roster) {
        <p class="warning">"The lifters differ, so sharing out will replace the kept plan."</p>
      }
    }
    :refused(problems) => {
      for problem in problems[..min(problems.size, problems_shown)] {
        <p class="danger">{problem}</p>
      }
      if problems.size > problems_shown {
        <p class="danger">"And {problems.size - problems_shown} more."</p>
      }
    }
  }
}
