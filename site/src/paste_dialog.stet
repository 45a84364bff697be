import widgets/dialog
import ./desk
import ./start_list

const problems_shown = 5

pub view PasteDialog(on.close) {
  var text = if desk.is_sample { "" } else { start_list.write(desk.plan.roster) }
  live reading = start_list.parse(@text)

  fn submit() {
    :read(roster) = @reading else return
    desk.load(roster)
    on.close()
  }

  // A stray click outside this kind of dialog doesn't close it and lose the list.
  <dialog.AlertDialog aria-label="The session’s lifters" class="wide-dialog" on.close={on.close()}>
    <form on.submit={submit()}>
      <h2>"Who’s lifting?"</h2>
      <label>
        "Start list"
        <textarea
          class="start-list"
          autofocus
          spellcheck="false"
          placeholder="Ana Costa, Kim Park, 70, 90\nBea Novak, Kim Park, 74, 100"
          value={edit @text}
        ></textarea>
        <small>
          "Give each lifter a line, in any order: name, coach, snatch opener, clean and jerk opener. "
          "Rows from a spreadsheet work too. If it has other columns, include its headings."
        </small>
      </label>
      <div role="status" id="reading">
        if not @text.is_blank() { <Verdict reading={@reading}/> }
      </div>
      <footer>
        <button type="button" on.click={on.close()}>"Cancel"</button>
        <button class="primary" disabled={@reading is :refused(_)}>
          "Share out the platforms"
        </button>
      </footer>
    </form>
  </dialog.AlertDialog>
}

view Verdict(reading: start_list.Reading) {
  match reading {
    :read(roster) => {
      <p class="success">
        "Found {roster.lifters.size.with_noun("lifter", "lifters")} and "
        "{roster.teams().size.with_noun("coach", "coaches")}."
      </p>
    }
    :refused(problems) => {
      for problem in problems[..min(problems.size, problems_shown)] {
        <p class="danger">{problem}</p>
      }
      if problems.size > problems_shown {
        <p class="danger">"And {problems.size - problems_shown} more."</p>
      }
    }
  }
}
