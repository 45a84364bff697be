import time { TimeOfDay }
import widgets/dialog
import ./desk
import ./plan { Settings }
import ./plates { Bar }
import ./stage { Pace }

// Returns none while a field is blank or wrong.
fn settings_from(first_call: TimeOfDay?, pace: Pace?, bar: Bar) -> Settings? {
  Settings { first_call: try first_call, pace: try pace, bar }
}

pub view TimingDialog(on.close) {
  var first_call: TimeOfDay? = desk.plan.room.first_call
  var pace: Pace? = desk.plan.room.pace
  var bar = desk.plan.room.bar
  live draft = settings_from(@first_call, @pace, @bar)

  fn save() {
    desk.change_settings(@draft else return)
    on.close()
  }

  <dialog.Dialog aria-label="The session’s timing" on.close={on.close()}>
    <form on.submit={save()}>
      <h2>"How does the session run?"</h2>
      <label>"First snatch is called at" <input type="time" value={edit @first_call}/></label>
      if desk.plan.record.latest() is not none {
        <p class="muted">"While there’s a result, the time of the latest one overrides this."</p>
      }
      <label>
        "Seconds for each attempt (30 to 180)" <input inputmode="numeric" value={edit @pace}/>
      </label>
      <label>
        "Bar"
        <select value={edit @bar}>
          for choice in Bar.all { <option value={choice.name}>{choice.label}</option> }
        </select>
      </label>
      <footer>
        <button type="button" on.click={on.close()}>"Cancel"</button>
        <button class="primary" disabled={@draft is none}>"Save"</button>
      </footer>
    </form>
  </dialog.Dialog>
}
