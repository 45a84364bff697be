// Changes the weight of a lifter's next attempt.
import widgets/dialog
import ./desk
import ./dialogs
import ./roster { Half }
import ./stage { Progress }
import ./weights { Refusal, next_refusal }

// `typed` is none for anything but a whole number.
fn refusal_of(progress: Progress, lifter: Int, typed: Int?) -> Refusal? {
  if typed is some(kilos) { return next_refusal(progress, lifter, kilos) }
  if progress.taken(lifter) == 0 { :not_an_opener } else { :not_an_attempt }
}

pub view WeightDialog(lifter: Int, half: Half) {
  var kilos: Int? = desk.plan.progress(half).next_kilos(lifter)
  live progress = desk.plan.progress(half)
  live refusal = refusal_of(@progress, lifter, @kilos)
  live title = "{desk.plan.lifter(lifter).name}’s next {half.label}"

  fn save() {
    desk.set_next_kilos(lifter, @kilos else return)
    dialogs.close()
  }

  <dialog.Dialog aria-label={@title} on.close={dialogs.close()}>
    <form on.submit={save()}>
      <h2>{@title}</h2>
      <label>
        "Kilos for attempt {@progress.taken(lifter) + 1}"
        <input inputmode="numeric" value={edit @kilos}/>
      </label>
      <p id="refusal" class="danger" role="status">{@refusal?.reason(half) else ""}</p>
      <footer>
        <button type="button" on.click={dialogs.close()}>"Cancel"</button>
        <button class="primary" disabled={@refusal is not none}>"Save"</button>
      </footer>
    </form>
  </dialog.Dialog>
}
