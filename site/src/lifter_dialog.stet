// One lifter's openers and platform, with the warm-up that follows from them.
import widgets/dialog
import ./desk
import ./dialogs
import ./lift_table { LiftTable }
import ./plan { Plan }
import ./roster { Half, Opener }
import ./running_order
import ./story { loss_sentence }
import ./timetable { Timetable }
import ./wording { time_of_day }

fn revised(plan: Plan, lifter: Int, snatch: Opener?, jerk: Opener?, platform: Int) -> Plan? {
  if refusal(plan, lifter, snatch, jerk) is not none { return none }
  plan.revised(lifter, try snatch, try jerk, platform)
}

fn refusal(plan: Plan, lifter: Int, snatch: Opener?, jerk: Opener?) -> Text? {
  if snatch is some(first) and jerk is some(second) {
    return plan.openers_refusal(lifter, first, second)
  }

  "Give both openers, in whole kilos from {roster.lightest_opener} to {roster.heaviest_opener}."
}

pub view LifterDialog(lifter: Int) {
  var snatch: Opener? = desk.plan.lifter(lifter).snatch
  var jerk: Opener? = desk.plan.lifter(lifter).jerk
  var platform = desk.plan.places[lifter].platform
  live draft = revised(desk.plan, lifter, @snatch, @jerk, @platform)
  live times = Timetable(@draft else desk.plan)
  live who = desk.plan.lifter(lifter)

  fn save() {
    desk.revise(lifter, @snatch else return, @jerk else return, @platform)
    dialogs.close()

    // The card that opened this dialog may have left its platform.
    Window.focus("name-{lifter}")
  }

  <dialog.Dialog aria-label={@who.name} class="wide-dialog" on.close={dialogs.close()}>
    <form on.submit={save()}>
      <hgroup>
        <h2>{@who.name}</h2>
        if not @who.coach.is_empty() { <p>"Coached by {@who.coach}"</p> }
      </hgroup>
      <div class="fields">
        <label>"Snatch opener" <input inputmode="numeric" value={edit @snatch}/></label>
        <label>"Clean and jerk opener" <input inputmode="numeric" value={edit @jerk}/></label>
        <label>
          "Platform"
          <select value={edit @platform}>
            for choice in 0..desk.plan.room.platforms {
              <option value="{choice}">"Platform {choice + 1}"</option>
            }
          </select>
        </label>
      </div>
      <p id="outcome" role="status" class.danger={@draft is none}>
        {refusal(desk.plan, lifter, @snatch, @jerk) else loss_sentence(@times, lifter)}
      </p>
      <div class="halves">
        for half in Half.all {
          <WarmUpCard times={@times} lifter={lifter} half={half}/>
        }
      </div>
      <footer>
        <button type="button" on.click={dialogs.close()}>"Cancel"</button>
        <button class="primary" disabled={@draft is none}>"Save"</button>
      </footer>
    </form>
  </dialog.Dialog>
}

view WarmUpCard(times: Timetable, lifter: Int, half: Half) {
  live entries = running_order.entries(times, times.plan.places[lifter].platform, half)

  <div class={half.name}>
    <h3>
      "{half.title}, "
      if times.call(lifter, half) is some(call) {
        "called at {time_of_day(call)}"
      } else {
        "withdrawn"
      }
    </h3>
    <LiftTable
      times={times}
      half={half}
      entries={@entries.filter(entry => entry.lifter == lifter)}
      label="{half.title} warm-up"
      shows_names={false}
    />
  </div>
}
