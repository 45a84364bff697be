import icons { Icon }
import ./desk
import ./dialogs
import ./plan { Plan }
import ./timetable { Timetable }
import ./wording { duration }

pub view LifterCard(lifter: Int, ...div) {
  place = desk.plan.places.get(lifter) else return
  who = desk.plan.lifter(lifter)
  lane = desk.times.lineup(place.platform).find(lifter) else return
  swapped = desk.swapped_with(lifter)

  <div class="lifter ink-{lane % 6}" class.hardest={desk.hardest_hit.has(lifter)} ...>
    <button
      id="name-{lifter}"
      class="plain name"
      on.click={if swapped is none { dialogs.open(:lifter(lifter)) } else { pick_for_swap(lifter) }}
    >
      {who.name}
    </button>
    <span class="lost">{duration(desk.times.loss(lifter).seconds())}</span>
    if swapped is some(outcome) {
      <Preview outcome={outcome}/>
    } else {
      <small>
        if desk.plan.is_withdrawn(lifter) { <strong>"withdrawn"</strong>" · " }
        "{who.snatch} / {who.jerk} kg"
        if not who.coach.is_empty() { " · {who.coach}" }
      </small>
    }
    <button
      id="swap-{lifter}"
      class="ghost icon small swap"
      aria-label={if swapped is none { "Swap {who.name}" } else { "Swap with {who.name}" }}
      aria-pressed={desk.swapping == lifter}
      data-tip="Swap platforms"
      class.offered={swapped is not none}
      on.click={pick_for_swap(lifter)}
    >
      <Icon name={icons.arrow_up_down}/>
    </button>
    <button
      class="ghost icon small pin"
      aria-label="Pin {who.name}"
      aria-pressed={place.is_pinned}
      data-tip={if place.is_pinned { "Unpin" } else { "Pin here, so that rematching leaves them" }}
      on.click={desk.toggle_pin(lifter)}
    >
      <Icon name={icons.pin}/>
    </button>
  </div>
}

fn pick_for_swap(lifter: Int) {
  first = desk.swapping
  is_second_pick = desk.swapped_with(lifter) is not none
  desk.pick_for_swap(lifter)

  // The button that was pressed has left this platform, so the focus goes to the one that's come.
  if is_second_pick and first is some(arrival) { Window.focus("swap-{arrival}") }
}

view Preview(outcome: Plan) {
  live worst = Timetable(outcome).worst_seconds()
  live now = desk.times.worst_seconds()

  <small class="preview" class.better={@worst < @now} class.worse={@worst > @now}>
    if @worst == @now {
      "Worst loss stays {duration(@worst)}"
    } else {
      "Worst loss {if @worst < @now { "falls" } else { "rises" }} to {duration(@worst)}"
    }
  </small>
}
