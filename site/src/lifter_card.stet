import icons { Icon }
import ./desk
import ./wording { duration }

pub view LifterCard(lifter: Int, ...div) {
  place = desk.plan.places.get(lifter) else return
  who = desk.plan.lifter(lifter)
  lane = desk.times.lineup(place.platform).find(lifter) else return

  <div class="lifter ink-{lane % 6}" class.hardest={desk.hardest_hit.has(lifter)} ...>
    <div class="who">
      <span class="name">{who.name}</span>
      <small>
        "{who.snatch} / {who.jerk}"
        if not who.coach.is_empty() { " · {who.coach}" }
      </small>
    </div>
    <span class="lost">{duration(desk.times.loss(lifter).seconds())}</span>
    <button
      class="ghost icon small"
      aria-label="Pin {who.name}"
      aria-pressed={place.is_pinned}
      data-tip={if place.is_pinned { "Unpin" } else { "Pin here, so that rematching leaves them" }}
      on.click={desk.toggle_pin(lifter)}
    >
      <Icon name={icons.pin}/>
    </button>
  </div>
}
