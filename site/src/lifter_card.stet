import ./desk
import ./wording { duration }

pub view LifterCard(lifter: Int, ...div) {
  place = desk.plan.places.get(lifter) else return
  who = desk.plan.lifter(lifter)
  lane = desk.times.lineup(place.platform).find(lifter) else return

  <div class="lifter ink-{lane % 6}" class.hardest={desk.hardest_hit.has(lifter)} ...>
    <div class="who">
      <span class="name">{who.name}</span>
      <small>
        "{who.snatch} / {who.jerk}"
        if not who.coach.is_empty() { " · {who.coach}" }
      </small>
    </div>
    <span class="lost">{duration(desk.times.loss(lifter).seconds())}</span>
  </div>
}
