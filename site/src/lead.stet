// The top of the page: the headline, and a chart of what each lifter loses.
import ./bar_warning { BarWarning }
import ./desk
import ./story { Story, coaches_note, timing_note }
import ./wording { duration }

pub view Lead() {
  live told = Story(desk.times)

  <section class="lead">
    <div>
      <p class="kicker">
        if desk.is_sample { "A made-up session · " }
        "{desk.plan.size().with_noun("lifter", "lifters")}, "
        {desk.plan.room.platforms.with_noun("platform", "platforms")}
      </p>
      <h1>{@told.headline}</h1>
      <BarWarning lifters={desk.plan.lighter_than_empty_bar()}/>
      <p class="summary">{@told.summary}</p>
      <p class="aside">{coaches_note(desk.plan)}</p>
      <p class="aside" id="timing">{timing_note(desk.times)}</p>
    </div>
    <Ranking/>
  </section>
}

view Ranking() {
  live longest = max(desk.times.worst_seconds(), desk.kept_times.worst_seconds())
  live scale = 100.0 / F64(max(@longest, 60))

  <figure class="ranking">
    <figcaption>
      <strong>"What sharing costs each lifter"</strong>
      <span class="key"><i class="waiting"></i>"Waiting"</span>
      <span class="key"><i class="plates"></i>"Moving extra plates"</span>
      if desk.is_changed {
        <span class="key"><i class="kept"></i>"In the kept plan"</span>
      }
    </figcaption>
    <ol>
      for lifter in desk.times.ranking() {
        lost = desk.times.loss(lifter)
        <li class.hardest={desk.hardest_hit.has(lifter)}>
          <span class="name">{desk.plan.lifter(lifter).name}</span>
          <span class="track">
            <i class="waiting" style.width="{F64(lost.waiting) * @scale}%"></i>
            <i class="plates" style.width="{F64(lost.seconds() - lost.waiting) * @scale}%"></i>
            if desk.is_changed {
              <i
                class="kept"
                style.left="{F64(desk.kept_times.loss(lifter).seconds()) * @scale}%"
              ></i>
            }
          </span>
          <span class="amount">{duration(lost.seconds())}</span>
        </li>
      }
    </ol>
  </figure>
}
