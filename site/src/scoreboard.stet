// The plan's figures, beside those of the plan that was last kept.
import ./desk
import ./score { platforms_of }
import ./timetable { Timetable }
import ./wording { duration }

// For each of these, less is better.
table Measure | label: Str {
  worst       | "Worst loss"
  waiting     | "Total waiting"
  plates      | "Extra plates"
  coaches     | "Coaches split"
}

fn Measure.value(self, times: Timetable) -> Int {
  match self {
    :worst => times.worst_seconds()
    :waiting => times.ranking().sum(lifter => times.loss(lifter).waiting)
    :plates => times.ranking().sum(lifter => times.loss(lifter).plates)
    :coaches => times.plan.roster.teams().count(team => platforms_of(team, times.plan).size > 1)
  }
}

fn Measure.format(self, value: Int) -> Text {
  if self is :worst | :waiting { duration(value) } else { "{value}" }
}

pub view Scoreboard() {
  <div class="scoreboard">
    <dl aria-live="polite">
      for measure in Measure.all {
        (now, before) = (measure.value(desk.times), measure.value(desk.kept_times))
        <div class.better={now < before} class.worse={now > before}>
          <dt>{measure.label}</dt>
          <dd>
            <strong>{measure.format(now)}</strong>
            if now != before {
              " {if now < before { "▼" } else { "▲" }} from {measure.format(before)}"
            }
          </dd>
        </div>
      }
    </dl>
    <div class="row" tabindex="-1">
      if desk.is_changed {
        <button class="ghost" on.click={desk.go_back()}>"Back to the kept plan"</button>
        <button on.click={desk.keep()}>"Keep this plan"</button>
      } else {
        <span class="hint">
          "This plan is kept. Swap or drag lifters, or click a name to change an opener, and compare."
        </span>
      }
    </div>
  </div>
}
