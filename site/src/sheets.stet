// A running order for each platform, to print and tape to the wall.
import ./bar_warning { BarWarning }
import ./desk
import ./lift_table { LiftTable }
import ./roster { Half }
import ./running_order
import ./timetable { Timetable }
import ./wording { listed, time_of_day }

fn calls(times: Timetable, platform: Int, half: Half) -> Text {
  called = times.lineup(platform).filter_map(lifter => some((try times.call(lifter, half), lifter)))
  if called.is_empty() { return "none" }
  listed(called.sorted().map(((time, it)) => "{times.plan.lifter(it).name} at {time_of_day(time)}"))
}

pub view Sheets() {
  for platform in 0..desk.plan.room.platforms {
    lineup = desk.times.lineup(platform)
    if lineup.is_empty() { continue }
    <section class="running-order" id="sheet-{platform + 1}">
      <h2>"Platform {platform + 1}"</h2>
      <BarWarning
        lifters={desk.plan.lighter_than_empty_bar().filter(lifter => lineup.has(lifter))}
      />
      for lifter in lineup.filter(it => desk.plan.is_withdrawn(it)) {
        <p class="withdrawn">"{desk.plan.lifter(lifter).name} has withdrawn."</p>
      }
      <div class="halves">
        for half in Half.all {
          <div class={half.name}>
            <h3>{half.title}</h3>
            <p class="muted">"Calls: {calls(desk.times, platform, half)}."</p>
            <LiftTable
              times={desk.times}
              half={half}
              entries={running_order.entries(desk.times, platform, half)}
              label="Platform {platform + 1}’s {half.label} warm-ups"
              shows_names={true}
            />
          </div>
        }
      </div>
    </section>
  }
}
