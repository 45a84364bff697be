// One platform's bar through one half, with a lane below it for each lifter.
import ./annotations
import ./axes { Axes, plot_bottom, plot_left, plot_right }
import ./desk
import ./roster { Half }
import ./running_order { Entry }
import ./warm_up { plate_seconds, rest_seconds }
import ./wording { duration, shortened, time_of_day }

const first_lane = plot_bottom + 42.0
const lane_height = 25.0

// `spotlit` is the lifter to pick out from the others, if any.
pub view BarChart(platform: Int, half: Half, scale: Axes, spotlit: Int?) {
  live entries = running_order.entries(desk.times, platform, half)
  live kept_entries = running_order.entries(desk.kept_times, platform, half)
  live lineup = desk.times.lineup(platform)
  live height = first_lane + lane_height * (F64(@lineup.size) - 0.6)

  <figure class="chart {half.name}">
    <figcaption>{half.title}</figcaption>
    <svg
      viewBox="0 0 {axes.width} {@height}"
      role="img"
      aria-label="The weight on platform {platform + 1}’s bar through the {half.label} warm-ups"
    >
      <Grid scale={scale}/>
      if desk.times.latest_time() is some(time) and scale.from <= time <= scale.to {
        <line class="latest" x1={scale.x(time)} x2={scale.x(time)} y1={axes.plot_top} y2={@height}/>
      }
      if @kept_entries != @entries {
        <polyline class="kept" points={bar_line(@kept_entries, scale)}/>
      }
      <polyline class="bar" points={bar_line(@entries, scale)}/>
      <Notes entries={@entries} scale={scale}/>
      for lane, lifter in @lineup key lifter {
        own = @entries.filter(entry => entry.lifter == lifter)
        <g
          class="ink-{lane % 6}"
          class.hardest={desk.hardest_hit.has(lifter)}
          class.dimmed={spotlit is some(other) and other != lifter and @lineup.has(other)}
        >
          for entry in own {
            <circle
              class="lift"
              cx={scale.x(entry.time)}
              cy={scale.y(entry.kilos)}
              r="3.8"
              data-tip="{time_of_day(entry.time)} · {entry.name}, {entry.kilos} kg"
            />
          }
          <g transform="translate(0 {first_lane + lane_height * F64(lane)})">
            <Lane lifter={lifter} half={half} entries={own} scale={scale}/>
          </g>
        </g>
      }
    </svg>
  </figure>
}

// The line is level while the bar is left alone, and slopes while it's being loaded.
fn bar_line(entries: [Entry], scale: Axes) -> Text {
  corners =
    entries.flat_map(it => [(it.time - it.plates * plate_seconds, it.from), (it.time, it.kilos)])
  corners
    .map(((time, kilos)) => "{scale.x(time).to_fixed(1)},{scale.y(kilos).to_fixed(1)}")
    .join(" ")
}

view Grid(scale: Axes) {
  live kilo_ticks = scale.kilo_ticks()

  for kilos in @kilo_ticks {
    y = scale.y(kilos)
    <line class="grid" x1={plot_left} x2={plot_right} y1={y} y2={y}/>
    <text class="tick kilos" x="0" y={y + 3.5}>
      if kilos == @kilo_ticks.last() { "{kilos} kg" } else { "{kilos}" }
    </text>
  }
  <line class="axis" x1={plot_left} x2={plot_right} y1={plot_bottom} y2={plot_bottom}/>
  for time in scale.time_ticks() {
    x = scale.x(time)
    <line class="axis" x1={x} x2={x} y1={plot_bottom} y2={plot_bottom + 4.0}/>
    <text class="tick time" x={x} y={plot_bottom + 16.0}>{time_of_day(time)}</text>
  }
}

view Notes(entries: List<Entry>, scale: Axes) {
  for i, note in annotations.notes(entries, desk.hardest_hit, scale) key i {
    foot = note.x.clamp(note.left + 4.0, note.left + note.width() - 20.0)
    <polyline class="leader" points="{foot},29 {note.x},40 {note.x},{note.y - 7.0}"/>
    <circle class="leader" cx={note.x} cy={note.y} r="7"/>
    <text class="note title" x={note.left} y="11">{note.title}</text>
    <text class="note" x={note.left} y="24">{note.detail}</text>
  }
}

view Lane(lifter: Int, half: Half, entries: List<Entry>, scale: Axes) {
  if not desk.plan.record.takes_part(lifter, half) {
    <text class="lane-name" x={plot_left}>
      "{shortened(desk.plan.lifter(lifter).name, 18)}, withdrawn"
    </text>
  }

  first = entries.first() else return
  call = desk.times.call(lifter, half) else return
  (from, to) = (scale.x(first.time), scale.x(call))
  is_late = from + to > axes.width

  <text
    class="lane-name"
    class.late={is_late}
    x={if is_late { to + 4.0 } else { from - 2.0 }}
    y="-8"
  >
    "{shortened(first.name, 18)}, {desk.plan.lifter(lifter).opener(half)} kg at {time_of_day(call)}"
  </text>
  <line class="lane" x1={from} x2={to}/>
  for entry in entries {
    <circle cx={scale.x(entry.time)} r="2"/>
    if entry.wait > 0 {
      rested = entry.time + rest_seconds
      <rect
        class="wait"
        x={scale.x(rested)}
        y="-5"
        width={scale.x(rested + entry.wait) - scale.x(rested)}
        height="10"
        data-tip="{entry.name} waits {duration(entry.wait)} after {entry.kilos} kg"
      />
    }
  }
  <path class="call" d="M {to} -5 l 5 5 l -5 5 l -5 -5 z"/>
}
