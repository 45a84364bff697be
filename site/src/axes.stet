// The scales of a chart. Every platform has the same ones, so that their charts can be compared.
import ./roster { Half }
import ./timetable { Timetable }

// The parts of a chart, in the units of its viewBox. Notes go above the plot, and lanes below.
pub const width = 440.0
pub const plot_left = 36.0
pub const plot_right = 432.0
pub const plot_top = 44.0
pub const plot_bottom = 174.0

const max_ticks = 6

// Times are in seconds since midnight.
pub data Axes { from: Int, to: Int, heaviest: Int }

// The axes have room for all of the timetables, and for the latest result if it's in this half.
pub fn Axes.new(timetables: [Timetable], half: Half) -> Axes {
  var moments = List<Int>(), heaviest = 1
  for times in timetables {
    moments += times.demand(half).warm_ups.map(it => times.clock(half, it.call))
    if times.latest_time() is some(time) and times.plan.record.latest_half() == half {
      moments.push(time)
    }

    for platform in times.platforms {
      moments += platform.run(half).lifts.map(lift => times.clock(half, lift.start))
      for lift in platform.snatch.lifts + platform.jerk.lifts {
        heaviest = max(heaviest, lift.kilos)
      }
    }
  }

  // The extra minute is for loading the first bar.
  Axes { from: (moments.min() else 0) - 60, to: moments.max() else 0, heaviest }
}

pub fn Axes.x(self, time: Int) -> F64 {
  plot_left + (plot_right - plot_left) * F64(time - @from) / F64(@to - @from)
}

pub fn Axes.y(self, kilos: Int) -> F64 {
  plot_bottom - (plot_bottom - plot_top) * F64(kilos) / F64(@heaviest)
}

pub fn Axes.time_ticks(self) -> List<Int> { ticks(@from, @to, [300, 600, 900, 1800, 3600, 7200]) }

pub fn Axes.kilo_ticks(self) -> List<Int> { ticks(1, @heaviest, [10, 20, 40, 50]) }

// Returns the multiples of the first step that doesn't crowd the axis.
fn ticks(from: Int, to: Int, steps: [Int]) -> List<Int> {
  step = steps.first_where(it => (to - from) / it < max_ticks) else steps[steps.size - 1]
  first = from.ceil_div(step)
  List.filled_by(to.floor_div(step) - first + 1, i => (first + i) * step)
}

expect ticks(-350, 700, [100, 300]) == [-300, 0, 300, 600]
