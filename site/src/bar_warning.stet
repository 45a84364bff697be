import ./desk
import ./plates { Bar }
import ./wording { listed }

// Names the lifters who open lighter than the empty bar, if there are any.
pub view BarWarning(lifters: List<Int>) {
  if lifters.is_empty() { return }

  names = listed(lifters.map(lifter => desk.plan.lifter(lifter).name))

  <p class="alert warning bar-warning" role="status">
    "{names} {if lifters.size == 1 { "has" } else { "each have" }} an opener that’s lighter than "
    "the empty {desk.plan.room.bar.kilos} kg bar, and would warm up above it. "
    "The {Bar.women.kilos} kg bar is under “Timing and bar”."
  </p>
}
