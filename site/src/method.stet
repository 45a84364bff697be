// The assumptions, in the page's own words. The numbers come from the code that uses them.
import ./desk
import ./roster { Half }
import ./stage
import ./warm_up
import ./wording { listed }

fn steps(half: Half) -> Text { listed(warm_up.percents(half).map(percent => "{percent}")) }

pub view Method() {
  <footer class="method">
    <h2>"How this is worked out"</h2>
    <p>
      <strong>"The calls. "</strong>
      "The competition bar goes from light to heavy, at {desk.plan.room.pace} seconds an attempt and "
      "a minute more for a lifter who follows themselves. Everyone is assumed to make three lifts, "
      "adding {stage.jump_percent}% each time. Equal openers go by name. Results that are "
      "recorded on the Stage come first, and everything slides so that the latest ends when it was "
      "recorded. Past times are estimates too, so coaches should still count attempts."
    </p>
    <p>
      <strong>"The warm-ups. "</strong>
      "A lifter takes {steps(:snatch)}% of their snatch opener, and {steps(:jerk)}% of their clean "
      "and jerk, with the lighter lifts rounded to 5 kg. They want a lift every "
      "{warm_up.rest_seconds / 60} minutes, counted back from their call. A lift takes "
      "{warm_up.lift_seconds} seconds, and each plate on or off takes {warm_up.plate_seconds}. "
      "After their last snatch, a lifter has at least {warm_up.rest_seconds / 60} minutes before "
      "warming up again. “Out” is how many attempts are called from the start of a lift until that "
      "lifter’s opener."
    </p>
    <p>
      <strong>"The loss. "</strong>
      "When two lifters want the bar at once, one goes early and then stands around getting cold. "
      "In a tie, that’s the one who is called later. "
      "A lifter’s loss is that waiting, plus the time spent moving more plates than they would on "
      "a platform of their own. Every bar starts each half empty."
    </p>
    <p>
      <strong>"The matching. "</strong>
      "The search tries moves and swaps to make the worst loss as small as it can, weighing that "
      "against splitting a coach’s lifters, and then evens out the rest. It can miss the very best "
      "plan. The order in which the names are pasted never changes the answer."
    </p>
  </footer>
}
