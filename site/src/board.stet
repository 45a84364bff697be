// A row for each platform, with its lifters and its charts.
import extra/sortable
import ./axes { Axes }
import ./bar_chart { BarChart }
import ./desk
import ./lifter_card { LifterCard }
import ./wording { exact_time_of_day }

pub view Board() {
  var spotlit: Int? = none
  live snatch_scale = Axes([desk.times, desk.kept_times], :snatch)
  live jerk_scale = Axes([desk.times, desk.kept_times], :jerk)
  live lineups = List.filled_by(desk.plan.room.platforms, platform => desk.times.lineup(platform))
  live cards =
    sortable.board(@lineups, lifter => lifter, lifter => name_of(lifter), on.move: drop(value))

  // Only the platform counts, since a platform's lifters are always in the order of their calls.
  fn drop(move: sortable.Move<Int>) {
    @spotlit = none
    desk.move(move.id, move.to.list)
  }

  <SwapPrompt/>
  for platform, lineup in @lineups key platform {
    <section class="platform" id="platform-{platform + 1}">
      <div class="lineup">
        <h2>"Platform {platform + 1}"</h2>
        <sortable.Column
          board={@cards}
          index={platform}
          label="Platform {platform + 1}"
          class="cards"
        >
          view row(lifter) {
            <LifterCard
              lifter={lifter}
              on.pointerenter={@spotlit = lifter}
              on.pointerleave={@spotlit = none}
            />
          }
        </sortable.Column>
      </div>
      if lineup.is_empty() {
        <p class="unused">"Nobody is on this platform."</p>
      } else {
        <BarChart platform={platform} half={:snatch} scale={@snatch_scale} spotlit={@spotlit}/>
        <BarChart platform={platform} half={:jerk} scale={@jerk_scale} spotlit={@spotlit}/>
      }
    </section>
  }
}

fn name_of(lifter: Int) -> Text { desk.plan.roster.lifters.get(lifter)?.name else "" }

view SwapPrompt() {
  lifter = desk.swapping else return

  <div class="swap-prompt" role="status">
    "Pick a lifter on another platform to swap with {name_of(lifter)}."
    <button class="small" on.click={desk.cancel_swap()}>"Cancel the swap"</button>
  </div>
}

pub view Legend() {
  <p class="legend">
    <span><i class="line"></i>"Weight on the bar"</span>
    if desk.is_changed { <span><i class="line kept"></i>"In the kept plan"</span> }
    <span><i class="dot"></i>"A warm-up lift"</span>
    <span><i class="block"></i>"Waiting beyond the usual rest"</span>
    <span><i class="diamond"></i>"Called to the stage"</span>
    if desk.times.latest_time() is some(time) {
      <span><i class="latest"></i>"The latest result, at {exact_time_of_day(time)}"</span>
    }
  </p>
}
