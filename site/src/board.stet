// A row for each platform, with its lifters and its charts.
import ./axes { Axes }
import ./bar_chart { BarChart }
import ./desk
import ./lifter_card { LifterCard }

pub view Board() {
  var spotlit: Int? = none
  live snatch_scale = Axes([desk.times], :snatch)
  live jerk_scale = Axes([desk.times], :jerk)

  <Legend/>
  for platform in 0..desk.plan.room.platforms {
    lineup = desk.times.lineup(platform)
    <section class="platform" id="platform-{platform + 1}">
      <div class="lineup">
        <h2>"Platform {platform + 1}"</h2>
        for lifter in lineup {
          <LifterCard
            lifter={lifter}
            on.pointerenter={@spotlit = lifter}
            on.pointerleave={@spotlit = none}
          />
        }
      </div>
      if lineup.is_empty() {
        <p class="unused">"Nobody is on this platform."</p>
      } else {
        <BarChart platform={platform} half={:snatch} scale={@snatch_scale} spotlit={@spotlit}/>
        <BarChart platform={platform} half={:jerk} scale={@jerk_scale} spotlit={@spotlit}/>
      }
    </section>
  }
}

view Legend() {
  <p class="legend">
    <span><i class="line"></i>"Weight on the bar"</span>
    <span><i class="dot"></i>"A warm-up lift"</span>
    <span><i class="block"></i>"Waiting beyond the usual rest"</span>
    <span><i class="diamond"></i>"Called to the stage"</span>
  </p>
}
