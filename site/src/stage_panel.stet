// The session as it goes on, attempt by attempt.
import ./call_list { Line }
import ./call_table { CallTable }
import ./desk
import ./dialogs
import ./weight_dialog { WeightDialog }
import ./withdrawals { Withdrawals }
import ./wording { exact_time_of_day }

pub view StagePanel() {
  live current = desk.plan.current_half()

  <section class="stage" tabindex="-1">
    <header>
      <hgroup>
        <h2>{@current?.title else "The session is over"}</h2>
        <p id="latest" role="status">{latest_note()}</p>
      </hgroup>
      if desk.plan.record.latest() is not none {
        <button class="small" aria-describedby="latest" on.click={desk.take_back()}>
          "Take back"
        </button>
      }
    </header>
    if @current is some(half) {
      lines = call_list.remaining(desk.times, half)
      progress = desk.plan.progress(half)
      <ul class="up-next" aria-label="Who may lift next">
        for line in lines.filter(it => it.is_next and progress.may_go_next(it.lifter))
            key line.lifter {
          <ResultButtons line={line}/>
        }
      </ul>
      <CallTable lines={lines}/>
      if dialogs.shown is some(:weight(lifter)) {
        <WeightDialog key={lifter} lifter={lifter} half={half}/>
      }
    }
    <Withdrawals/>
  </section>
}

fn latest_note() -> Text {
  (some(latest), some(time)) =
    (desk.plan.record.latest(), desk.times.latest_time()) else return "No result has been recorded."
  verdict = if latest.is_good { "good lift" } else { "no lift" }
  "Latest: {verdict} for {desk.plan.lifter(latest.lifter).name} at {latest.kilos} kg, "
    + "recorded at {exact_time_of_day(time)}."
}

view ResultButtons(line: Line) {
  name = desk.plan.lifter(line.lifter).name

  <li>
    <div>
      <strong>{name}</strong>
      <small>"Attempt {line.number} at {line.kilos} kg"</small>
    </div>
    <button
      class="primary"
      aria-label="Good lift for {name}"
      on.click={desk.record_result(line.lifter, true)}
    >
      "Good lift"
    </button>
    <button aria-label="No lift for {name}" on.click={desk.record_result(line.lifter, false)}>
      "No lift"
    </button>
  </li>
}
