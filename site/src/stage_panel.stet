// The session as it goes on, attempt by attempt.
import ./call_table { CallTable }
import ./roster { Half }

pub view StagePanel() {
  <section class="stage">
    <h2>{Half.snatch.title}</h2>
    <CallTable half={:snatch}/>
  </section>
}
