import icons { Icon }
import ./desk
import ./plan { PlatformCount, Priority, max_platforms }

fn set_platforms(count: Int) {
  platforms = PlatformCount.of(count) else return
  desk.rematch_with(platforms, desk.plan.room.priority)
}

table explanation(priority: Priority) -> Text {
  :lifters  => "Keep a coach’s lifters together only if it costs the worst-off lifter nothing"
  :balanced => "Let the worst-off lifter lose up to {Priority.balanced.seconds}s more for each platform that a coach is spared"
  :coaches  => "Keep every coach’s lifters together, as far as the pins allow"
}

pub view Toolbar() {
  live room = desk.plan.room

  <div class="toolbar">
    <div class="group">
      <button
        class="icon"
        aria-label="One platform fewer"
        disabled={desk.has_record or @room.platforms == 1}
        on.click={set_platforms(@room.platforms - 1)}
      >
        <Icon name={icons.minus}/>
      </button>
      <span class="count">{@room.platforms.with_noun("platform", "platforms")}</span>
      <button
        class="icon"
        aria-label="One platform more"
        disabled={desk.has_record or @room.platforms == max_platforms}
        on.click={set_platforms(@room.platforms + 1)}
      >
        <Icon name={icons.plus}/>
      </button>
    </div>
    <div class="segmented" role="group" aria-label="Whom to favor">
      for priority in Priority.all {
        <button
          aria-pressed={@room.priority == priority}
          disabled={desk.has_record}
          data-tip={explanation(priority)}
          on.click={if priority != @room.priority { desk.rematch_with(@room.platforms, priority) }}
        >
          {priority.label}
        </button>
      }
    </div>
    <button
      disabled={desk.has_record}
      data-tip="Share out everyone who isn’t pinned"
      on.click={desk.rematch()}
    >
      <Icon name={icons.shuffle}/>"Rematch"
    </button>
    <div class="group history">
      <button class="ghost" disabled={not desk.can_undo} on.click={desk.undo()}>
        <Icon name={icons.undo_2}/>"Undo"
      </button>
      <button class="ghost" disabled={not desk.can_redo} on.click={desk.redo()}>
        <Icon name={icons.redo_2}/>"Redo"
      </button>
    </div>
  </div>
}
