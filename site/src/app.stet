import icons { Icon }
import widgets/shortcuts
import widgets/tabs
import widgets/toasts
import widgets/tooltips
import ./board { Board, Legend }
import ./desk
import ./dialogs
import ./lead { Lead }
import ./lifter_dialog { LifterDialog }
import ./method { Method }
import ./paste_dialog { PasteDialog }
import ./record_note { RecordNote }
import ./scoreboard { Scoreboard }
import ./sheets { Sheets }
import ./stage_panel { StagePanel }
import ./timing_dialog { TimingDialog }
import ./toolbar { Toolbar }

type Shortcut = undo | redo | cancel_swap

table Display | label: Str {
  charts      | "Charts"
  sheets      | "Running order"
  stage       | "Stage"
}

view Page() {
  var listener = shortcuts.Listener()
  live commands = [
    shortcuts.Command { id: Shortcut.undo, label: "Undo", keys: "mod+z" },
    shortcuts.Command { id: Shortcut.redo, label: "Redo", keys: "mod+shift+z" },
    shortcuts.Command { id: Shortcut.cancel_swap, label: "Cancel the swap", keys: "escape" },
  ]

  fn run(shortcut: Shortcut) {
    match shortcut {
      :undo => desk.undo()
      :redo => desk.redo()
      :cancel_swap => desk.cancel_swap()
    }
  }

  <div class="paper" on.keydown={if @listener.press(event, @commands) is some(id) { run(id) }}>
    <Masthead/>
    <main>
      <Lead/>
      <RecordNote/>
      <div class="controls">
        <Toolbar/>
        <Scoreboard/>
      </div>
      <Platforms/>
    </main>
    <Method/>
    if dialogs.shown is some(:lifter(lifter)) { <LifterDialog key={lifter} lifter={lifter}/> }
    <tooltips.Tooltips/>
    <toasts.ToastList/>
  </div>
}

view Platforms() {
  var shown = Display.charts

  <div class="row views">
    <tabs.Tabs
      id="views"
      aria-label="Views"
      items={Display.all}
      selected={@shown}
      on.select={@shown = value}
    >
      view label(choice) { {choice.label} }
    </tabs.Tabs>
    if @shown == :charts { <Legend/> }
  </div>
  <tabs.Panel id="views">
    match @shown {
      :charts => <Board/>
      :sheets => <Sheets/>
      :stage => <StagePanel/>
    }
  </tabs.Panel>
}

view Masthead() {
  var is_pasting = false
  var is_timing = false

  <header class="masthead">
    <p class="nameplate">
      "The Warm-Up Room"
      <small>"Fair shares of the platforms backstage at a weightlifting meet"</small>
    </p>
    <div class="row">
      <button class="ghost" on.click={@is_timing = true}>
        <Icon name={icons.clock}/>"Timing and bar"
      </button>
      <button class="ghost wide-only" on.click={Window.print()}>
        <Icon name={icons.printer}/>"Print"
      </button>
      <button class="primary" disabled={desk.has_record} on.click={@is_pasting = true}>
        <Icon name={icons.clipboard_paste}/>
        if desk.is_sample { "Paste your lifters" } else { "Edit the lifters" }
      </button>
    </div>
  </header>

  // The key starts the form over if another tab changes the room.
  if @is_timing {
    <TimingDialog key={desk.plan.room} on.close={@is_timing = false}/>
  }
  if @is_pasting { <PasteDialog on.close={@is_pasting = false}/> }
}
