import icons { Icon }
import widgets/tooltips
import ./board { Board }
import ./desk
import ./lead { Lead }
import ./paste_dialog { PasteDialog }

view Page() {
  <div class="paper">
    <Masthead/>
    <main>
      <Lead/>
      <Board/>
    </main>
    <tooltips.Tooltips/>
  </div>
}

view Masthead() {
  var is_pasting = false

  <header class="masthead">
    <p class="nameplate">"The Warm-Up Room"</p>
    <div class="row">
      <button class="primary" on.click={@is_pasting = true}>
        <Icon name={icons.clipboard_paste}/>
        if desk.is_sample { "Paste your lifters" } else { "Edit the lifters" }
      </button>
    </div>
  </header>
  if @is_pasting { <PasteDialog on.close={@is_pasting = false}/> }
}
