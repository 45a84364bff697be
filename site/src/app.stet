import ./lead { Lead }

view Page() {
  <div class="paper">
    <header class="masthead">
      <p class="nameplate">"The Warm-Up Room"</p>
    </header>
    <main>
      <Lead/>
    </main>
  </div>
}
