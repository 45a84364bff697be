// Keeps both plans in the browser. older_saves.stet lists the kinds of save, and how each opens.
part of desk

import storage

// Only this area outlasts a killed browser. What the kill took comes back as an outside change.
live todays_save = storage.slot(
  "warm-up-room",
  Comparison(sample.plan(), sample.plan()),
  area: :unsent,
  on.outside_change: follow_other_tab(),
)

// Earlier versions of the page saved here. It isn't copied over as the page opens, since that could
// overwrite a later plan that's about to come back.
live older_save = storage.slot(
  "warm-up-room",
  Comparison(sample.plan(), sample.plan()),
  on.outside_change: if not @has_saved { follow_other_tab() },
)

// This is a var because the prover can't follow a live value that reads `is_unreadable`.
var was_unreadable = @todays_save.is_unreadable

live has_saved = @todays_save.found is not none or @was_unreadable

live compared =
  (if @has_saved { @todays_save.value } else { @older_save.value }).with_real_coaches()

fn save(next: Comparison) { @todays_save.set(next) }
