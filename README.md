# Sharing the Warm-Up Room

A web page that shares a weightlifting meet's warm-up platforms among a session's lifters. From
their openers it estimates when each is called, counts their warm-ups back from there, and looks for
the arrangement that costs the worst-off lifter least. It has no server, and keeps the plan in the
browser. It's written in Stet, whose pages are experimental. It has only been tried in Chromium.

    stet run --watch     # serves the page
    stet test            # needs Node 22.15 or later, and Chromium
    stet test --scripts  # also kills a real browser, which needs Python 3.10 or later
    stet prove
    stet release         # writes the site to site/dist

## Using it

- **Paste your lifters,** one to a line: `Ana Costa, Kim Park, 70, 90`. The coach may be left out.
  Rows from a spreadsheet work too, with its headings if it has other columns. The page takes up to
  40 lifters and 10 platforms, and openers of 15 to 300 kg. One bad line refuses the whole list.
  What you've typed lasts until you share it out, press *Cancel* or close the tab.
  Whenever the list can be read, a table under it shows every lifter as read, in order of name.
- **Read** who has it hardest and why, and each platform's bar through both halves.
  The headline blames the platform-mate whose move to an empty platform would leave that lifter the
  smallest loss, over both halves, with ties going by name. That holds even if no single move helps, and
  then it may be someone who's withdrawn. The sentence below only compares the two if both warm up in its half.
  A chart's notes leave out waits under 15 seconds. *Running order* has a sheet for each platform, to print.
- **Change it.** Drag a lifter, swap two (each choice shows its effect first), or click a name to
  change an opener. None of those moves anyone else. *Rematch* shares out everyone who isn't pinned,
  and so does changing the list, the number of platforms or whom to favor.
- **Compare.** The figures and charts are set against the plan that you last kept. A list that adds,
  drops or renames a lifter starts a new comparison. If that would replace a kept plan that differs,
  the list's dialog says so first. Undo lasts until a reload, or a change in another tab.
  The first call, the pace and the bar belong to the session, so both plans always share them.
  *Back to the kept plan* leaves them alone, though Undo undoes them. It does restore the number of
  platforms and whom to favor. Where an older save has two sets of settings, the current plan's applies.
- **Follow the session** on the *Stage* tab, which lists the attempts that remain in the current half.

### Following the session

**Past times are estimates too.** Only the end of the latest result is taken from the clock, and the
rest is counted from there by the pace. **The page doesn't know which warm-ups were really taken,** so
it works them all out afresh, with their losses, after each change.

- **Results.** *Good lift* and *No lift* are offered for everyone whose next attempt is at the lightest
  weight waiting. After a miss the same weight is expected, and otherwise 3% of the opener more.
  Three misses withdraw nobody. The clean and jerk follows when no snatch remains.
- **The clock.** The whole timetable slides, so that the latest result ends at the second that it was
  recorded, in the device's time zone. That overrides the first call's setting. Time passing changes
  nothing. That half's charts mark the time, and so do the other's if it's on their axis.
- **Weights.** Press a lifter's next weight to change it, in whole kilos up to 350. It can't be lighter
  than the half's last result, and has to exceed their own good lifts in the half. A first attempt is the
  opener, so it's 15 to 300 kg, and it's fixed once it's taken. The lifter's dialog keeps the same rules.
  The 350 only limits what's typed, so the attempt that's expected after it may be heavier.
- **Withdrawals.** Anyone can be withdrawn, except the last who hasn't been. Their remaining attempts
  go, and so do their warm-ups for any half in which they have no result. They stay on their platform,
  and don't split their coach. The warm-ups that they keep still count towards the losses, and an
  opener of theirs that's lighter than the empty bar is still warned of.
- **Out,** on the Stage, is how many of the remaining attempts come before an opener. In a table of
  warm-ups, it's how many of the half's attempts are called from the start of that lift until the
  lifter's opener. It's a dash for a lift before the half's first call.
- **The record** is the results, the changes to later attempts and the withdrawals. It's saved with the
  plan, and each entry is one step of Undo. While there's one, *Rematch*, the number of platforms, whom
  to favor and editing the list are unavailable. The first entry keeps the current plan, and from then
  on both plans share the record and the openers. *Clear the record* removes it in one step, and leaves
  platforms, pins and openers as they are. Giving a lifter the weight that they already have is no entry.
  The record outlasts a reload, but Undo doesn't, and only goes back 200 steps.
- **Take back,** beside the latest result, removes it, even across the break or once the session is
  over. That attempt is to come again at the weight that was recorded, and any change to that lifter's
  following attempt in the half goes with it. Other weights, openers and withdrawals stay. The timetable
  slides to the result before, or with none left, to the first call's setting.
- **Reinstate,** beside a withdrawn lifter, brings back their remaining attempts, their warm-ups on the
  platform that they're on now, and their place in their coach's team. The results stay, and so does
  the latest one's time. **It's refused once the stage has passed them:** if their next attempt is
  lighter than the half's last result, or if they have a snatch left and the clean and jerk has a result.
  The page then says why, and never raises a weight by itself. Take back those results first, or if
  it's their opener that's too light, raise it in their dialog.
- **Either press** is one step of Undo, is saved, and applies to the kept plan too. Neither changes a
  platform or a pin. One that leaves the record empty is the same as clearing it, so it doesn't bring
  back the kept plan that the first entry replaced.

### If the browser is killed

Any change to the plan or the record that has been on the screen for two seconds survives. That's tested
by killing Chromium on Linux, and hasn't been tried on a phone. These limits remain:

- A change from the last two seconds may be lost, and so may a list that hasn't been shared out, and Undo.
- The page may reopen on an earlier plan, or the sample, until the latest comes back. That took a tenth
  of a second here. A change that's made in that moment may take the latest one's place.
- The browser has to allow the page IndexedDB. Private browsing, clearing the site's data or a browser
  that frees space can erase everything. A power cut may lose more than a kill does.
- What an earlier version of the page saved still opens, until the first change is made in this one. From
  then on, neither sees the other's changes, so reload any tab that still has the earlier version.

### Line breaks and semicolons

Each row has to be on one line, so a quoted cell with a line break in it is refused. A line is split at
its tabs, or else its semicolons, or else its commas, so in a line with commas, a semicolon needs quotes:
`Ana, "Kim; Lee", 70, 90`. Both refusals name their cause, and say what to do.

### A spreadsheet's headings

The page takes the only heading that mentions the name, the coach, the snatch or the clean and jerk.
If several do, it takes the only plain one, such as `Coach`, `Snatch (kg)` or `C&J opener`. Otherwise
it refuses the list and names them, as with `Snatch` beside `Snatch opener`, or `Name` beside
`Surname`. The order of the columns never decides.

- **A heading that says it's the opener is never passed over for one that doesn't,** however plain that
  is. So `Snatch` beside `Snatch opener (kgs)` is refused too. The words that say so are opener, openers,
  opening, first, 1st, 1, start, starting, declared and declaration. A heading that names no lift only
  counts if it has the word opener, as `Opener` and `SN opener` do and `Start time` doesn't.
- A heading for a personal best, a record, a total, a phone, an e-mail, an ID or a club's name is
  never used, even if there's no other, and is nobody's rival.
- A line that has no weights, and just two of the three headings for the name, the snatch and the clean
  and jerk, is refused. The page says which is missing, and what to call it.
- `First Name` and `Last Name` are joined, in that order. A column of middle names is left out.
- It only knows the English words in site/src/headings.stet, and won't use a heading that has any
  other. So it asks for a lone `Snatch goal` or `Snatch (lb)` to be renamed.
- A lone `Last Name` is taken for the whole name. A column that doesn't mention one of the four, such
  as `Trainer`, is left out.
- A line that's typed with commas, among a sheet's rows that have tabs or semicolons, is refused if
  it would be a different lifter without the headings. Under headings with commas, it follows them.

## What it assumes

The foot of the page gives the timings and the warm-up steps. They're estimates, and haven't been
checked against a real meet. Where the brief was silent:

- A lifter's **loss** is their waiting, plus the time to move the plates that they wouldn't move on a
  platform of their own. When two want a bar at once, one lifts early and then waits. In a tie,
  that's the one who is called later. The extra plates are counted in each half by itself, so plates that
  are saved in one half don't offset those added in the other.
- Keeping a coach's lifters together **"where possible"** is the organizer's choice. *Balanced*, the
  default, lets the worst loss grow by up to 30 seconds for each platform that a coach is spared.
  *Lifters first* allows nothing, and *Coaches first* splits a coach only for pins. These apply
  when the page matches. A move by hand can split any coach, until the next rematch.
- Two **names** are the same if they differ only in capitals, in ’ for ', or in how an accent was
  typed. That goes for lifters and for coaches. Odd spaces and invisible formatting marks are tidied as
  a list is read. The Turkish ı and İ aren't paired with I and i.
- A cell means **no coach** if it has no letter or digit, or if all of it is `n/a`, `none`, `no coach`,
  `unattached`, `tba`, `tbc` or `tbd`, in any capitals. A plan that was saved with such a coach opens without
  them, and nobody moves. Anything else is a name, including `Na`, unless it's a number.
- A name or a coach that's **only a number** is refused, with or without a sign, a decimal point or
  comma, or "kg". `Lifter 1` and `Team 64` are names. A plan that was saved with such a name or coach
  opens as it was, but its list can't be shared out again until that's corrected.
- A **pin** holds against rematching, and not against the organizer: if she moves a pinned lifter,
  the pin goes along. A platform can't be removed while someone is pinned to it. A pin follows its
  lifter's name into a new list, and if that name is gone or respelled, the page says so.
- **Equal openers** are called by name, in character-code order, since there are no lot numbers.
- An opener that's **lighter than the empty bar** isn't refused, since the bar may be chosen later. For
  as long as there's one, a warning under the headline and on that platform's sheet names the lifter.
- The **break** between the halves is ten minutes, or as much longer as the warm-ups need. Each lifter
  has three minutes between the estimated end of their last snatch and their next warm-up.

## The rules, and how they're kept

The proofs are about the page's estimated timetable, and not about what really happens in the room.
The gaps that they all share, such as saving and drawing, are under "Where the proofs stop", below.

| Rule | Proved | Only tested |
|-|-|-|
| Every lifter has exactly one platform. | A plan gives each lifter one of the room's platforms, and the timetable has them there once and nowhere else. Nobody is on the list twice, in any capitals or with either apostrophe. | That the pasted text is read into the right lifters. |
| One bar never serves two lifts at once. | No two lifts in a platform's running order overlap, within a half or across the break. There's time to move the plates that are listed, and to empty the bar between the halves. | Counting the plates. |
| Rematching leaves pinned lifters alone. | A rematch, or a change of room, moves no pinned lifter and changes no pin. After a new list and its rematch, whoever was pinned and is still listed, under the same name, is pinned to the same platform. | That the page warns of pinned lifters who are no longer listed. |
| The order of the names never affects the result. | Any 1 to 40 different lifters make the same list, in whatever order they're given. | That shuffled lines of text are read as the same lifters, and give the same page. |
| Every lifter gets their whole warm-up. | In each half, their platform's running order has every step from their own opener, in order and under their name, and no other platform's has any. Each lift is a full rest before their next, and before their own call. A lifter who withdrew with no result in that half has no steps at all. | Picking each lifter's first and last attempt out of the stage's order, and the exact weight of each step. |
| A change by hand moves nobody else. | Moving, pinning or swapping lifters, or changing an opener, leaves everyone else's platform, pin and openers as they were. Changing the timing or the bar moves nobody. Moves, pins, swaps, the timing and a lifter's dialog don't alter the record. | That changing an opener on the Stage leaves the record alone. |
| Moving away the lifter whom the headline blames helps at least as much as moving any other platform-mate. | The step that chooses takes a platform-mate whose leaving gives the smallest loss, and the first by name in a tie. The loss that it foretells is the one that the timetable has after that move. | That the headline is about the hardest-hit lifter, and names the one who was chosen. Its cause, its half and its sentence. |
| *Coaches first* splits a coach only for pins. | After any rematch with that choice, a coach who covers several platforms has a lifter pinned to each of them. | Which cells mean no coach. The page's count of split coaches, and its sentence about them. |
| Going back to the kept plan never changes the first call, the pace or the bar. | Both plans always have the same three, even when they come from an older save. Going back makes the kept plan the current one, and leaves those three as they are. | That an older save opens with its current plan's settings. |
| Within a half, the stage's bar never gets lighter, and nobody has more than three attempts. | No attempt, recorded or still to come, is lighter than the one before. Everyone has exactly three, except that a lifter who's withdrawn has none to come. | Counting the attempts out, on the Stage and in the warm-ups. |
| While there's a record, nobody changes platform except by the organizer's own hand. | A rematch, a new list, and a change to the number of platforms or whom to favor all do nothing then. A result, a change of weight, a withdrawal and clearing the record move nobody. | That those controls are disabled, and that the page says why. |
| Recording just what was expected, when expected, changes no time and no loss. | If the first attempt to come is recorded as good, at the second that it was to end, every call, warm-up and loss is as it was, and at the same time of day. | Reading the device's clock. |
| Neither *Take back* nor *Reinstate* changes anyone's platform or pin. | Each changes the record and nothing else, and the kept plan's platforms and pins stay too. | That *Reinstate* acts on the lifter beside it. |
| Taking back a result that's just been recorded, or reinstating someone who's just been withdrawn, restores every attempt, time and loss. | Neither is refused then, and the current plan and its whole timetable are just as they were. The kept plan isn't restored: if that press was the record's first entry, it replaced the kept plan. | That it still works after a reload. |

These are proved too:

- **The order.** Recorded attempts come first, as recorded. The rest go by weight, then attempt, then who
  lifted earlier, then name. They're spaced by the pace, with a minute more for following oneself, and the
  latest result ends at the second that it was recorded. That the Stage's rows have that order and those
  times is only tested.
- **Results.** After a miss the same weight is expected, and otherwise 3% of the opener more. The attempt
  that's expected next can always be recorded. That the others at its weight can be too is only tested.
- **Weights.** The Stage takes a new weight just when "Following the session" allows it, and that becomes
  the lifter's next weight. A first attempt that's been taken is always at the opener. It's only tested
  that the change leaves the rest of the record alone, and that a lifter's dialog refuses no more than
  it should.
- **Withdrawals.** Anyone can be withdrawn, except the last lifter left. That they then stop splitting
  their coach is only tested.
- **Take back** works whenever there's a result. Only the latest goes, and its lifter is to take that
  weight again. Everyone else's next weight stays, and so do the withdrawals.
- **Reinstate** works just when "Following the session" allows it. The results and the other withdrawals
  stay. That the lifter counts for their coach again is only tested.
- **The record.** Its first entry makes the current plan the kept one. While there's a record, both plans
  share it and the openers, and going back to the kept plan alters neither. Clearing it leaves platforms,
  pins and openers as they are.
- **The break** is at least ten minutes. Nobody warms up for the clean and jerk until three minutes after
  the estimated end of their last snatch. That the break stretches no further than is needed is only tested.
- **A warm-up** has seven steps for the snatch and five for the clean and jerk. None is lighter than the
  one before, or heavier than the opener, unless the empty bar is.
- **The warning about the bar** is for just those with an opener that's lighter than the empty bar. That
  covers everyone who'd warm up above their opener. On the 15 kg bar there's nobody.
- **The kept plan** survives a new list that has the same lifters, with its platforms, pins, coaches,
  openers, number of platforms and whom to favor. A list with other lifters replaces it. The dialog's warning is due just when that
  would lose a kept plan that differs from the current one.
- **Rival headings.** The step that chooses among them takes the only plain one, or refuses. It's only
  tested which headings are rivals, which are plain, and that the list is then read by that choice.

These are checked on every call, and the proof is only that the check is made:

- A rematch never returns a plan that scores worse. The score's losses, and the 30 seconds of
  *Balanced*, are only tested.
- A column that's headed as the opener is never passed over for one that isn't. Telling which headings
  say so is only tested.
- No column is read as two things, or used if its heading has a word that the page doesn't know for
  it. The lists of words are only tested.

A saved plan is checked as it's loaded, and gives way to the sample if a lifter is on it twice or has
no platform, or if its record has a fourth attempt, a bar that gets lighter or nobody left.

**Where the proofs stop.**

- They don't rule out a panic or an endless search.
- They show what a change may do to the plan, by Stet's experimental model of a page. That a control makes
  its change at all, and with the lifter, result or weight that was chosen, is only tested.
- Saving, Undo and the reasons for a refusal are only
  tested. So is all that's drawn, including the Stage, the charts, the sheets, the warnings and the table
  of lifters as read.
- They trust Stet's `unicode.name_key` to even out capitals and accents. Tidying names is only tested.
- They take from the code how long a lift, a rest and the usual break last, and which opener goes with
  which half.

**The search isn't proved to find the best plan,** and sometimes misses it. Tests check that it matches an
exhaustive search on the 14-lifter sample with *Balanced*, and on 24 cases with nine lifters. In a large
session, renaming the lifters can change which plan it finds. Once the platforms are given, a name affects
no loss unless openers are equal, though that's only tested.

Losses, the headline, the charts and the tables are tested by reading them back from the page. Random
sessions of results, changes, withdrawals, *Take back* and *Reinstate* are compared with a plain model.

## The code

It's all in site/src. The rules have no vars or views: `start_list`, `headings` and `roster` read the
lifters, `stage`, `warm_up`, `plates`, `sharing`, `loss` and `timetable` forecast a `plan`, and `score`,
`judge`, `search` and `coaching` improve it. `record`, `weights` and `reinstating` follow the session, and
`stage_rules`, `as_expected` and `put_right` are only for proofs. `story`, `blame`, `comparison`, `running_order`,
`call_list`, `axes` and `annotations` work out what to show. `desk` has the state, and the views begin
at `app`.

It uses Stet's look, icons, dialogs, tabs, toasts, tooltips, shortcuts, sortable board, data table and
undo. The charts are plain SVG, since there's no part for them. The selects are the browser's own and
not widgets/menus, since their options are plain text.
