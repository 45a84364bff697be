# Sharing the Warm-Up Room

Behind the stage at a weightlifting meet, many lifters have to warm up on a few platforms. This web
page helps the organizer to share them fairly. From the lifters' opening weights, or *openers*, it
estimates when each is called to the stage, and counts their warm-ups back from there. It does that
for both *halves* of a session, which are the snatch and the clean and jerk.

A lifter's *loss* is what sharing costs them. It's their waiting, plus the time to move the plates
that they wouldn't move on a platform of their own. The page looks for the plan with the smallest
worst loss, and keeps each coach's lifters together where it can. It has no server, and saves the
plan in the browser.

## Trying it

The page is written in Stet, and needs Node 22.15 or later. Run `stet run --watch`, and open the
address that it prints. The page starts on a made-up sample. Press *Paste your lifters*, and paste
this list, in which each line has a name, a coach and the two openers in kilos:

    Ana, Kim, 70, 90
    Bea, Kim, 74, 100
    Cleo, Lee, 78, 95
    Dina, Kim, 85, 104
    Eve, Lee, 95, 120

Press *Share out the platforms*. Then press the minus beside "4 platforms" twice, for a room with
two. The headline now says:

> Eve has it hardest, waiting on a bar shared with Cleo

The platforms have these lifters, with these losses:

    Platform 1: Ana (32s), Dina (1m 20s)
    Platform 2: Bea (1m 02s), Cleo (1m 02s), Eve (1m 40s)

Beside each platform, charts show its bar through both halves. From here you can drag, swap or pin a
lifter, or click a name to change an opener, and compare the result with the plan that you last
kept. *Running order* has a sheet to print for each platform, and *Stage* follows the session as it
happens.

## The rules

### Calls and warm-ups

The foot of the page gives the timings and the warm-up steps. *Timing and bar* has the session's
three *settings*, which are the time of the first call, the pace and the empty bar.

- **The order.** Recorded attempts come first, as recorded. The rest go by weight, then by attempt,
  then by who lifted earlier, and then by name in character-code order, since there are no lot
  numbers. They're spaced by the pace, with a minute more for following oneself. Within a half the
  stage's bar never gets lighter, and everyone who isn't withdrawn has exactly three attempts.
- **The next weight** is expected to be the same after a miss, and otherwise 3% of the opener more.
- **A warm-up** has seven steps for the snatch and five for the clean and jerk. None is lighter than
  the one before, or heavier than the opener, unless the empty bar is. The lifter has at least a
  full rest after each, before their next step or their call.
- **One bar never serves two lifts at once.** When two lifters want it, one lifts early and then
  waits. In a tie, that's the one who is called later.
- **Extra plates** are counted in each half by itself, so those saved in one don't offset those
  added in the other.
- **The break** between the halves is ten minutes, or as much longer as the warm-ups need. Each
  lifter has three minutes between the estimated end of their last snatch and their next warm-up.

### Sharing out the platforms

- **Every lifter has exactly one platform,** and there can be up to ten. The order of the pasted
  names never affects the result.
- **A rematch** shares out everyone who isn't pinned, and never returns a plan that scores worse, by
  its losses and its split coaches. It happens when you press *Rematch*, or change the list, the
  number of platforms or whom to favor.
- **Whom to favor** says how far a rematch goes to keep a coach's lifters together. *Balanced*, the
  default, lets the worst loss grow by up to 30 seconds for each platform that a coach is spared.
  *Lifters first* allows nothing, and *Coaches first* splits a coach only for pins.
- **A change by hand** moves nobody else, and can split any coach until the next rematch. Each
  choice for a swap shows its effect first. Changing the settings moves nobody.
- **A pin** holds against rematching, but goes along if you move the lifter. A platform can't be
  removed while someone is pinned to it. A pin follows its lifter's name into a new list, and if
  that name is gone or respelled, the page says so.

### What the page shows

- **The headline** names the worst-off lifter. It blames the platform-mate whose move to an empty
  platform would leave them the smallest loss over both halves, with ties going by name. That holds
  even if no single move helps, and then it may blame someone who's withdrawn. The sentence below it
  only compares the two if both warm up in the half that it's about.
- **A chart's notes** leave out waits of under 15 seconds.
- **Out,** on the Stage, is how many of the remaining attempts come before an opener. In a table of
  warm-ups, it's how many of the half's attempts are called from the start of that lift until the
  lifter's opener. It's a dash for a lift before the half's first call.
- **An opener that's lighter than the empty bar** isn't refused, since the bar may be chosen later.
  A warning under the headline and on that platform's sheet names the lifter, even if they're
  withdrawn.

### Comparing, undoing and saving

- **The kept plan** is what the figures and charts are set against. A list that adds, drops or
  renames a lifter replaces it, and if it differs from the current plan, the list's dialog says so
  first. A list with the same lifters leaves it as it was, apart from how their names are written.
- **Back to the kept plan** also restores the number of platforms and whom to favor. It leaves the
  settings alone, since both plans always share them, though Undo undoes them.
- **Undo** goes back up to 200 steps, and lasts until a reload or a change in another tab.
- **Every change to the plan or the record is saved.** Once it has been on the screen for two
  seconds, it survives even if the browser is killed.
- **A saved plan gives way to the sample** if it can't be read, if a lifter is on it twice or has no
  platform, or if its record has a fourth attempt, a bar that gets lighter or nobody left.
- **An earlier version's save** still opens, until the first change is made in this version. If it
  has two sets of settings, the current plan's applies. A coach such as `TBC` is dropped, and nobody
  moves. A name or a coach that's a number stays, but the list can't be shared out again until
  that's corrected.

### Following the session

The Stage lists the attempts that remain in the current half. The clean and jerk follows when no
snatch remains.

- **Results.** *Good lift* and *No lift* are offered for everyone whose next attempt is at the
  lightest weight waiting. Three misses withdraw nobody.
- **The clock.** The whole timetable slides, so that the latest result ends at the second that it
  was recorded, in the device's time zone. That overrides the first call's setting, and time passing
  changes nothing. That half's charts mark the time, and so do the other's if it's on their axis.
- **Weights.** Press a lifter's next weight to change it, in whole kilos up to 350, though the
  attempt that's expected after it may be heavier. It can't be lighter than the half's last result,
  and has to exceed their own good lifts in the half. A first attempt is the opener, so it has an
  opener's range, and is fixed once it's taken. The lifter's dialog keeps the same rules.
- **Withdrawals.** Anyone can be withdrawn, except the last lifter left. Their remaining attempts
  go, and so do their warm-ups for any half in which they have no result. The warm-ups that they
  keep still count towards the losses. They stay on their platform, and don't split their coach.
- **The record** is the results, the changes to later attempts and the withdrawals. Each entry is
  one step of Undo, and giving a lifter the weight that they already have is no entry. The first
  entry keeps the current plan, and from then on both plans share the record and the openers.
- **While there's a record,** nobody changes platform except by your own hand, so whatever would
  rematch is unavailable. *Clear the record* removes it in one step, and leaves platforms, pins and
  openers as they are.
- **Take back** removes the latest result, even across the break or once the session is over. That
  attempt is to come again at the weight that was recorded, and any change to that lifter's
  following attempt in the half goes with it. Other weights, openers and withdrawals stay. The
  timetable slides to the result before, or with none left, to the first call's setting.
- **Reinstate** brings back a withdrawn lifter's remaining attempts, their warm-ups on the platform
  that they're on now, and their place in their coach's team. The results stay, and so does the
  latest one's time. It's refused if their next attempt is lighter than the half's last result, or
  if they have a snatch left and the clean and jerk has a result. The page then says why, and never
  raises a weight by itself. Take back those results first, or if it's their opener that's too
  light, raise it in their dialog.
- **Either of those presses** is one step of Undo, applies to the kept plan too, and changes no
  platform or pin. One that leaves the record empty is the same as clearing it.

### Reading a list

- **A list** has 1 to 40 lifters, one to a line, with openers of 15 to 300 kg. The coach may be left
  out. One bad line refuses the whole list, and so does a lifter who's on it twice.
- **The list's dialog** keeps what you've typed until you share it out, press *Cancel* or close the
  tab. Whenever the list can be read, a table under it shows every lifter as read, in order of name.
- **Two names are the same** if they differ only in capitals, in ’ for ', or in how an accent was
  typed. That goes for lifters and for coaches. Odd spaces and invisible formatting marks are tidied
  as a list is read.
- **A cell means no coach** if it has no letter or digit, or if all of it is `n/a`, `none`,
  `no coach`, `unattached`, `tba`, `tbc` or `tbd`, in any capitals. Any other word is a name,
  including `Na`.
- **A name or a coach that's only a number** is refused, with or without a sign, a decimal point or
  comma, or "kg". `Lifter 1` and `Team 64` are names.
- **A line is split** at its tabs, or else its semicolons, or else its commas. So in a line with
  commas, a semicolon needs quotes, as in `Ana, "Kim; Lee", 70, 90`. A quoted cell with a line break
  in it is refused. Both refusals name their cause, and say what to do.

### Reading a spreadsheet's headings

Rows from a spreadsheet work too, with its headings if it has other columns. The order of the
columns never decides which is which, and no column is read as two things. A row of headings may be
repeated, if both agree.

- **The page takes the only heading that mentions** the name, the coach, the snatch or the clean and
  jerk. If several do, it takes the only plain one, such as `Coach`, `Snatch (kg)` or `C&J opener`.
  Otherwise it refuses the list and names the rivals, as with `Snatch` beside `Snatch opener`, or
  `Name` beside `Surname`.
- **A heading that says it's the opener is never passed over** for one that doesn't, however plain
  that is. So `Snatch` beside `Snatch opener (kgs)` is refused too. The words that say so are
  opener, openers, opening, first, 1st, 1, start, starting, declared and declaration. A heading that
  names no lift only counts if it has the word opener, as `Opener` and `SN opener` do and
  `Start time` doesn't.
- **Some columns are left out.** A heading for a personal best, a record, a total, a phone, an
  e-mail, an ID or a club's name is never used, even if there's no other, and is nobody's rival. A
  column that mentions none of the four, such as `Trainer`, is left out too.
- **A heading with a word that the page doesn't know isn't used.** It only knows the English words
  in site/src/headings.stet, so it asks for a lone `Snatch goal` or `Snatch (lb)` to be renamed.
- **A first and a last name are joined,** in that order, and a column of middle names is left out. A
  lone `Last Name` is taken for the whole name.
- **A row that lacks one heading is refused.** That's a line with no weights, and just two of the
  headings for the name, the snatch and the clean and jerk. The page says which is missing, and what
  to call it.
- **A line that's typed with commas,** among rows that have tabs or semicolons, is refused if it
  would be a different lifter without the headings. Under headings with commas, it follows them.

## What is proved, and what is only tested

`stet prove` checks the proofs, and `stet test` runs the tests, which need Chromium.
`stet test --scripts` also kills a real browser, and needs Python 3.10 or later. Random sessions of
results, weights, withdrawals, *Take back* and *Reinstate* are compared with a plain model. Only
what's under "Proved" here has a proof.

| Rule | Proved | Only tested |
|-|-|-|
| The order | The timetable's attempts follow the rule, and so does the weight that's expected next. On the Stage, the bar never gets lighter and everyone has the right number of attempts. | The Stage's rows have the timetable's order and times, and the attempts out are counted correctly. |
| A warm-up | The steps are as the rule says. A lifter's own platform lists them all, in order, under their name and with their rests, and no other lists any. A lifter who withdrew with no result in a half has none there. | Each step has the right weight, and each lifter's first and last attempts are picked out of the order. |
| One bar | No two lifts in a running order overlap, even across the break. There's time to move the plates that are listed, and to empty the bar between the halves. | The plates and the losses are counted correctly. |
| The break | It's at least ten minutes, and everyone has their rest. | It stretches no further than is needed. |
| One platform each | The plan and the timetable have each lifter on one of the room's platforms, once. Nobody is on the list twice, in any capitals or with either apostrophe. | Pasted text is read into the right lifters. |
| The order of the names | Any 1 to 40 different lifters make the same list, in whatever order they're given. | Shuffled lines give the same page. Once the platforms are given, a name affects no loss unless openers are equal. |
| A rematch | That the plan scores no worse is checked on every call, and the proof is only that the check is made. | The score has the right losses, and the 30 seconds of *Balanced*. The search matches an exhaustive one on the sample with *Balanced*, and on 24 cases with nine lifters. |
| *Coaches first* | After a rematch, a coach who covers several platforms has a lifter pinned to each. | The right cells mean no coach, and the page counts and names the split coaches. |
| A change by hand | Everyone else keeps their platform, pin and openers, and new settings move nobody. Moves, pins, swaps, the settings and a lifter's dialog don't alter the record. | Changing an opener on the Stage leaves the record alone. |
| A pin | No rematch or change of room moves a pinned lifter or changes a pin. Whoever is on a new list under the same name stays pinned to the same platform. | The page warns of pins that a new list has lost. |
| The headline | The step that chooses whom to blame follows the rule. The loss that it foretells is the one that the timetable has after that move. | The headline is about the worst-off lifter, names the one who was chosen, and has the right cause, half and sentence. |
| The empty bar | The lifters to warn of are just those with a lighter opener, which covers everyone who'd warm up above theirs. On the 15 kg bar there's nobody. | The warning appears. |
| The kept plan | A new list keeps or replaces it as the rule says, and the dialog's warning is due just then. Both plans always have the same settings, even from an older save. Going back makes it the current plan, and leaves the settings alone. | An older save opens with its current plan's settings. |
| Results and the clock | The attempt that's expected next can always be recorded, and the latest result ends when it was recorded. Recording the expected attempt as good, just when it was to end, changes no time and no loss. | The others at that weight can be recorded too, and the device's clock is read correctly. |
| Weights | The Stage takes a weight just when the rule allows it, and that becomes the lifter's next. A first attempt that's been taken is always at the opener. | The rest of the record is left alone, and a lifter's dialog refuses no more than it should. |
| Withdrawals | Anyone but the last lifter left can be withdrawn. | They stop splitting their coach. |
| The record | Its first entry keeps the plan. Both plans then share it and the openers, and going back alters neither. Whatever would rematch does nothing, and a result, a weight or a withdrawal moves nobody. Clearing it leaves platforms, pins and openers. | Those controls are disabled, and the page says why. |
| *Take back* | It works whenever there's a result, and changes only the record. Only the latest result goes, and its lifter is to take that weight again. Other lifters' next weights and the withdrawals stay. | It works after a reload. |
| *Reinstate* | It works just when the rule allows it, and changes only the record. The results and the other withdrawals stay. | It acts on the lifter beside it, even after a reload, and they count for their coach again. |
| A wrong press | A result that's just been recorded can be taken back, and someone who's just been withdrawn can be reinstated. The current plan and its whole timetable are then as they were. Neither *Take back* nor *Reinstate* changes the kept plan's platforms or pins. | The page shows what it did before. |
| Headings | The step that chooses among rivals takes the only plain one, or refuses. Three rules are checked on every call, and the proof is only that the checks are made: no opener is passed over, no column is read twice, and no unknown word is used. | The page tells which headings are rivals, are plain or say opener, and reads the list by that choice. Its lists of words are right. |
| Saving and drawing | None of this is proved. | Saving, Undo, the reasons for a refusal and all that's drawn are read back from the page. So is the example above. |

The proofs are about the estimated timetable, and not about what really happens in the room. They
don't rule out a panic or an endless search. They show what a change may do to the plan, by Stet's
experimental model of a page, but it's only tested that a control makes its change at all, and with
the lifter, result or weight that was chosen. They trust Stet's `unicode.name_key` to even out
capitals and accents, and tidying names is only tested. They take from the code how long a lift, a
rest and the usual break last, and which opener goes with which half.

## Limits

**The estimates and the search**

- The timings and the warm-up steps haven't been checked against a real meet.
- Past times are estimates too, since only the end of the latest result is taken from the clock.
- The page doesn't know which warm-ups were really taken, so it works them and their losses out
  afresh after each change.
- The search sometimes misses the best plan. With 14 lifters and five pins, it missed in 2 of 90
  cases, by 2 and 6 seconds.
- In a large session, renaming the lifters can change the plan. With 24, the score varied by up to
  30 seconds.

**Reading a list**

- "CJ" is only recognized as a word by itself, so a column headed `FirstCJ` is left out beside
  `C&J`.
- The table of lifters as read doesn't say which columns they came from.
- `#N/A` and `Self` are each read as one coach, whose lifters are kept together. `Kim & Lee` is one
  coach too, and isn't `Kim`.
- A snatch that's heavier than the clean and jerk gets no warning.
- In names, the Turkish ı and İ aren't paired with I and i.

**Wrong presses**

- The record's first entry replaces the kept plan without a warning, and *Take back* or *Reinstate*
  doesn't bring that plan back.
- Once the stage has passed a withdrawn lifter who has taken their opener, the only way back is to
  take back true results, which then get new times. One with a snatch left can't return for the
  clean and jerk alone.
- A double tap on a result or on *Take back* counts twice.
- *Clear the record* doesn't ask first, and after a reload nothing brings the record back.
- A lifter who's dropped outside the platforms may still move to one. Escape cancels a drag.

**Saving**

- A killed browser may lose the last two seconds' changes, a list that hasn't been shared out, and
  Undo. A power cut may lose more.
- After a kill, an earlier plan or the sample may show for about a tenth of a second. A change
  that's made in that moment may take the latest one's place.
- The browser has to allow the page IndexedDB. Private browsing, clearing the site's data or a
  browser that frees space can erase everything.
- The page gives no notice when a saved plan gives way to the sample.
- After the first change in this version, it and a tab with an earlier one no longer see each
  other's changes, so reload any such tab.

**Browsers, phones and paper**

- Stet's pages are experimental. This one has only been tried in Chromium, and killed only on Linux.
  No real phone or printer has been tried.
- On a phone, a long name can push a sheet's other columns out of sight until it's scrolled
  sideways, and the Stage may break a name in two.
- A sheet that runs onto a second page doesn't name its platform or half there.

## The code

It's all in site/src, and `stet release` builds it into site/dist. Only the state and the views have
vars.

| Job | Files |
|-|-|
| Read a list | `cells` cuts up the text, `numbers` and `headings` tell what the cells are, and `start_list` makes them a `roster`. `sample` has the made-up session. |
| Hold a plan | `plan` has the room, the platforms and the pins, and `comparison` pairs a plan with the kept one. |
| Follow the session | `session` changes a plan's `record`, within what `weights` and `reinstating` allow. |
| Forecast a plan | `stage` orders the attempts, and `warm_up`, `plates`, `sharing` and `loss` work out each bar. `timetable` puts them together. |
| Improve a plan | `search` tries arrangements, which `judge` scores quickly and `score` plainly. `coaching` gathers each coach's lifters. |
| Work out what to show | `story` and `blame` write the headline, `running_order` and `call_list` make the tables' rows, and `axes` and `annotations` lay out the charts. `wording` puts times and lists into words. |
| Keep the state | `desk` has every change that the organizer can make, `history` has Undo, and `dialogs` says which lifter's dialog is open. `saving` stores the plans, and `older_saves` says how each kind of save opens. |
| Draw the page | `app` frames `lead`, `record_note`, `toolbar`, `scoreboard` and `method`. Its three tabs are `board` (with `lifter_card` and `bar_chart`), `sheets` (with `lift_table` and `bar_warning`) and `stage_panel` (with `call_table` and `withdrawals`). |
| Ask the organizer | The forms are `paste_dialog` (with `roster_table`), `lifter_dialog`, `weight_dialog` and `timing_dialog`. |

A file that says `part of` shares its module's private names. So `session` belongs to `plan`,
`older_saves` to `comparison`, and `saving` and `history` to `desk`.

A claim stands on the function or type that it's about. The longer proofs are in site/src/proofs,
with `stage_rules`, which says what the stage's order has to be. A spec function or a model may look
like a copy of the code that it checks, but don't merge them, since one slip would then change both.

Each `.tests` file is beside the code that it's named for. Apart from those, `session_model` is the
model of a whole session, `readme` runs the example above, and `helpers` has what the tests share.
test/killed_browser.py kills Chromium. At the top of the project, `stet accept` writes saved/ and
`stet prove` writes proofs/, and both are committed.

The page uses Stet's look, icons, dialogs, tabs, toasts, tooltips, shortcuts, sortable board, data
table and undo. The charts are plain SVG, since there's no part for them. The selects are the
browser's own and not widgets/menus, since their options are plain text.
