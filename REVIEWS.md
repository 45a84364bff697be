# Reviews

## 2027-01-08, at e129adc

Three bugs were seen. None is in the rules of *Take back* or *Reinstate*.

### What was tried

- The built page in Chromium, at desktop and phone size. It took 1,300 random steps over ten sessions
  of 1 to 40 lifters, with tied openers and openers of 15 and 300 kg. The steps were results, weights,
  withdrawals, *Take back*, *Reinstate* and reloads. Nobody changed platform or pin, no warm-ups
  overlapped, the bar never got lighter, and a press that was put right restored the Stage and the losses.
- Double taps, a frozen tab, a tab brought back by *Back*, a crashed tab, a killed browser, full
  storage, a saved plan cut short, and Ctrl+Z under a dialog. Only the killed browser showed a bug.
- About 45 odd start lists, and 15 odd ways to type a weight.
- 40 lifters on 1 to 10 platforms, where a rematch took 0.6 s at most.

No real phone or other browser was tried. "The three" are `Ana, Kim, 70, 90`, `Bea, Kim, 70, 100` and
`Cleo, Lee, 73, 95`.

### Bugs, worst first

**1. A column that's headed as the opener is passed over for one that isn't.**

    Name, Snatch, C&J, Snatch opener (kgs), C&J opener (kgs)
    Ana, 80, 100, 70, 90

- *Right:* the list is refused, and the rival headings are named. README.md says so of `Snatch` beside
  `Snatch opener`, and the owner has confirmed it. It is refused with `(kg)` in place of `(kgs)`.
- *Seen:* "Found 1 lifter", with no warning, and Ana is planned at 80 and 100, not at her openers of 70
  and 90. So her last snatch warm-up is heavier than her real opener. The table under the list shows
  80 and 100, but not which columns they came from. `Snatch opener in kg` and `Planned snatch opener`
  are passed over in the same way, and so it is with tabs.

**2. The latest entries are lost, without a word, if the browser is killed.** Paste the three. Some seven
seconds later, record No lift for Bea and Good lift for Ana. Wait 20 seconds, kill all of Chromium's
processes (SIGKILL), and open the page again in the same profile.

- *Right:* both results are there. README.md says that the record is saved, and the ticket is about a
  phone that drops the page in mid-session. A lost result also makes the order and the times wrong.
- *Seen:* the three are there, and the Stage says "No result has been recorded." In another run, the
  results stayed and a withdrawal made 20 seconds before the kill was lost. Nothing was lost when the
  kill came after 70 seconds, or when only the tab crashed.

**3. A number with decimals is taken for a coach.** Paste `Ana, 63.5, 70, 90` and `Bea, 63.5, 70, 90`,
as from a sheet of body weights.

- *Right:* both lines are refused, as `Ana, 63, 70, 90` is. README.md says that a coach who is a bare
  number is refused.
- *Seen:* "Found 2 lifters and 1 coach", and *Coaches first* puts the two strangers on one platform,
  beside three empty ones. `63,5` between tabs is a coach too. `Ana, 70.0, 90, 160` is read as a snatch
  of 90 and a clean and jerk of 160, which is her total.

### For the owner to decide

Each of these was seen. They may be what you want, but could hurt.

1. **Should a wrong first press cost the kept plan?** On the sample, choose *Lifters first*, so that
   the page compares 1m 42s with the kept 2m 06s. Record a result, reload, and take it back. The kept
   plan is gone for good. README.md says so, but the page doesn't.
2. **Should there be a way back for a lifter whom the stage has passed?** With the three, record No lift
   for Bea and Good lift for Ana, and withdraw Ana by mistake. Once Cleo has lifted 73, *Reinstate* is
   refused, and Ana's 72 can't be raised. Once the clean and jerk has a result, she can't come back even
   for that half. The only cure is to take back true results, which then get new times.
3. **Should *Back to the kept plan* undo the timing and the bar?** Paste the three, and set 14:00,
   70 seconds and the 15 kg bar. Try a swap, and go back. The session is at 10:00 again, at 60 seconds
   and on the 20 kg bar. Neither the button nor README.md says so, and a new start isn't shown as a
   difference from the kept plan.
4. **Should a double tap count twice?** With the three, record No lift for Bea and Good lift for Ana.
   Two taps on Bea's *No lift*, 0.15 s apart, record two misses. Two on *Take back* remove two results.
5. **Should *Clear the record* ask first?** It's one tap, and after a reload nothing brings the record back.
6. **Should the page say when a saved plan can't be read?** With the saved text cut short, it opens on
   the sample, and gives no notice.
7. **Is the search good enough for large sessions?** Each of 24 sessions was matched six times, with the
   names handed round. With 14 lifters, all 16 always got the same score. With 24, seven of the eight
   didn't, and the score (the worst loss, plus 30 s for each split) varied by up to 30 seconds.
8. **Should a spreadsheet's `#N/A` mean no coach?** It's read as one coach, whose lifters are kept together.

## 2027-01-08, a second look, at d4f2789

One new bug was seen, in the headline. The code hasn't changed since the review above, so its three stand.

### What was tried

All of this was on the built page in Chromium, except the search, which ran in a test that wasn't kept.

- 520 random sessions of 4 to 16 lifters. Every plate count, wait and loss was worked out again from the
  sheets' weights and times, and all agreed. The headlines were checked against the same figures.
- Printing the sheets and the charts to A4, with long names, and the sheets in dark mode.
- Dragging by mouse and by finger, Escape during a drag, and Undo or another tab's new list while a
  lifter was held. Ctrl+Z after the button that was pressed had gone.
- Eight time zone settings, four languages, results across midnight and across the change to summer
  time, and blocked storage, which the page warns of.
- 16 more odd lists, and right-to-left names. Phones 360 to 430 pixels wide. 40 lifters with the
  processor slowed sixfold, where nothing took over 2.4 s.
- The search with pins, against an exhaustive one: 14 lifters, five of them pinned, in 90 cases. It
  found the best plan in 88, and was 2 and 6 seconds short in the others.

No real phone, printer or other browser was tried.

### The bug

**The headline can blame the wrong lifter for the reloading.** Paste these, and choose *Coaches first*,
which puts them on one platform.

    Ana, Kim, 64, 81
    Bea, Kim, 98, 114
    Cleo, Kim, 74, 94

- *Right:* the headline names Cleo, since SPEC.md has it say why a lifter has it hardest. Compare Bea's
  sheet with the one that she has alone. She moves 18 more plates where she follows Cleo, and 4 fewer
  where she follows Ana. Move Cleo to an empty platform, and Bea "loses no time".
- *Seen:* "Bea has it hardest, reloading a bar shared with Ana", with a loss of 58s, and the sentence
  below explains it by Ana's opener and call. An organizer who acts on that, and moves Ana away, raises
  Bea's loss to 1m 14s.
- It happens with the default settings too. Of 300 sessions of 14 lifters on four platforms, 78 had a
  headline about reloading. In 15 of those, more of the extra plates in the half that it gave came after
  another lifter than after the one that it named.

### For the owner to decide

Each of these was seen. The numbers go on from those above.

9. **Should a name that's a bare number be refused?** Rows with a lot number and no headings, such as
   `1, Ana, 70, 90` and `2, Bea, 74, 100` between tabs, give "Found 2 lifters and 2 coaches". The lifters
   are called 1 and 2. A coach who is a number is refused.
10. **Should a snatch that's heavier than the clean and jerk be warned of?** `Ana, Kim, 90, 70` is taken
    without a word, though the two are almost surely swapped.
11. **Should `Self` mean no coach, and `Kim & Lee` two coaches?** *Coaches first* puts two lifters who are
    coached by `Self` on one platform, beside three empty ones. With `Kim & Lee` for Ana and `Kim` for Bea,
    it parts them, and says "Every coach has all their lifters on one platform."
12. **Should plates that are saved in one half count against those added in the other?** On two platforms,
    paste `Ana, Pat, 95, 118`, `Bea, Lee, 116, 137`, `Cleo, Noa, 95, 127` and `Dina, Lee, 105, 122`. Bea moves
    70 plates, and would move 68 alone, but is said to have 6 extra. The 4 that she saves in the clean
    and jerk are left out, and neither README.md nor the page says so.
13. **Should long names wrap on a phone's sheets?** At 390 pixels, `Sara Samir Elsayed Mohamed Ahmed`
    pushes the Kg column and all after it out of sight, for everyone on her platform. The table scrolls
    sideways. At 360, the Stage breaks even the sample's `Mensah` in two.
14. **Should a sheet's second page name its platform?** Four lifters with long names overran an A4 page,
    and the last two snatch warm-ups were printed alone, with no platform or half above them.
15. **Should a lifter who's dropped outside the platforms stay put?** One who was dragged up to the
    headline, and let go there, moved to platform 1. Escape cancels a drag.

## 2027-01-08, the owner's answers

All four bugs above are fixed. Of the questions:

- **2.** *Reinstate* should never raise a weight, so its refusal stands.
- **3.** *Back to the kept plan* now leaves the timing and the bar alone.
- **9.** A name that's only a number is now refused.
- **12.** Plates that are saved in one half don't offset those added in the other, and README.md says so.
- For all the others, the page stays as it is.
