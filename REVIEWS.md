# Reviews

## 2027-01-08, at e129adc

Three bugs were seen. None is in the rules of *Take back* or *Reinstate*.

### What was tried

- The built page in Chromium, at desktop and phone size. It took 1,300 random steps over ten sessions
  of 1 to 40 lifters, with tied openers and openers of 15 and 300 kg. The steps were results, weights,
  withdrawals, *Take back*, *Reinstate* and reloads. Nobody changed platform or pin, no warm-ups
  overlapped, the bar never got lighter, and a press that was put right restored the Stage and the losses.
- Double taps, a frozen tab, a tab brought back by *Back*, a crashed tab, a killed browser, full
  storage, a saved plan cut short, and Ctrl+Z under a dialog. Only the killed browser showed a bug.
- About 45 odd start lists, and 15 odd ways to type a weight.
- 40 lifters on 1 to 10 platforms, where a rematch took 0.6 s at most.

No real phone or other browser was tried. "The three" are `Ana, Kim, 70, 90`, `Bea, Kim, 70, 100` and
`Cleo, Lee, 73, 95`.

### Bugs, worst first

**1. A column that's headed as the opener is passed over for one that isn't.**

    Name, Snatch, C&J, Snatch opener (kgs), C&J opener (kgs)
    Ana, 80, 100, 70, 90

- *Right:* the list is refused, and the rival headings are named. README.md says so of `Snatch` beside
  `Snatch opener`, and the owner has confirmed it. It is refused with `(kg)` in place of `(kgs)`.
- *Seen:* "Found 1 lifter", with no warning, and Ana is planned at 80 and 100, not at her openers of 70
  and 90. So her last snatch warm-up is heavier than her real opener. The table under the list shows
  80 and 100, but not which columns they came from. `Snatch opener in kg` and `Planned snatch opener`
  are passed over in the same way, and so it is with tabs.

**2. The latest entries are lost, without a word, if the browser is killed.** Paste the three. Some seven
seconds later, record No lift for Bea and Good lift for Ana. Wait 20 seconds, kill all of Chromium's
processes (SIGKILL), and open the page again in the same profile.

- *Right:* both results are there. README.md says that the record is saved, and the ticket is about a
  phone that drops the page in mid-session. A lost result also makes the order and the times wrong.
- *Seen:* the three are there, and the Stage says "No result has been recorded." In another run, the
  results stayed and a withdrawal made 20 seconds before the kill was lost. Nothing was lost when the
  kill came after 70 seconds, or when only the tab crashed.

**3. A number with decimals is taken for a coach.** Paste `Ana, 63.5, 70, 90` and `Bea, 63.5, 70, 90`,
as from a sheet of body weights.

- *Right:* both lines are refused, as `Ana, 63, 70, 90` is. README.md says that a coach who is a bare
  number is refused.
- *Seen:* "Found 2 lifters and 1 coach", and *Coaches first* puts the two strangers on one platform,
  beside three empty ones. `63,5` between tabs is a coach too. `Ana, 70.0, 90, 160` is read as a snatch
  of 90 and a clean and jerk of 160, which is her total.

### For the owner to decide

Each of these was seen. They may be what you want, but could hurt.

1. **Should a wrong first press cost the kept plan?** On the sample, choose *Lifters first*, so that
   the page compares 1m 42s with the kept 2m 06s. Record a result, reload, and take it back. The kept
   plan is gone for good. README.md says so, but the page doesn't.
2. **Should there be a way back for a lifter whom the stage has passed?** With the three, record No lift
   for Bea and Good lift for Ana, and withdraw Ana by mistake. Once Cleo has lifted 73, *Reinstate* is
   refused, and Ana's 72 can't be raised. Once the clean and jerk has a result, she can't come back even
   for that half. The only cure is to take back true results, which then get new times.
3. **Should *Back to the kept plan* undo the timing and the bar?** Paste the three, and set 14:00,
   70 seconds and the 15 kg bar. Try a swap, and go back. The session is at 10:00 again, at 60 seconds
   and on the 20 kg bar. Neither the button nor README.md says so, and a new start isn't shown as a
   difference from the kept plan.
4. **Should a double tap count twice?** With the three, record No lift for Bea and Good lift for Ana.
   Two taps on Bea's *No lift*, 0.15 s apart, record two misses. Two on *Take back* remove two results.
5. **Should *Clear the record* ask first?** It's one tap, and after a reload nothing brings the record back.
6. **Should the page say when a saved plan can't be read?** With the saved text cut short, it opens on
   the sample, and gives no notice.
7. **Is the search good enough for large sessions?** Each of 24 sessions was matched six times, with the
   names handed round. With 14 lifters, all 16 always got the same score. With 24, seven of the eight
   didn't, and the score (the worst loss, plus 30 s for each split) varied by up to 30 seconds.
8. **Should a spreadsheet's `#N/A` mean no coach?** It's read as one coach, whose lifters are kept together.
