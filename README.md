# Sharing the Warm-Up Room

A web page that shares a weightlifting meet's warm-up platforms among a session's lifters. From
their openers it estimates when each is called, counts their warm-ups back from there, and looks for
the arrangement that costs the worst-off lifter least. It has no server, and keeps the plan in the
browser. It's written in Stet, whose pages are experimental. It has only been tried in Chromium.

    stet run --watch    # serves the page
    stet test           # needs Node 22.15 or later, and Chromium
    stet prove
    stet release        # writes the site to site/dist

## Using it

- **Paste your lifters,** one to a line: `Ana Costa, Kim Park, 70, 90`. The coach may be left out.
  Rows from a spreadsheet work too, with its headings if it has other columns. The page takes up to
  40 lifters and 10 platforms, and openers of 15 to 300 kg. One bad line refuses the whole list.
- **Read** who has it hardest and why, and each platform's bar through both halves.
  *Running order* has a sheet for each platform, to print.
- **Change it.** Drag a lifter, swap two (each choice shows its effect first), or click a name to
  change an opener. None of those moves anyone else. *Rematch* shares out everyone who isn't pinned,
  and so does changing the list, the number of platforms or whom to favor.
- **Compare.** The figures and charts are set against the plan that you last kept. A list with
  different names starts a new comparison. Undo lasts until a reload, or a change in another tab.

## What it assumes

The foot of the page gives the timings and the warm-up steps. They're estimates, and haven't been
checked against a real meet. Where the brief was silent:

- A lifter's **loss** is their waiting, plus the time to move the plates that they wouldn't move on a
  platform of their own. When two want a bar at once, one lifts early and then waits.
- Keeping a coach's lifters together **"where possible"** is the organizer's choice. *Balanced*, the
  default, lets the worst loss grow by up to 30 seconds for each platform that a coach is spared.
  *Lifters first* allows nothing, and *Coaches first* splits a coach only for pins.
- A **pin** holds against rematching, and not against the organizer: if she moves a pinned lifter,
  the pin goes along. A platform can't be removed while someone is pinned to it.
- **Equal openers** are called by name, in character-code order, since there are no lot numbers.
- The **break** between the halves is ten minutes, or longer if the warm-ups need it.

## The rules, and how they're kept

| Rule | Proved | Only tested |
|-|-|-|
| Every lifter has exactly one platform. | A plan gives each lifter one of the room's platforms, and the timetable has them there once and nowhere else. | That the pasted text is read into the right lifters. |
| One bar never serves two lifts at once. | No two lifts on a platform overlap, within a half or across the break. | That the times of day on the page are those lifts' times. |
| Rematching leaves pinned lifters alone. | A rematch, or a change of room, moves no pinned lifter and changes no pin. Taking a new list keeps the pins of those who are still on it. | Finding a lifter on the old list by name, and that the buttons use those functions. |
| The order of the names never affects the result. | The same lifters in any order make the same roster, and the roster is all that the rest of the page is given. | That shuffled lines of text are read as the same lifters. |

These are proved too:

- The code that shares a bar gives each lifter all the warm-up lifts that it's handed, in order, with
  a full rest after each, before their call. It leaves time to move the plates that were counted.
  Counting plates, estimating calls, and handing it the right warm-ups are only tested.
- Nobody warms up for the clean and jerk before the estimated end of their last snatch.
- No warm-up weight is more than the opener, unless the empty bar is.
- A rematch never returns a plan that scores worse. That holds because it compares the two on every
  call. The score itself is only tested.

**The search isn't proved to find the best plan,** and sometimes misses it. Tests check that it
matches an exhaustive search on the 14-lifter sample, and on 24 cases with nine lifters. Losses, the
headline, the charts and the tables are tested by reading them back from the page.

## The code

It's all in site/src. The rules have no vars or views: `start_list` and `roster` read the lifters,
`stage`, `warm_up`, `plates`, `sharing`, `loss` and `timetable` forecast a `plan`, and `score`, `judge`
and `search` improve it. `story`, `comparison`, `running_order`, `axes` and `annotations` work out what
to show. `desk` has the state, and the views begin at `app`.

It uses Stet's look, icons, dialogs, tabs, toasts, tooltips, shortcuts, sortable board, data table and
undo. The charts are plain SVG, since there's no part for them. The selects are the browser's own and
not widgets/menus, since their options are plain text.
