# Light Budget for Drawings

Plans when works on paper can hang, keeping each within its rolling light allowance and swapping in substitutes on an exhibition's changeover days. It prints the plan, why any higher choice was passed over, and when each work is next available. Python's `calendar` counts the open days and the month spans.

Building it needs Python 3.11 or later and a C compiler. Keep the folder tmp/main.foreign beside the program.

    stet build
    tmp/main examples/museum.json

```
Hanging plan as of 2027-01-07

Lines of Light, 2027-03-02 to 2027-11-28
  Position            From        To          Work                Days lit  Lux-hours
  Print Room, North   2027-03-02  2027-05-31  D1 Hare                   78     28,750
  Print Room, North   2027-06-01  2027-11-28  D3 Study of Hands        156     57,850
  Print Room, Alcove  2027-03-02  2027-08-30  D2 Harbour at Dusk       156     40,385
  Print Room, Alcove  2027-08-31  2027-11-28  D4 Irises                 78     20,254

  Swaps
    2027-06-01  Print Room, North   take down D1, hang D3
    2027-08-31  Print Room, Alcove  take down D2, hang D4

  Higher choices passed over
    Print Room, North   2027-06-01  D1 would get 96,675 lux-hours in 2022-08-30 to 2027-08-29, and is allowed 75,000
    Print Room, North   2027-08-31  D1 would get 96,675 lux-hours in 2022-11-29 to 2027-11-28, and is allowed 75,000
    Print Room, Alcove  2027-08-31  D2 is on loan to Basel, 2027-10-01 to 2028-01-31

Availability for 90 days in Print Room at 50 lux
  Work                On 2027-01-07  Next available  Last booked day  Available after that
  D1 Hare             resting        2028-08-10      2027-05-31       2028-08-10
  D2 Harbour at Dusk  resting        2028-02-01      2028-01-31       2028-02-01
  D3 Study of Hands   resting        2027-01-07      2027-11-28       2027-11-29
  D4 Irises           resting        2027-01-07      2027-11-28       2027-11-29
```

A work is *available* from the first date on which it could hang for 90 days in the file's first gallery, without upsetting its loans or the plan. To ask about another display:

    tmp/main examples/museum.json --days 30 --gallery Basel

Those are calendar days. Where the gallery is closed for more than 14 days in a row, counting its usual closed weekdays and days before `as_of`, that display is charged the usual weekly hours, so a refit doesn't make a spent work available. Shorter closures count as dark. History, loans and the plan always use the real hours.

The exit code is 0 for a full plan, 1 if a position is left `EMPTY`, 2 for a mistake in the file or the options, and 3 if the calendar's answer was wrong or the output failed. If the calendar can't start, as when main.foreign is missing, the code is 2 too. If its Python process is killed, the program panics with code 101. Neither prints a plan.

## The file
It's JSON, as in [examples/museum.json](examples/museum.json). Fields in brackets may be left out, and unknown ones are refused. Every `from` and `to` includes both days.

| Record | Fields |
|-|-|
| The file | `as_of`, the day that planning starts from; `galleries`; `works`; [`exhibitions`] |
| A gallery, yours or a borrower's | `name`; `lux`; `hours` for each weekday that it opens, as `"10:00-17:30"`; [`exceptions`], the hours or `"closed"` on particular dates |
| A work | `id`; `title`; `allowance`, in lux-hours for any `window_months` months; [`rest_days`]; [`longest_days`]; [`history`] and [`loans`], which are lists of showings |
| A showing | `gallery`; `from`; `to`; [`lux`], if it differs from the gallery's; [`travel_days`], for a loan only |
| An exhibition | `name`; `from`; `to`; [`changeover_days`]; `positions` |
| A position | `name`; `gallery`; [`lux`]; `choices`, which are ids of works, best first; [`hung`], what hung in each period that has begun; [`hung_light`], the light that it had; [`announced`], what the public has been told will hang |

A gallery whose weekly `hours` never open is refused, whatever its `exceptions`, since a loan there would count as dark. For a dark store, give it any hours and a `lux` of 0.

A title may have the direction marks U+200E, U+200F and U+061C, which aren't printed. One that's blank without them is refused, and so is a name or an id that has any.

The program saves nothing, so the file has to say what hung at each position in every period that began before `as_of`, even once the exhibition has closed. Otherwise it's refused. Each key is such a period's first day, and its value is any work's id, or `null` for an empty wall:

    "hung": { "2027-03-02": "D1", "2027-06-01": null }

An entry counts as history for its whole period, with the position's gallery and lux unless it's in `hung_light`, including the days from `as_of` on. Don't list it in the work's `history` too, since an overlap is refused. If you delete an old exhibition, move its entries to the histories, or their light won't be counted.

## Changing the lux or the hours
A gallery's or a position's figures are taken as true of the past too. The program saves nothing, so **it can't notice a change that you don't record**. It would count the past again at the new figures, and a work could be overexposed with no warning.

To dim a wall from 50 lux to 30, give it the new `lux`, and put the old one in `hung_light` for each of its entries in `hung`:

    "lux": 30,
    "hung": { "2027-03-02": "D1" },
    "hung_light": { "2027-03-02": { "lux": 50 } }

If the weekly hours change, copy the gallery under another name first, with its old hours and exceptions. Leave the position in its real gallery, and name the copy in `hours_of`:

    "hung_light": { "2027-03-02": { "lux": 50, "hours_of": "Old hours" } }

The entry's whole period counts at that `lux`, which is required. Only the light changes, and the work's place and stay don't. A key that isn't in `hung` is refused, and so is an unknown gallery. For a change partway through a period, add its date as a changeover day.

A change to a gallery reaches the histories and loans that name it too. Give those their own `lux`, and the copy as their `gallery`.

## Rest, longest showing and travel
Three fields limit how a work is handled. They're whole calendar days, lit or not.

| Field | Values | Rule |
|-|-|-|
| A work's `rest_days` | 0 to 3,660, or 0 if left out | At least this many days lie between each planned day and every other stay of the work, earlier or later. |
| A work's `longest_days` | 1 to 3,660, or no limit if left out | No planned day is in a longer run of days on show, counting stays of every kind, anywhere. |
| A loan's `travel_days` | 0 to 366, or 0 if left out | No planned day falls in this many days just before the loan, or just after it. They add no light, aren't part of a stay, and count as rest. |

A *stay* is a work's unbroken time at one position (the same gallery and name), through `hung`, the plan and back-to-back exhibitions. Each history entry and each loan is a stay of its own. History, `hung`, loans and travel days may break these rules among themselves. Only a work that's still up gets a warning: its entry in `hung` is judged from `as_of` on, as if those days were planned. If they break a rule, the output ends with a line for the work, giving the first that applies of travel, rest and longest showing. The plan and the exit code don't change.

    Warning: handling limits broken if left up
      D4 would be on show for 181 days, and is allowed 92

A choice is free only if the whole plan would keep every rule with just that period's work replaced. If one is passed over, though it's nowhere else and has the light, the plan gives the first of these that applies:

    D1 travels for its loan to Basel
    D1 needs 180 days of rest
    D1 would be on show for 182 days, and is allowed 120
    D1 would interrupt D3

The last means that D3, which was chosen, would come down and return without its rest. A full wall beats a first choice, so a substitute may stay up through a period that a higher choice could have had.

For availability, the display is a stay of its own, and keeps all three rules. A work whose `longest_days` is less than `--days` is asked about that shorter display, and its answers say so, as in `2027-04-06 (42 days)`. Travel days count for "Last booked day". If `as_of` is one, and the work isn't on show, it's `travelling`.

## Announced dates
A position's `announced` says what you've told the public. Each key is the first day of one of the exhibition's periods, and its value is the id of one of the position's choices. List any of the periods, or none:

    "announced": { "2027-08-31": "D1" }

The work hangs there for that whole period, however it's ranked, here or elsewhere. The other periods are planned around it, and it isn't moved to fill a gap, even if one stays `EMPTY`. It's printed like any other display, but its period has no lines under "Higher choices passed over".

The work may hang in other periods too, even earlier ones. If it couldn't rest between an announced period and its last stay at that position, it stays up through the periods between. Once a period has begun, `hung` says what hung. Its announcement may stay in the file, and changes nothing.

Any other key or value is refused, even for a period that has begun. An announcement doesn't override an allowance, a loan or a handling limit. If no plan could keep all of the announcements, the file is refused with exit code 2:

    light-budget: Lines of Light: Print Room, Alcove has D2 announced for 2027-08-31, but D2 is on loan to Basel, 2027-10-01 to 2028-01-31

## Closures
A period is *dark* if the position's gallery never opens in it, whatever its lux. A planned stay that's wholly dark, with no announced period, gives way to the work that's at the position the day before, or failing that the day after. That work has to be a choice for all of those periods, and keep every other rule in taking them. If neither can, the stay remains.

So ranking doesn't bind a filled dark period, and it has no lines under "Higher choices passed over".

## Empty walls
Positions are in one *group* if they share a choice, directly or through other positions, in any exhibition. A group's size is the total of the periods that they still have to plan, so four walls changed quarterly make 16.

In a group of **16 or fewer**, a period stays `EMPTY` only if no plan that keeps every rule and announcement fills it along with all those that are filled. So the group gets a full plan if it has one, however large the rest of the file is.

A larger group may miss a full plan when allowances or handling limits are tight. There the planner moves works along chains of positions and periods, and plans a position afresh if its choices have a rest or a longest showing, but it doesn't try every arrangement. Another choice or changeover day usually closes the gap.

## How sure it is
The proofs start from the file's records, once the JSON has been read, and stop at the plan and the dates that are handed over for printing. They hold for every run that gives a plan, with two limits:
- They take the file's lux and hours as true for past days too. A change that you haven't recorded can't be noticed.
- A *planned day* is one in a period that hasn't begun. History, loans and the rest of a period that's under way are counted, but the plan can't keep them within a work's limits.

**Proved of the file's light** (src/collection.stet, src/exhibitions.stet, src/hangings.stet, src/museum.stet):
- A day's exposure is lux times hours lit, rounded up, and a window's is the sum of its days. The hours are the gallery's for that date or else its weekday, and the lux is the showing's or position's own if it has one.
- There's no plan unless every gallery opens on some day of the week.
- There's no plan unless each position's `hung` has an entry for every period that has begun, with no other key and no unknown id.
- There's no plan unless each key in `announced` is a period's first day, and each value is one of the position's choices.
- Every history entry and loan is counted once, with its own days and light, and so is every entry in `hung`, for its whole period. One that's in `hung_light` has the lux and hours recorded there, whatever the wall's are now. A file that has a work in two places at once is refused.
- Each position is planned for each period that hasn't begun, with its own light and its choices in their order, and nothing else is. An announced period's only choice is the announced work. A period runs from the opening or a changeover day to the next one or the close. No position gets two works at once. A period counts as dark just when its gallery never opens in it.

**Proved of the plan** (src/announcements.stet, src/budget.stet, src/dark_stays.stet, src/handling.stet, src/plan.stet, src/planner.stet, src/gaps.stet, src/small_groups.stet):
- No rolling window that includes a planned day is over the work's allowance, counting its history, its entries in `hung`, its loans and the rest of the plan. That's every such window in the calendar, however long before `as_of` it opens.
- A planned display never shares a day with another display or loan of the same work.
- No planned day cuts a work's rest short, keeps it on show too long, or falls while it travels, even after works are moved to fill gaps.
- On every day of an announced period that hasn't begun, the position has the announced work, and no other.
- If some plan keeps all of the announcements and the rules above, none of them is refused as impossible to keep.
- A position only gets its own choices. In a period that isn't announced, a choice is never passed over, for a lower one or an empty wall, if changing just that period to it would keep every rule. That leaves out a filled dark period.
- No planned stay is wholly dark, if the work that's there the day before or the day after is a choice for all of it, and could take it while keeping the rules above. Giving way never empties a wall.
- In a group of 16 periods or fewer, no period is empty if some plan that keeps the rules above fills it along with all those that are filled.
- Moving works to fill a gap never empties another wall. In a group of more than 16, an attempt that fails leaves the plan as it was.
- The planner can't go on for ever. That says nothing of how long it takes.

**Proved of availability** (src/availability.stet, src/hours.stet):
- The display that's asked about counts the gallery's usual weekly hours during a closure of more than 14 days, and its real hours on every other day. So its light is never undercounted. The rules below count it that way.
- A work really could hang from each date given as available, keeping its rest, longest showing and travel days too. That's for `--days`, or its `longest_days` if that's less.
- "Next available" is the first such date from `as_of` on. "Available after that" is the first after the work's last booked day, counting travel.
- "not by DATE" means that there's no such date up to and including DATE. The display is too much light for the work even when it has fully recovered, whichever day of the week it starts on. No later date would do either, unless the display is longer than one of the work's windows.

**Checked on every run:** nothing is proved of the Python code. Stet compares each day's lit minutes and each window's end with its own calendar, and prints no plan if one differs. The checks are proved to let no wrong answer through. The search through a group of 16 or fewer is proved to miss no plan. The plan that it picks is checked against the rules one work at a time, and the program would stop with no plan if a check failed.

**Only tested:**
- Reading the JSON and the options, including hours such as `10:00-17:30`, the marks in a title, a repeated key in `hung`, `hung_light` or `announced`, the ranges of the three handling fields, and the other refusals.
- That a valid file gives a plan, and not an error or a crash.
- That moving works does fill gaps in a group of more than 16, that a smaller group is left as it was if it can't be fuller, and which position wins a tie.
- That a dark stay gives way to the work before it, if the one after could take it too.
- All of the printing: the rows and their figures, the swaps, the reasons for passing a choice over or refusing an announcement, where each work is on `as_of`, the warnings and the exit code.

test/model.py runs the built program on 300 random museums, with windows of up to ten years, long closures, recorded light, and exhibitions that are under way or closed. Half of them have rest, longest showings, travel and back-to-back exhibitions. Another 400 have a few walls and only just enough works, and 200 more like those have many dark periods. It checks the plan against a separate day-by-day model, which tries every plan for each small group that has a gap, and then checks every printed line. Half of all those museums are planned again with announcements, and if they're refused, the model searches for a plan that keeps them.

**Not promised:** the fewest possible gaps, the fewest swaps or the highest choices overall. Even in a small group, one period isn't emptied to fill two others.

A file of 3,000 works and 960 positions with six periods each takes under 10 seconds, or up to about 15 with the three handling fields on every work (test/large.py). That script also replans with a third of the periods announced, and with what hung after following the plan for two years.

Ten or twenty walls with too few works, and a changeover every day for a year or every week for up to five, usually take under 10 seconds (test/frequent.py). Tight handling limits can still be slow: twenty walls changed every other day for two years took over a minute.

One work's distant loan slows availability for all the others, since a search for a date runs to the end of the file. In the file of 3,000 works, a loan that ends in 2999 turns seconds into minutes with `--days 365`. So give an open-ended loan a realistic end.

A group of 16 with no full plan usually takes a tenth of a second or less, even with hundreds of choices, and a file of 200 such groups takes 2 or 3 seconds (test/small_groups.py). The slowest found took about 2 seconds.
