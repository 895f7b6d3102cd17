# Notes

## Rules that must always hold
1. No planned display takes a work over its allowance in any rolling window, counting its history, its entries in `hung` and the loans already promised.
2. A work never hangs in two places at once, and a position never has two works at once.
3. Exposure is brightness times hours lit, in whole lux-hours, and is never rounded down.
4. No plan is printed unless the file says what hung at every position in every begun period. All of that light is counted exactly once, and what's recorded in `hung_light` counts just as recorded, whatever the wall's brightness is now.
5. No planned day cuts a work's rest short, keeps it on show too long, or falls while it travels.
6. Works are swapped only on permitted changeover days, and a position only gets one of its own choices.
7. An announced period that hasn't begun has its announced work, and no other.
8. A position isn't left empty, or given a lower choice for a period that isn't dark, while a higher choice is free to hang there. It's free if the whole plan would keep every rule with just that period's work replaced, so none is free in an announced period.
9. Filling a gap never empties another period. In a group of 16 periods or fewer, no gap is left that could be filled in that way, keeping every announcement.
10. No planned stay is wholly dark where the work before it or after it could take its place.
11. Starting from the walls as `hung` gives them, following the printed swaps gives the planned walls.
12. A work really could hang from each date given as available, within its handling limits too, and from no earlier one when closures of more than 14 days are charged the usual weekly hours.
13. The planner always ends.

## Other rules
### The file
- These are refused: overlapping showings of one work, one position in two exhibitions at once, a changeover day outside its exhibition, a field that's given twice, and a name, id or choice that's repeated or unknown. Names are compared exactly.
- Brightness is a whole number of lux, up to 1,000,000. Dates, with a window on either side of them, must stay within the years 1 to 9999, so an open-ended loan needs a real end date. That goes for a gallery's last exception too.
- Hours lie within one day, and may end at 24:00.
- A title may have the direction marks U+200E, U+200F and U+061C, which aren't printed. One that's blank without them is refused, and so is a name or an id that has any.
- A loan or a history entry that overlaps any of a period in `hung` is refused, even in the days still to come.
- A key in `hung_light` that isn't in `hung` is refused, and so is an unknown gallery in `hours_of`.
- An entry in `hung_light` may be for an empty wall, and then changes nothing. The `lux` of the gallery that its `hours_of` names isn't used.
- A `null` in `hung` doesn't change the exit code. Of several missing entries, the message names the earliest at the first such position in the file.

### Light and handling
- If a window's last month is too short, the window runs through that month's last day. So a month from 31 January ends on 28 February.
- A swap is made before opening, so the incoming work gets the changeover day's light. A work that needs no rest may move to another wall that day.
- A work stays up for a whole period, from one changeover to the next, or doesn't hang in it. It may come back in a later period, once it has had its rest.
- A position is the same in two exhibitions if its gallery and its name are. Travel days aren't part of a stay.
- History, `hung`, loans and travel days may break the handling limits among themselves.
- A work that went up too soon may stay up. Rest is counted from each planned day, so if `hung` has a work back on a wall without its rest, the plan may keep it there once `rest_days` have passed since its other stay.

### Choosing works
- A contested work goes to the position that ranks it higher, then to the earlier period, then to the position listed first. An announcement, or filling a gap, overrides that order.
- Positions don't trade works, even if each has the one that the other ranks higher, or the one that the other's dark stay would give way to.
- A small group that has to be planned afresh draws on works in the file's order, and then each period moves up to any free higher choice.
- A position's periods in two exhibitions are only in one group if their choices link them. So a wall that's reused with unrelated works doesn't make a group larger.
- An announced period counts toward its group's size, and its only choice is the announced work. So its position's other choices don't link it to a group.
- An announced work only takes an earlier period that it's free for by itself. So one that needs rest may hang, rest and return for its announced period, though it could have stayed up throughout.
- An announcement for a period that has begun changes nothing, though a bad key or id there is still refused.
- A gallery that opens at 0 lux isn't dark. A dark stay with an announced period never gives way.
- Dark stays give way once the rest is planned, in order of date and then of the file. A work that this frees is ranked again for the periods that are empty or not dark.
- A stay that began in `hung` never gives way, even if all of it is dark, since the work is up already.

### Availability
- Every work is listed under availability, and not only the resting ones.
- The display that's asked about is a stay of its own.
- Travel days count for "Last booked day". If `as_of` is one, and the work isn't on show, it's `travelling`.
- A closure's length includes the gallery's usual closed weekdays, and days before `as_of`.
- A display with no lit day may count as available. So a spent work gets a date if its display fits inside a closure of 14 days or fewer, or if the gallery's `lux` is 0.
- The search for an available date stops a window and a week after the last date in the file, counting the galleries' exceptions. If the work's `rest_days`, or the `travel_days` of one of its loans, is longer than its window, that takes the window's place.

### What's printed
- A period that began before `as_of` gets no rows, and the plan says that it isn't planned. The swap that ends it reads like any other, and there's none if the wall stays as it is. An exhibition's opening and close aren't listed as swaps.
- A choice that's passed over gets the first reason that applies: it's elsewhere, it lacks the light, it travels, it needs rest, it would be on show too long, or it "would interrupt" the chosen work, which would then come down and return without its rest. An announced period gets no such lines.
- Of announcements that clash, the message names the later one, or the one listed later if they start together. Its reason counts only the announcements before it.
- The warning about an allowance is only for windows that reach `as_of` or later, and names the first of the fullest.
- The warning about handling limits comes after that one. It judges an entry in `hung` from `as_of` on, as if those days were planned, and gives each work the first that applies of travel, rest and longest showing. A history entry or a loan never gets it, even if it runs past `as_of`.
- A rest, a run or a display's length is printed with commas, as in `1,095 days`.
