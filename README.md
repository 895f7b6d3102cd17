# Light Budget for Drawings

Drawings and other works on paper fade in the light, so a museum limits how much each may receive. This command plans which work hangs on which wall, and when a substitute takes over, so that the plan takes no work over its limit. It also says when each work could next be shown.

You describe the museum in one JSON file, and the command prints the plan. It saves nothing, so read [Planning again](#planning-again) before you change the file for an exhibition that has opened.

## Making a plan
Light is counted in *lux-hours*, which are the brightness in lux times the hours that the gallery is open. A work's *allowance* is the most lux-hours that it may get in any *window*, which is a span of so many months that can start on any day.

An exhibition has *positions*, which are places on a wall for one work. Each position has a list of *choices*, best first. Works are swapped only on the exhibition's *changeover days*, which cut it into *periods*.

This is examples/museum.json. Planning starts from its `as_of` date. It has one exhibition, with two positions and three periods. Hare has already used about half of its allowance, and Harbour at Dusk is promised to Basel from October.

```json
{
  "as_of": "2027-01-07",
  "galleries": [
    {
      "name": "Print Room",
      "lux": 50,
      "hours": {
        "tuesday": "10:00-17:00", "wednesday": "10:00-17:00", "thursday": "10:00-17:00",
        "friday": "10:00-20:30", "saturday": "10:00-17:00", "sunday": "11:00-17:00"
      },
      "exceptions": { "2027-03-26": "closed", "2027-05-31": "10:00-17:00" }
    },
    {
      "name": "Basel",
      "lux": 40,
      "hours": { "thursday": "10:00-18:00", "friday": "10:00-18:00", "saturday": "10:00-18:00" }
    }
  ],
  "works": [
    {
      "id": "D1", "title": "Hare", "allowance": 75000, "window_months": 60,
      "history": [{ "gallery": "Print Room", "from": "2023-09-01", "to": "2023-12-31" }]
    },
    {
      "id": "D2", "title": "Harbour at Dusk", "allowance": 150000, "window_months": 60,
      "loans": [{ "gallery": "Basel", "from": "2027-10-01", "to": "2028-01-31" }]
    },
    { "id": "D3", "title": "Study of Hands", "allowance": 100000, "window_months": 36 },
    { "id": "D4", "title": "Irises", "allowance": 60000, "window_months": 60 }
  ],
  "exhibitions": [
    {
      "name": "Lines of Light", "from": "2027-03-02", "to": "2027-11-28",
      "changeover_days": ["2027-06-01", "2027-08-31"],
      "positions": [
        { "name": "North", "gallery": "Print Room", "choices": ["D1", "D3"] },
        { "name": "Alcove", "gallery": "Print Room", "lux": 35, "choices": ["D2", "D4"] }
      ]
    }
  ]
}
```

To build the program, you need Stet, a C compiler and Python 3.11 or later, whose calendar it uses. Keep the folder tmp/main.foreign beside the program.

    stet build
    tmp/main examples/museum.json

```text
Hanging plan as of 2027-01-07

Lines of Light, 2027-03-02 to 2027-11-28
  Position            From        To          Work                Days lit  Lux-hours
  Print Room, North   2027-03-02  2027-05-31  D1 Hare                   78     28,750
  Print Room, North   2027-06-01  2027-11-28  D3 Study of Hands        156     57,850
  Print Room, Alcove  2027-03-02  2027-08-30  D2 Harbour at Dusk       156     40,385
  Print Room, Alcove  2027-08-31  2027-11-28  D4 Irises                 78     20,254

  Swaps
    2027-06-01  Print Room, North   take down D1, hang D3
    2027-08-31  Print Room, Alcove  take down D2, hang D4

  Higher choices passed over
    Print Room, North   2027-06-01  D1 would get 96,675 lux-hours in 2022-08-30 to 2027-08-29, and is allowed 75,000
    Print Room, North   2027-08-31  D1 would get 96,675 lux-hours in 2022-11-29 to 2027-11-28, and is allowed 75,000
    Print Room, Alcove  2027-08-31  D2 is on loan to Basel, 2027-10-01 to 2028-01-31

Availability for 90 days in Print Room at 50 lux
  Work                On 2027-01-07  Next available  Last booked day  Available after that
  D1 Hare             resting        2028-08-10      2027-05-31       2028-08-10
  D2 Harbour at Dusk  resting        2028-02-01      2028-01-31       2028-02-01
  D3 Study of Hands   resting        2027-01-07      2027-11-28       2027-11-29
  D4 Irises           resting        2027-01-07      2027-11-28       2027-11-29
```

Hare has enough light for only the first period at North, so Study of Hands replaces it on 1 June. "Swaps" lists the jobs for the staff, and "Higher choices passed over" says why a position didn't get a work that it prefers. A full wall beats a first choice, so a position may also give up a work to fill a period that would be empty. A period that still has no work is printed as `EMPTY`.

The last table says where each work is on the plan's date, and "resting" means that it isn't on show. It also says when the work is *available*, which means that it could hang for 90 calendar days in the file's first gallery without upsetting its loans or the plan. It gives the first such date, and the first after everything that's booked for the work. An answer of "not by DATE" means that the display is too much light for the work, even once all of its other light has left its windows. You can ask about another display:

    tmp/main examples/museum.json --days 30 --gallery Basel

| Exit code | Meaning |
|-|-|
| 0 | The plan is full. |
| 1 | The plan has an `EMPTY` period. |
| 2 | There's no plan, because the file or the options have a mistake, or Python can't start, as when main.foreign is missing. |
| 3 | Python's calendar gave a wrong answer, so there's no plan, or the output couldn't be written. |
| 101 | The program crashed with no plan, as it does if its Python process is killed. |

## The file
Fields in brackets may be left out, and unknown ones are refused. Every `from` and `to` includes both days.

| Record | Fields |
|-|-|
| The file | `as_of`, the day that planning starts from; `galleries`; `works`; [`exhibitions`] |
| A gallery, yours or a borrower's | `name`; `lux`; `hours` for each weekday that it opens; [`exceptions`], the hours or `"closed"` on particular dates |
| A work | `id`; `title`; `allowance`; `window_months`; [`history`], its past displays; [`loans`], those that are promised; [`rest_days`]; [`longest_days`] |
| A history entry or a loan | `gallery`; `from`; `to`; [`lux`], if it differs from the gallery's; [`travel_days`], for a loan only |
| An exhibition | `name`; `from`; `to`; [`changeover_days`]; `positions` |
| A position | `name`; `gallery`; [`lux`]; `choices`; [`announced`]; [`hung`]; [`hung_light`] |

A gallery whose weekly hours never open is refused, since a loan there would count as no light. For a dark store, give it any hours and a `lux` of 0.

### Limiting how a work is handled
A *stay* is a work's unbroken time at one position, even across exhibitions. Each history entry and each loan is a stay of its own. You can set three *handling limits*, in calendar days, and both the plan and the available dates keep them.

- A work's `rest_days`, from 0 to 3,660, is how many days must lie between a planned day and any other stay.
- A work's `longest_days`, from 1 to 3,660, is how long it may be on show without a break, anywhere. If that's less than `--days`, availability is for the shorter display, as in `2027-04-06 (42 days)`.
- A loan's `travel_days`, from 0 to 366, keeps the work off the walls for that long before and after the loan. Those days add no light, and count as rest.

### Announcing a work
If you've told the public that a work will hang, give its position the period's first day and the work's id, which must be one of its choices:

    "announced": { "2027-08-31": "D1" }

The work hangs there for that whole period, even if another wall stays empty, and it may hang in other periods too. If it couldn't rest after its last stay at that position, it stays up through the periods between. An announcement never overrides an allowance, a loan or a handling limit. If no plan can keep all of the announcements, the file is refused with the reason.

### Closures
A period is *dark* if its gallery never opens in it. A work isn't hung just for dark periods if the work before it, or failing that the one after, is a choice for them and can take them all within its limits. So a filled dark period may have a lower choice, with no reason printed.

For availability alone, a closure of more than 14 days counts at the usual weekly hours, so a refit doesn't make a spent work available.

## Planning again
1. Move `as_of` to today.
2. Give each position a field `hung`, which says what hung there in every period that began before `as_of`, even if the exhibition has closed. The file is refused without it. Each key is a period's first day, and its value is any work's id, or `null` for an empty wall:

       "hung": { "2027-03-02": "D1", "2027-06-01": null }

   An entry counts for its whole period, including the days still to come. Don't list it in the work's `history` too.
3. Record any of the changes below, and run the command again.

> **The program can't notice a change of lux or hours that you don't record.** It would count the past at the new figures, and a work could be overexposed with no warning.
>
> **If you delete an old exhibition, first move its entries in `hung` to the works' histories.** Otherwise their light is no longer counted.

**If a work came down early,** give its period `null`, and put the days that it hung in the work's `history`. If another work replaced it, add that day as a changeover day instead, and give each period its entry.

**If a wall's brightness changed,** give the position its new `lux`, and put the old one in `hung_light` for each of its entries in `hung`:

    "lux": 30,
    "hung": { "2027-03-02": "D1" },
    "hung_light": { "2027-03-02": { "lux": 50 } }

**If a gallery's weekly hours changed,** copy the gallery under another name, with its old hours and exceptions. Leave the position in its real gallery, and name the copy in `hours_of`. The `lux` is always required:

    "hung_light": { "2027-03-02": { "lux": 50, "hours_of": "Old hours" } }

If either change came partway through a period, add its date as a changeover day. A change to a gallery also reaches the histories and loans that name it, so give those their own `lux`, and the copy as their `gallery`.

The plan can't change the past, a loan or a period that's under way, but it ends with a warning if those alone put a work over its allowance. It also warns of a work that's up now and would break a handling limit if left there. Neither warning changes the plan or the exit code.

## Where the planner falls short
**It may leave a wall empty that could have been filled.** Positions are in one *group* if they share a choice, directly or through other positions, in any exhibition. A group's size is the number of periods that they still have to plan, so four walls changed quarterly for a year make 16. A group of 16 or fewer gets a full plan if it has one. In a larger group, the planner moves works around, but doesn't try every arrangement. Another choice or changeover day usually closes the gap.

It doesn't promise the fewest gaps, the fewest swaps or the highest choices overall. Even in a small group, it won't empty one period to fill two others.

**Some files are slow.** A museum of 3,000 works and 960 positions takes up to about 15 seconds. Ten or twenty walls that change daily for a year, or weekly for five, usually take under 10. Two things can take minutes:
- Frequent changeovers can be slow when the handling limits are tight. Twenty walls changed every other day for two years took over a minute.
- One distant loan slows availability for every work, since the search runs past the last date in the file. So give an open-ended loan a realistic end, and not one in 2999.

## What is proved, and what is only tested
The proofs start from the file's records, once the JSON has been read, and stop at the plan and the dates that are handed over for printing. They take the file's lux and hours as true. A *planned day* is one in a period that hasn't begun.

**These are proved of how the file is counted** (src/collection.stet, src/exhibitions.stet, src/hangings.stet):
- A day's light is lux times hours lit, rounded up, and a window's light is the sum of its days.
- Every history entry, loan and entry in `hung` is counted exactly once, and one in `hung_light` counts just as recorded.
- There's no plan if a gallery's weekly hours never open, if the file has a work in two places at once, if `hung` lacks an entry, or if `hung` or `announced` has a key or an id that isn't allowed.
- Each position is planned for just the periods that haven't begun, with its own light and choices, and never gets two works at once.

**These are proved of every plan** (src/budget.stet, src/planner.stet, src/plan.stet):
- No window that includes a planned day is over the work's allowance, counting all of its light.
- No planned day has a work in two places, or breaks a handling limit.
- An announced period that hasn't begun has its announced work. Announcements are only refused as impossible if no plan could keep them all.
- A choice is never passed over, for a lower one or an empty wall, if changing just that period to it would keep every rule. That leaves out announced periods and filled dark ones.
- No planned stay is wholly dark if the work before or after it could take its place.
- In a group of 16 or fewer, no period is empty that some plan fills along with all those that are filled.
- Moving works to fill a gap or end a dark stay never empties another period.
- The planner always ends, though the proof says nothing of how long it takes.

**These are proved of availability** (src/availability.stet), counting long closures as described above:
- A work really could hang from each date that's given, within its allowance and its handling limits. That date is the first from `as_of` on, or the first after the last booked day.
- "not by DATE" means that no date up to DATE would do. No later one would either, unless the display is longer than one of the work's windows.

**Two things are checked on every run.** Nothing is proved of the Python code, so the program compares each of its answers with a calendar of its own, and that check is proved to let no wrong answer through. The plan that's picked for a small group is also checked against the rules as it's hung. If either check failed, there would be no plan.

**These are only tested:**
- The JSON and the options are read correctly, and other mistakes in them are refused.
- A valid file gives a plan, and not an error or a crash.
- Moving works does fill gaps in a large group, and a small group that can't be fuller is left as it was.
- The right position wins a tie, and a dark stay goes to the work before it in preference to the one after.
- Everything is printed correctly, including the figures, the swaps, the reasons and the warnings, and the exit code is right.

## Working on the program
Run `stet prove --thorough` for the proofs, and `stet test --thorough --scripts` for the tests. NOTES.md has the rules that must always hold, and the finer ones that aren't given here.

Start reading at `plan_for` in src/budget.stet, which turns the file into works and periods, and then at `arrange` in src/planner.stet, which calls each stage of planning. A module's tests are beside it. Tests of the whole command are in src/main.tests and src/command/, by feature, and build their files with src/samples.tests.

test/model.py runs the built program on 900 random museums, and checks every printed line against a separate day-by-day model. test/example.sh checks the example on this page, and the other scripts time large museums.
