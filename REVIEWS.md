# Reviews

## 2027-01-08, at a439cfe
One bug, which is slowness. I found no crash, and no plan that breaks a rule by the file's own figures.

**Tried:** about 110 edits of examples/museum.json and its options, with odd dates, numbers, hours and titles, nulls, repeated keys, years from 0 to 9999, and windows of up to 2,000 years. Files that were cut short, doubled, in other encodings, linked or piped, and a full disk. About 50 timed museums with changeovers from daily to four-weekly. 3,000 new random museums of up to 56 periods, each planned four ways: as drawn, with part of its own plan announced, again after following that plan, and with random announcements. Every printed line matched test/model.py's checks (run without its search for fuller plans), and no announcement taken from a plan was refused.

The museums in the table, and in question 3, have `as_of` 2027-01-08 and one gallery at 50 lux, open 10:00-17:00 from Tuesday to Sunday. One exhibition opens on 2027-03-01. The works, D1, D2 and so on, are alike, with 60-month windows and no history or loans. Every wall lists them all, in that order.

### Bug: a modest exhibition with frequent changeovers takes minutes
| Walls | Works | `allowance` | `rest_days`, `longest_days` | Closes | Changeovers | Time |
|-|-|-|-|-|-|-|
| 10 | 12 | 150,000 | 90, 180 | 2028-02-27 | daily | 8 minutes |
| 20 | 40 | 50,000 | left out | 2028-02-27 | daily | 7 minutes |
| 10 | 12 | 1,500,000 | 90, 180 | 2032-02-22 | every Monday | 153 s |
| 20 | 25 | 300,000 | 90, 180 | 2030-02-24 | every Monday | 97 s |

**Right answer:** a plan in seconds. A museum that can swap works on any day, or on each closed Monday, would list just those days. These files have 2,600 to 7,280 periods, and README.md gives 15 seconds for one with 5,760. It warns of slowness only for hundreds of changeover days together with the handling fields, but the second file has no such fields, and the last has 155 changeover days.

**What it did:** printed nothing for that long, and then a plan with gaps, with exit code 1. With changeovers on Mondays only, the first two take 0.6 s and 1.4 s.

### For the owner to decide
These follow from README.md or NOTES.md, so they aren't counted as bugs, but each could hurt. I ran them all. All but question 3 start from examples/museum.json.

1. **Should dimming a wall also dim its past?** Follow the plan to `as_of` 2027-06-01, with D1 in North's `hung` and D2 in Alcove's. Then dim North from 50 lux, by giving it `"lux": 30`. The spring is counted again at 30, so D1 stays up until 2027-08-30, with exit code 0 and no warning. It really gets 85,105 lux-hours, and is allowed 75,000. An entry in `hung` can't have its own lux, and nothing tells a curator how to record such a change.
2. **Should an announced work stay off the wall until its date?** Raise D1's allowance to 100,000, and give North `"announced": { "2027-08-31": "D1" }`. Hare hangs from 2 March to 31 May as well, though hanging it in March was the ticket's complaint. There's no field that keeps it down, short of announcing other works for the earlier periods.
3. **May announcing what a full plan already does empty a wall?** Take two walls and three works (allowance 150,000, rest 90, longest 184), with a changeover on the first of each month, closing on 2028-02-29. The plan is full, and has D2 on the second wall from 2027-10-01. Announce just that, and the first wall is `EMPTY` from September through November. The group has 24 periods, so it's over the limit of 16. But printing a leaflet from a plan is the ordinary use of the field.
4. **May it add swaps, too?** Give D1 an allowance of 200,000 and `rest_days` 90, and add the changeover day 2027-07-15. D1 hangs at North throughout. Announce it there for 2027-08-31, and it's taken down for D3 on 2027-06-01 and rehung on 2027-08-31, because "D1 needs 90 days of rest". That's more handling and a lower choice, for no gain.
5. **Should a loan to a gallery with no hours be refused?** Give D2 an allowance of 50,000, and Basel `"hours": {}`, as one might before the borrower has sent them. The four-month loan counts as dark, with no warning, and D2 is planned for 40,385 lux-hours. By Basel's real hours, it gets 57,345 in all.
6. **Should one announcement that can't be kept stop the whole plan?** This is the open question in NOTES.md. Announce D2 at Alcove for 2027-08-31, which runs into its loan. The message is clear, but no wall gets a plan, and no work a date, until the file is changed.

## 2027-01-08, second review, at 997a9c3
Two bugs, neither of which gives a wrong plan: availability can take minutes, and a failure of Python gives the wrong exit code. The first review's bug and questions are still open.

**Tried,** where the first review didn't look:
- Python's process killed or paused for 20 s, its folder missing or moved, the program run through a link, a stray calendar.py, an empty or odd environment, and 20 runs at once.
- About 40 timed files with few changeovers: up to 100,000 works, 3,000 choices for a wall, 30 years of daily exceptions, 100-year windows and very long loans.
- 5,500 random museums. The 2,141 that got full plans were planned again after changes that shouldn't hurt, such as following the plan or adding changeover days. Of the 5,500, I also planned 1,500 with their works reordered, and beside an unrelated exhibition. I compared the plans and exit codes, and didn't run test/model.py on them.
- About 35 edits of examples/museum.json, mostly for the gaps that README.md and NOTES.md name.

### Bug 1: one work's distant loan makes availability take minutes for the others
**Input:** the 3,000-work `museum` at the top of test/large.py, with W0's `loans` replaced by `[{ "gallery": "Room 0", "from": "2027-01-07", "to": "2999-12-31" }]`, and `--days 365`. NOTES.md rules out 9999-12-31 for an open-ended loan, so a curator may well write 2099 or 2999.

| W0's loan ends | No options | `--days 180` | `--days 365` |
|-|-|-|-|
| File unchanged | 6 s | not run | 14 s |
| 2099-12-31 | 8 s | not run | 45 s |
| 2999-12-31 | 30 s | 67 s | 8 minutes |

Three of these ran at a time, on four cores.

**Right answer:** about as long as without that loan, since it adds no light to any other work. README.md gives under 10 seconds for this museum.

**What it did:** printed nothing for 492 s, and then a plan in which 2,005 works have a "not by" date, such as 3010-03-17. Just as many have one without the loan.

### Bug 2 (minor): when Python fails, the exit code isn't 3
**Input:** (a) copy tmp/main to a folder without main.foreign, and run it on examples/museum.json. (b) Run it on 300 works whose `window_months` are 1 to 300, and after a second, send SIGKILL to the Python process that it started, as a machine that's short of memory would.

**Right answer:** exit code 3. README.md gives that for a calendar's answer that failed, and keeps 2 for a mistake in the file or the options.

**What it did:** (a) gave a clear message, but exit code 2, so a script would blame a good file. (b) Panicked with a stack trace, and exit code 101. Neither printed a plan.

### For the owner to decide
These follow from README.md or NOTES.md, so they aren't counted as bugs. I ran them all. The numbers carry on from the first review. Questions 7 and 8 use the museum described there, with an allowance of 150,000, `rest_days` 90 and `longest_days` 184. The others start from examples/museum.json.

7. **May following a full plan empty a wall?** Take three walls and five works, changed every three months from 2027-06-01, closing on 2028-11-30. The plan is full, and opens with D1, D2 and D3. Put just those in `hung`, and move `as_of` to 2027-03-02. The third wall is now `EMPTY` for autumn 2027 and summer 2028, though the old plan still keeps every rule (announcing all of it is accepted). The group has 18 periods left, so it's over the limit of 16. But every user replans like this. It happened to 17 of 1,283 random full plans of two or three walls.
8. **May permitting more changeover days empty a wall?** Take two walls and three works, closing on 2028-02-29, with the first wall's choices in the order D1, D3, D2. With changeovers every three months, the plan is full. Permit the first of every month, and the second wall is `EMPTY` from September through November. It happened to 66 of the same 1,283, though README.md offers another changeover day as the cure for a gap. Nothing in the output says whether a gap is certain, or the search was cut short.
9. **Should there be a warning when a work that's up is about to break a handling limit?** Give D4 `longest_days` 92, and follow the plan to `as_of` 2027-11-01. Then extend the exhibition to 2028-02-27. D4 will be on show for 181 days, with exit code 0 and no warning, though there's still time to take it down. It's only caught if the curator also adds 2027-11-29 as a changeover day. Likewise, while D2 is in `hung` until 2027-05-31, start its loan on 2027-06-05 with 14 `travel_days`. It's on the wall for ten days of its journey, without a word.
10. **How should new weekly hours be recorded, for a work that stays up?** NOTES.md says to list the old hours as another gallery. Give D3 `rest_days` 180, make it North's only choice, and set `as_of` to 2027-06-01. Split the spring off as a back-to-back exhibition, with North in the gallery "Old hours" and D3 in its `hung`. North is then `EMPTY` from June to the close, because "D3 needs 180 days of rest", though it never left the wall. Without the second gallery it stays up, but the spring is counted at the new hours.
11. **Should a work be hung just for a closure?** Give D1 an allowance of 40,000, and close Print Room from 2027-06-01 to 2027-08-30. The plan takes D3 down, hangs Hare for 0 days lit, and then rehangs D3. Both are handled twice for nothing.
12. **Should one day outweigh nine months?** Give D3 `rest_days` 365, and make it North's only choice. Add a one-day exhibition on 2027-02-02, with another position whose only choice is D3. That day is filled, and North is `EMPTY` for its whole run.
13. **Should a refused announcement give the reason that it can't stay up?** Give D1 an allowance of 100,000 and `rest_days` 180, and announce it at North for 2027-03-02 and 2027-08-31. The message says only that "D1 needs 180 days of rest". It doesn't mention light, but with an allowance of 130,000 and the same rest, the file is accepted.
14. **Should availability run past the last date of a gallery that has only dated hours?** Give D1 an allowance of 40,000, which leaves it 1,000. Ask about a gallery at 50 lux with `"hours": {}`, and 10:00-17:00 in `exceptions` for each day of 2027. D1 is available for 90 days from 2027-12-30, since 2028 counts as dark. With the hours listed through 2029, it's 2028-09-08.
