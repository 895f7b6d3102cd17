# Reviews

## 2027-01-08, at a439cfe
One bug, which is slowness. I found no crash, and no plan that breaks a rule by the file's own figures.

**Tried:** about 110 edits of examples/museum.json and its options, with odd dates, numbers, hours and titles, nulls, repeated keys, years from 0 to 9999, and windows of up to 2,000 years. Files that were cut short, doubled, in other encodings, linked or piped, and a full disk. About 50 timed museums with changeovers from daily to four-weekly. 3,000 new random museums of up to 56 periods, each planned four ways: as drawn, with part of its own plan announced, again after following that plan, and with random announcements. Every printed line matched test/model.py's checks (run without its search for fuller plans), and no announcement taken from a plan was refused.

The museums in the table, and in question 3, have `as_of` 2027-01-08 and one gallery at 50 lux, open 10:00-17:00 from Tuesday to Sunday. One exhibition opens on 2027-03-01. The works, D1, D2 and so on, are alike, with 60-month windows and no history or loans. Every wall lists them all, in that order.

### Bug: a modest exhibition with frequent changeovers takes minutes
| Walls | Works | `allowance` | `rest_days`, `longest_days` | Closes | Changeovers | Time |
|-|-|-|-|-|-|-|
| 10 | 12 | 150,000 | 90, 180 | 2028-02-27 | daily | 8 minutes |
| 20 | 40 | 50,000 | left out | 2028-02-27 | daily | 7 minutes |
| 10 | 12 | 1,500,000 | 90, 180 | 2032-02-22 | every Monday | 153 s |
| 20 | 25 | 300,000 | 90, 180 | 2030-02-24 | every Monday | 97 s |

**Right answer:** a plan in seconds. A museum that can swap works on any day, or on each closed Monday, would list just those days. These files have 2,600 to 7,280 periods, and README.md gives 15 seconds for one with 5,760. It warns of slowness only for hundreds of changeover days together with the handling fields, but the second file has no such fields, and the last has 155 changeover days.

**What it did:** printed nothing for that long, and then a plan with gaps, with exit code 1. With changeovers on Mondays only, the first two take 0.6 s and 1.4 s.

### For the owner to decide
These follow from README.md or NOTES.md, so they aren't counted as bugs, but each could hurt. I ran them all. All but question 3 start from examples/museum.json.

1. **Should dimming a wall also dim its past?** Follow the plan to `as_of` 2027-06-01, with D1 in North's `hung` and D2 in Alcove's. Then dim North from 50 lux, by giving it `"lux": 30`. The spring is counted again at 30, so D1 stays up until 2027-08-30, with exit code 0 and no warning. It really gets 85,105 lux-hours, and is allowed 75,000. An entry in `hung` can't have its own lux, and nothing tells a curator how to record such a change.
2. **Should an announced work stay off the wall until its date?** Raise D1's allowance to 100,000, and give North `"announced": { "2027-08-31": "D1" }`. Hare hangs from 2 March to 31 May as well, though hanging it in March was the ticket's complaint. There's no field that keeps it down, short of announcing other works for the earlier periods.
3. **May announcing what a full plan already does empty a wall?** Take two walls and three works (allowance 150,000, rest 90, longest 184), with a changeover on the first of each month, closing on 2028-02-29. The plan is full, and has D2 on the second wall from 2027-10-01. Announce just that, and the first wall is `EMPTY` from September through November. The group has 24 periods, so it's over the limit of 16. But printing a leaflet from a plan is the ordinary use of the field.
4. **May it add swaps, too?** Give D1 an allowance of 200,000 and `rest_days` 90, and add the changeover day 2027-07-15. D1 hangs at North throughout. Announce it there for 2027-08-31, and it's taken down for D3 on 2027-06-01 and rehung on 2027-08-31, because "D1 needs 90 days of rest". That's more handling and a lower choice, for no gain.
5. **Should a loan to a gallery with no hours be refused?** Give D2 an allowance of 50,000, and Basel `"hours": {}`, as one might before the borrower has sent them. The four-month loan counts as dark, with no warning, and D2 is planned for 40,385 lux-hours. By Basel's real hours, it gets 57,345 in all.
6. **Should one announcement that can't be kept stop the whole plan?** This is the open question in NOTES.md. Announce D2 at Alcove for 2027-08-31, which runs into its loan. The message is clear, but no wall gets a plan, and no work a date, until the file is changed.
