# Notes

## Open questions
- **Available for what?** A work with one lux-hour to spare isn't usefully available. So the date is the first from which it could hang for 90 days in the first gallery in the file. `--days` and `--gallery` ask about another display.
- **Where does a window end if its last month is too short?** It runs through that month's last day, so a month from 31 January ends on 28 February and not on the 27th. That's the longer reading, and the safer one for the work.
- **Does a full wall matter more than a first choice?** We assume so. A position gives up a higher choice if that lets an empty one be filled.

## Rules that must always hold
1. No planned display takes a work over its allowance in any rolling window, counting its history and the loans already promised.
2. A work never hangs in two places at once.
3. Exposure is brightness times hours lit, in whole lux-hours, and is never rounded down.
4. Works are swapped only on permitted changeover days, and a position only gets one of its own choices.
5. A position isn't left empty, or given a lower choice, while a higher choice is free to hang there.
6. A work really could hang from the date given as available, and from no earlier one.

## Other rules
