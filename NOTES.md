# Notes

## Open questions
- **What does a schedule file look like?** SPEC.md gives no format, so README.md defines a small one. Its last line is `END`, because nothing else tells a whole file from an upload that died halfway.
- **Is the folder one day's schedule?** SPEC.md says "across the day", so it's taken to be. Times have no date, and 23:50 and 00:10 never share a window. An airport that's busy at midnight would need dates.
- **Do the limits change during the day?** They're taken not to: one set for every sixty minutes, and one for every fifteen.
- **Does one bad line void its file?** It's taken not to. The other lines count, and every report lists the bad line until it's mended.

## Rules that must always hold
1. A window is reported if and only if its arrivals, departures or total exceed its limit. That goes for every sixty minutes and every fifteen, whichever minute they start at.
2. The flights that a report names are exactly those beyond the limit, in order of scheduled time.
3. A new file withdraws all of that airline's old movements, and nobody else's.
4. No flight is counted twice.
5. A partly written file never counts.
6. A line that can't be parsed is reported with its number, and never skipped silently.
