# Notes

## Rules that must always hold
1. A window is reported if and only if its arrivals, departures or total exceed its limit. That goes for every sixty minutes and every fifteen, whichever minute they start at.
2. The flights that a report names are exactly those beyond the limit, in order of scheduled time.
3. A new file withdraws all of that airline's old movements and nobody else's, and no flight is counted twice.
4. A partly written file never counts. A file's bytes are read only while it's at rest, and never more than 1 MiB of them.
5. A line that can't be parsed is reported under its own number, and never skipped silently. A comment never hides a mistake that comes before it, or text that follows a carriage return in it.
6. A flight that's only mentioned in a comment never counts.
7. A line that begins with just one byte order mark is judged as it would be without it.
8. Every report lists just the misnamed files, and none of their flights counts.
9. Only a movement that the same report names as beyond a limit has to move, and it's offered its nearest free time if it has one.
10. If every offer is taken, and each movement with no free time is withdrawn, no window is over a limit.
11. When an airline takes one offer and nothing else changes, that line goes, and every other `Move` and `No free time` line stays as it was.
12. Offers change no file, count, breach line or exit status, and aren't remembered.
13. Within README.md's limits, soon after the changes stop, a running watcher's last report says what `--once` would, except that a held-up file's last complete version counts. If its folder has gone, it exits with 2.

## Other rules

### Lines and flights
- Leading zeros don't make another flight: BA012 is BA12, and is reported so.
- Outside a comment, a carriage return counts as a space.
- If a line has a mistake before its comment, and also text after a carriage return in it, it's listed once, for that mistake.
- Flights in the same minute are ordered by airline code, then flight number and its letter, then arrival before departure. That decides which of them is beyond a limit, which has to move, and which gets its offer first.

### Options, reports and the log
- A `--quarter` limit may equal its `--hour` limit, but one above it is refused. A limit may be 0.
- `--offers` takes a sign and leading zeros, so `+05` is 5. With `--offers 0`, every movement that has to move has no free time.
- A window that's over several limits has a line for each, and counts once in "Windows over a limit".
- The log has a recheck's offers after its breaches, by time and then by flight, and not by airline. It never names an ignored file whose name begins with a dot.

### Watching the folder
- A file that's closed, renamed into place or linked into place is read at once, and every complete file gets a recheck, even if it's unchanged. Files that land together may share one, and one file may get two.
- A change that may be only half done gets 250 ms to settle before it's reported.
  - A removal takes effect once the name has been free for that long, so that replacing a file doesn't give a report without it. Giving a file a wrong name is a removal too, so until then the version that was read under the right name counts. Removing the folder's only file takes up to 200 ms longer. While writers flood the folder so that the kernel drops changes, a removal takes about half a second, and a name that's free at each check is taken to have stayed free.
  - A file that has just landed is only called "still being written" once it has stayed open for that long. A new name that isn't yet a complete file gets as long.
  - A misnamed file's coming or going is reported after that long, or in any report that comes sooner. One that has gone stays listed while an airline's file has just landed and hasn't been judged, since that may be the same file.
- An open file is tried again after 2 ms, and then less and less often, down to every 250 ms. An unreadable one is tried every 250 ms.
- A file that's renamed during a check may be in that one report under both names. One that's renamed twice during the first check may be under neither, and a running watcher then reports again.
- A change of a file's mode or owner only brings a report if it changes whether the file can be read.
- Symbolic links, pipes and subfolders are never read, but a link or a pipe can be misnamed. Any of them that has an airline's name is reported as a file that can't be read, until it goes.
- Nothing is saved. After a restart, an airline whose file is incomplete has no movements until a complete one lands.
