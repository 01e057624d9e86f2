# Notes

## Open questions
- Should a running watcher report a file that a program has opened for writing, but hasn't yet written to? `--once` calls it "still being written", so rule 17 asks for that. But Linux doesn't tell the watcher of the opening, and asking about every file each second takes a lease on it, which can stall both the watcher and a file server. The same flights count either way, so it's left as a limit in README.md.

## Rules that must always hold
1. A window is reported if and only if its arrivals, departures or total exceed its limit. That goes for every sixty minutes and every fifteen, whichever minute they start at.
2. The flights that a report names are exactly those beyond the limit, in order of scheduled time.
3. A new file withdraws all of that airline's old movements, and nobody else's.
4. No flight is counted twice.
5. A partly written file never counts.
6. A line that can't be parsed is reported with its number, and never skipped silently.
7. No text that follows a carriage return in a comment is passed over silently.
8. Every report lists just the misnamed files, and none of their flights counts.
9. A file's bytes are read only while it's at rest, and never more than 1 MiB of them.
10. If every offer is taken, and each movement with no free time is withdrawn, no window is over a limit.
11. Only a movement that the same report names as beyond a limit has to move, and it's offered its nearest free time if it has one.
12. When an airline takes one offer and nothing else changes, that line goes, and every other `Move` and `No free time` line stays as it was.
13. Offers change no file, count, breach line or exit status, and aren't remembered.
14. A flight that's only mentioned in a comment never counts.
15. A comment never hides a mistake that comes before it: the line is still listed, under its own number.
16. A line that begins with just one byte order mark is judged as it would be without it.
17. Within README.md's limits, soon after the changes stop, a running watcher's last report says what `--once` would, except that a held-up file's last complete version counts. If its folder has gone, it exits with 2.

## Other rules
- Flights in the same minute are ordered by airline code, then flight number and its letter, then arrival before departure. That decides which of them is beyond a limit, which has to move, and which gets its offer first.
- A flight may arrive once and depart once. If a file repeats one, even at another time, the first line counts and the later one is a bad line.
- Outside a comment, a carriage return counts as a space.
- If a line has a mistake before its comment, and also text after a carriage return in it, it's listed once, for that mistake.
- A flight whose line is bad only for its comment isn't counted, so a later line with that flight and direction isn't a repeat.
- A NUL byte holds a file up even if it's in a comment, since it may be a gap where flights belong.
- Leading zeros don't make another flight: BA012 is BA12, and is reported so.
- A `--quarter` limit may equal its `--hour` limit, but one above it is refused. A limit may be 0.
- Only windows that lie within the day are reported, so the last hour starts at 23:00 and the last quarter at 23:45.
- A window that's over several limits has a line for each, and counts once in "Windows over a limit". Hours come before quarters.
- `--offers` takes a sign and leading zeros, so `+05` is 5. With `--offers 0`, every movement that has to move has no free time.
- The log has a recheck's offers after its breaches, by time and then by flight, and not by airline.
- A file that's closed, renamed into place or linked into place is read at once. If it's still open then, it's only called "still being written" once it has stayed so for 250 ms. A new name that isn't yet a complete file gets as long.
- An open file is tried again after 2 ms, and then less and less often, down to every 250 ms. An unreadable one is tried every 250 ms.
- A removal takes effect once the name has been free for 250 ms, so that replacing a file doesn't give a report without it. One that leaves the folder empty takes up to 200 ms longer.
- While writers flood the folder so that the kernel drops changes, a name that's free at each check is taken to have stayed free. A check then takes about 200 ms, so a removal takes about half a second.
- A misnamed file's coming or going is reported after 250 ms, or in any report that comes sooner. One that has gone stays listed while an airline's file is in its first 250 ms and hasn't been judged, since that may be the same file. A file that's renamed during a check may be in that one report under both names. One that's renamed twice during the first check may be under neither, and a running watcher then reports again.
- Giving an airline's file a wrong name is a removal, so a report that comes within those 250 ms still counts the version that was read under the right name.
- A file that's rewritten through another hard link is found within about a second, by its size or time.
- A change of a file's mode or owner only brings a report if it changes whether the file can be read.
- Every complete file gets a recheck, even if it's unchanged. Files that land together may share one, and one file may get two.
- Symbolic links, pipes and subfolders are never read, but a link or a pipe can be misnamed. Any of them that has an airline's name is reported as a file that can't be read, until it goes. A name that begins with a dot is ignored without a warning.
- Nothing is saved. After a restart, an airline whose file is incomplete has no movements until a complete one lands.
