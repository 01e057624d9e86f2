# Schedule Drop Capacity Watcher

This program is for the coordinators of a busy airport, who limit how many flights may arrive and depart in any sixty minutes and in any fifteen. Each airline drops its schedule for the day into a shared folder, and replaces it as plans change. Whenever a complete file lands, the program rechecks the whole day and names the flights that are beyond a limit. It can also offer those that have to move their nearest free times. It runs on Linux.

## Running it

Build the program, give it two small schedules, and check them once:

    stet release -o out/capacity-watcher

    mkdir -p drop
    printf '07:00 ARR BA1\n07:30 DEP BA2\nEND\n' > drop/BA.txt
    printf '07:58 ARR LH1\nnoon DEP LH2\nEND\n' > drop/LH.txt
    out/capacity-watcher drop --hour 1/2/3 --quarter 1/1/2 --once 2> watcher.log

The last command prints this report, and exits with 1:

    Movements counted: BA 2, LH 1
    LH.txt line 2 isn't counted: the time has to be from 00:00 to 23:59
    60 min 06:59-07:58 arrivals 2, limit 1, beyond it: 07:58 ARR LH1
    60 min 07:00-07:59 arrivals 2, limit 1, beyond it: 07:58 ARR LH1
    Windows over a limit: 2

A movement is one arrival or one departure. `--hour` and `--quarter` give the most arrivals, departures and total movements that any sixty and any fifteen minutes may hold. Each such run of minutes is a window, and one starts at every minute. So each fifteen minutes is checked against its own limit and as part of every hour that encloses it. A window's earliest flights use up its limit, and the rest are beyond it. The line that names them is called a breach.

**To keep watching the folder, leave out `--once`.** The program then runs until you stop it, as with Ctrl-C. It prints a whole report at the start and after each change, and begins each with a line that has `Recheck at` and the time. `--once` leaves that line out, so that the same folder gives the same report.

Standard error gets a log in JSON lines. It has the time of each file, bad line, recheck and breach, and with `--offers` of each movement that has to move.

With `--once`, the program exits with 0 if all is well, or with 1 for a breach, a bad line, a misnamed file or a schedule that it couldn't use. With or without it, the program exits with 2 for a wrong option, or if it can't read the folder or write its report. It also does so within about a second if the folder is removed or moved, or its path comes to lead to another one, so restart it when you point a link at the next day's folder.

## Offers

With `--offers MINUTES`, each report also says which movements have to move, and offers each its nearest free time. MINUTES is the furthest that one may be moved, from 0 to 1439. Add `--offers 30` to the command above, and its report ends like this:

    Windows over a limit: 2
    Move 07:58 ARR LH1 to 08:00 (+2 min)
    Offers: 1, no free time: 0
    These offers may clash with flights that aren't counted

With `--offers 1`, it has `No free time for 07:58 ARR LH1 within 1 min` instead. The lines go by airline code, and then by time and flight. The warning comes if there's an offer and also a held-up file, a misnamed file or, as here, a bad line.

- **Who has to move.** The movements are taken by time, and then by flight. Each keeps its time if it puts no window over a limit, with those that have kept theirs so far. So a flight that's beyond a limit may stay, because an earlier one moves.
- **Where to.** The others are then taken in the same order. A time is free if the movement fits there with all who stay and the offers made so far. Only the five-minute marks from 00:00 to 23:55 are offered, and the later of two that are equally near. A movement with no free time takes up no room.

Offers are only advice. They change no file, count, breach line or exit status, and each report works them out afresh.

## Schedule files

- A file is named for its airline's IATA or ICAO code, in capitals: `BA.txt`, `U2.txt`, `RYR.txt`. Removing a file withdraws its movements.
- A file is misnamed if its name ends in `.txt`, in any mix of capitals, doesn't begin with a dot, and isn't an airline's. A subfolder never is. It's never read, but every report has a line such as `Misnamed file, not counted: lh.txt`. These come between the bad lines and the breaches, in the order of the names' bytes, with `?` for each byte that isn't printable ASCII.
- Each line is `HH:MM`, `ARR` or `DEP`, and one of that airline's flights, in any order of time. Blank lines are allowed.
- A flight may arrive once and depart once. If a line repeats the flight and direction of an earlier line that counts, even at another time, it's a bad line.
- One byte order mark at the very start of a line is ignored, as where two exports are joined. A second, or one anywhere else before a comment, makes a bad line.
- A comment runs from a line's first `#` to its end. It may have a line of its own or end any line, as in `08:00 ARR LH1 # was 07:58` or `END # 1 movement`. It needs no space before it, so `BA1#2` is flight BA1. It may be empty, needn't be UTF-8, and isn't shown in the report or the log.
- What comes before the `#` is judged as it would be without the comment, so `07:00 ARR # BA2` is a bad line. A flight or an `END` inside a comment is only text.
- Only a line feed ends a line, or counts in its number. A comment with anything but white space after a carriage return makes its whole line bad, since an editor shows that text as a line of its own. On the closing `END` or after it, that holds the file up. No other character in a comment is taken to start a new line.
- A file can be up to 1 MiB, which is room for over 50,000 movements. A larger one can't be read.
- The last line is `END`. While a file lacks it, is open for writing or can't be read, it's held up: the airline's last complete version counts, and the report says so. The same goes for a file with a NUL byte anywhere, even in a comment, since that is what a gap in an upload looks like. So save it as ASCII or UTF-8, and not as UTF-16.

Upload under a name that doesn't end in `.txt`, such as `BA.txt.part`, and then rename it. Or truncate the file and write it, as `cp` does. Don't overwrite it without truncating, as `scp` and `rsync --inplace` do: the old `END` stays, so a writer that dies leaves a mixture that looks whole. So with `scp`, upload under another name and then rename. If the file is another user's and the watcher isn't root, Linux won't say whether it's open. Such a mixture can then also be read in mid-write, and `touch -c -m` on a finished file holds it up until it's uploaded again.

Run the watcher on the machine whose disk holds the folder, since Linux doesn't report other machines' changes to a network mount.

## Limits

- The folder is one day. No window crosses midnight, so the last hour starts at 23:00, the last quarter starts at 23:45, and 23:50 and 00:10 never share a window. One set of limits holds all day.
- A file has `END` and no checksum. So a mixture that ends with an old `END` passes for whole, and so does an upload that dies just after a stray `END`.
- Other names, such as `LH.txt.part` and `LH.csv`, are only in the log. So a report can be clean while flights wait under one of them.
- A bad line doesn't void its file. The other lines count, and every report lists the bad one until it's mended.
- A held-up file's bad lines are those of its last complete version, with that version's line numbers.
- `--once` can pass a day while a file is removed and written anew, as `install` does, since it may find no such file. Renaming into place avoids that.
- Another program's write lease on one file, such as a file server may take, can hold up every report for 45 seconds.
- Another user's file waits for its close for as long as it takes, and the report shows it as still being written.
- A finished upload is counted within milliseconds if the watcher is idle. One that's overwritten while the watcher is busy, as with a long recheck or a slow reader of its reports, may be missed. If the next upload then dies, an older version counts as the last complete one. The same goes for the first 250 ms of another user's file that's put in place by a hard link.
- A running watcher doesn't hear that a file has been opened for writing until something is written, nor of a change of mode that's made through another hard link. It goes on counting that file with no warning, where `--once` holds it up.
- A rewrite through another hard link is missed if it keeps the file's size and time. Otherwise it's found within about a second.
- Two codes are two airlines, so an airline must send under just one. A flight that's in both `BA.txt` and `BAW.txt` counts twice.
- The files don't say which aircraft flies what, so each movement is placed on its own, even where one flight both arrives and departs. An offer may put its departure before its arrival.
- The offers aren't always the fewest possible moves.

## What's proved and what's only tested

Stet's compiler proves that the program does the right thing with the files that it looks at. A file counts only if it ends with `END` and wasn't being written as it was read, as far as Linux can say. It then replaces all of its airline's flights, and each of its bad lines is reported by number. A report names just the windows that are over a limit, and just the flights that are beyond it. If every offer is taken and the movements with no free time are withdrawn, no window is over a limit.

**Finding the files, and noticing that one has come, changed or gone, is only tested.** So it isn't proved that a report takes in every file in the folder, or each one's newest version. The log, the options and some of the report's wording are only tested too.

To check the proofs, run `stet prove --thorough`. To run the tests, run `stet test --thorough --scripts`.

### The proofs in detail

These hold for any files and any limits.

- **Reading.** A file is used only if it had no writer just before its read and just after it, and had the same size, time and identity at both. Only airlines' files are read, and only in that way. No read takes more than 1 MiB.
- **Whole files.** A file that's read gives a schedule if and only if it ends with `END` and has no NUL byte. Comments and blank lines may follow the `END`. If a file with no bad lines is cut short or has gaps, what's left is refused, or still has all of its flights.
- **Lines.** A line counts, as the movement that it spells, if and only if it's well formed, is that airline's, and doesn't repeat the flight and direction of an earlier line that counts. Every other line is listed as bad under its own number, except for blank lines, lines with only a comment and the closing `END`. No good line is listed. All of this, and `END`, is judged without the one byte order mark that a line may begin with.
- **Comments.** A flight that's only in a comment never counts, and a line that would be bad without its comment is still listed. A comment changes nothing else about which lines count, unless it has text after a carriage return. That makes its line bad, even if the line is otherwise blank or is the closing `END`.
- **Replacing.** A complete file replaces all of its airline's movements and no other's, one that stays missing withdraws them, and one that's held up changes none. Nothing else changes what counts. No flight's arrival or departure is counted twice under one airline code.
- **Windows.** A window's arrivals, departures or total are a breach if and only if they exceed their limit. Each breach comes once, hours before quarters and then in order of time. If there's none, no sixty or fifteen minutes of the day hold too many of the flights that count.
- **Flights.** A breach's flights are exactly those beyond the limit, in order of scheduled time and then of flight.
- **Misnamed files.** A name is taken as misnamed if and only if it fits the rule above. Every report has a line for each one that was found when the folder was last listed, in order and in printable ASCII. That a name leaves the report once its file has gone, and that a rename never leaves a report silent about both names, is only tested.
- **Reports.** Each report has just the breaches of the schedules that count at that moment, by the limits that were given, and the number of windows that they're in. It has a line for each bad line and each file that's held up. Once the watcher has found that any of this has changed, it prints a report before it waits again. The exceptions are a file that has only just gone, and a holdup of one that has only just landed, which get another look first.
- **Offers.** With `--offers`, each report has a line for just the movements that have to move, by the rules above, with the nearest free time of each that has one. The lines are in order, and the totals and the warning are right. Without it, there are no such lines.
- **Taking offers.** If every offer is taken and each movement with no free time is withdrawn, no sixty or fifteen minutes of the day hold too many of the flights that count. Only a movement that's named as beyond a limit has to move. If one offer is taken and nothing else changes, its line goes, and every other movement keeps its offer or still has none.
- **Exit status.** `--once` prints one report, with no time in it, and exits with 0 if that has no breach, bad line, held-up file or misnamed file, and otherwise with 1. If it fails on the way, it exits with 2.

The proofs take Linux's word about a file. Where Linux won't say whether another user's file is open, "no writer" is a guess from the changes that the watcher has seen. And a damaged file that ends with an old or stray `END` passes for whole, as "Limits" says.

It isn't proved that the program never panics or runs out of memory. A few indexes and lookups are checked at run time, where only a bug could make them fail.

### The tests in detail

These things are only tested.

- The program finds files and notices changes. It counts a finished upload at once and with no false alarm, waits 250 ms after a removal, tries a held-up file again, ends up with the report that `--once` would give, and stops when the folder is removed or its path leads to another.
- It accepts a file as large as 1 MiB, and works out the offers for one within a minute.
- It matches options to their names, and refuses a wrong option.
- The "Movements counted" line is right. So are the reason that's given for a bad line or a held-up file, the order of those lines, and whether a held-up file's line says that its last complete version counts.
- A comment or a byte order mark doesn't change a bad line's reason, and a comment stays out of the report and the log.
- The log has what it should.

The tests compare the breaches and the offers with slow models, and the whole report with a model while three airlines write, rename, link, remove and abandon their files at once. They change a file during its read, rename one at each point of a check, draw misnamed files and mixed line ends, and compare files with and without their comments and byte order marks. They draw uploads whose closes are slow, removals amid other writers, and changes after which the last report has to match `--once`. They run the real program while six airlines write at once, a writer dies, a file is renamed to and fro, writers flood the folder, the kernel drops events, and the folder is taken away. They check its offers for a full file of 1 MiB. Another user's files are only tested on a simulated disk.
