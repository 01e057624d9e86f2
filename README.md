# Schedule Drop Capacity Watcher

Watches a folder where airlines drop their schedules for a day. Whenever a complete file lands, it replaces that airline's movements, rechecks every rolling sixty and fifteen minutes, and names the flights that are beyond a limit. It runs on Linux.

## Running it

    stet release -o out/capacity-watcher

    mkdir drop
    printf '07:00 ARR BA1\n07:30 DEP BA2\nEND\n' > drop/BA.txt
    printf '07:58 ARR LH1\nnoon DEP LH2\nEND\n' > drop/LH.txt
    out/capacity-watcher drop --hour 1/2/3 --quarter 1/1/2 2> watcher.log

`--hour` and `--quarter` give the most arrivals, departures and total movements in any sixty and any fifteen minutes. It prints a whole report at the start and after each change, until you stop it:

    Recheck at 2027-01-07T09:00:00.000000Z
    Movements counted: BA 2, LH 1
    LH.txt line 2 isn't counted: the time has to be from 00:00 to 23:59
    60 min 06:59-07:58 arrivals 2, limit 1, beyond it: 07:58 ARR LH1
    60 min 07:00-07:59 arrivals 2, limit 1, beyond it: 07:58 ARR LH1
    Windows over a limit: 2

A window starts at every minute, so each fifteen minutes is checked against its own limit and as part of every hour that encloses it. A window's earliest flights use up its limit, and the rest are beyond it.

Standard error gets a log in JSON lines, with each file, bad line, recheck and breach. With `--once` it prints one report, and exits with 0 if all is well, or with 1 for a breach, a bad line or a schedule that it couldn't use. It exits with 2 for a wrong option, or if it can't read the folder or write its report.

## Schedule files

- A file is named for its airline's IATA or ICAO code, in capitals: `BA.txt`, `U2.txt`, `RYR.txt`. Any other name is ignored, with a warning in the log. Removing a file withdraws its movements.
- Each line is `HH:MM`, `ARR` or `DEP`, and one of that airline's flights, in any order of time. Blank lines and lines that begin with `#` are allowed.
- The last line is `END`. While a file lacks it, is open for writing or can't be read, the airline's last complete version counts, and the report says so.

Upload under another name and rename, or truncate the file and write it, as `cp` does. Don't overwrite it without truncating, as `rsync --inplace` does: the old `END` stays, so a writer that dies leaves a mixture that looks whole. If the file is another user's, Linux won't say whether it's open, and such a mixture can also be read in mid-write.

Run the watcher on the machine whose disk holds the folder, since Linux doesn't report other machines' changes to a network mount.

## What's proved

For any schedules and any limits:

- A window's arrivals, departures or total are found to be a breach if and only if they exceed the limit. If there's no breach, no sixty or fifteen minutes anywhere are over a limit.
- A breach's flights are exactly those beyond the limit, in order of scheduled time.
- A complete file replaces all of its airline's movements and no other's, and a file that's held up changes none.
- No flight's arrival or departure is counted twice.
- Once a file's lines have been parsed, each one before `END` that isn't blank or a comment is either counted or listed as bad under its own number.
- The function that reads schedule files only does so after a check that found no writer.

A few indexes and lookups are checked at run time, where only a bug could make them fail.

## What's only tested

Reading the limits and looking them up, splitting and parsing lines, refusing a file without `END`, telling whether a file has a writer, noticing changes, the order of breaches and of flights in the same minute, and the wording of the report and the log. The tests compare the breaches with a slow model, and run the real program while six airlines write at once, a writer dies, and the kernel drops events.
