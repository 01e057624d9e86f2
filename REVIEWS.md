# Reviews

## 2027-01-07, after comments at the end of a line

Two small bugs, both in noticing a change to the folder. No wrong count, breach or offer was found, and no panic.

### What was tried
All of it was on the built program.
- 600 drawn days with comments, ties, limits of 0 and both ends of the day. The breaches, offers and exit status matched a separate model.
- 360 bursts of writing, renaming, linking and removing files under a running watcher. Its last report agreed with `--once` each time, except where an older version rightly counted.
- Odd lines and line ends, a file sent twice in one, UTF-16, wrong options, and files of just 1 MiB and a byte more.
- Links, a mapped file, a swapped file, a restart, a folder that's moved or removed, slow readers of the report and the log, a full disk, and the report written into the folder itself.
- A full file of 58,000 flights, far over its limits and with offers, took 2 s and about 1 GB. Five took 12 s and 4.5 GB. 17,576 airlines, 50,000 misnamed files and 524,000 bad lines each took under a second. The log had each breach's flights in full.

Not tried: another user's files under a watcher that isn't root, and network mounts.

### Bugs
Both have `--hour 1/2/3 --quarter 1/1/2`.

**1. A folder that takes an airline's name is missing from a running watcher's reports.** Start the watcher on `drop`, whose `BA.txt` has `07:00 ARR BA1` and `END`. Then:

    mkdir drop/LH.txt
    printf '07:05 ARR LH1\nEND\n' > drop/LH.txt.part
    mv drop/LH.txt.part drop/LH.txt
    printf '07:00 ARR BA1\nEND\n' > drop/BA.txt

- Right answer: the report has `LH.txt can't be read (it's a folder), so it isn't counted`. README.md says that the report tells of a file that can't be read, and both `--once` and a restart print that line for this same folder.
- What it did: no report came for LH. The one for BA was clean, with just `Movements counted: BA 1` and `Windows over a limit: 0`. The log named only `LH.txt.part`. LH's upload succeeds, since `mv` puts it inside the folder, so nobody hears that it isn't counted.

**2. A watcher on `.` goes on in silence once its empty folder is removed.** In an empty `drop`, start `capacity-watcher .`. From the folder above:

    rm -r drop; mkdir drop
    printf '07:00 ARR BA1\n07:05 ARR BA2\nEND\n' > drop/BA.txt

- Right answer: it exits with 2, as README.md says for a folder that it can't read. It does so if the folder still had a file when it was removed, or was given by its full path. `--once` in the removed folder exits with 2 as well.
- What it did: ten seconds later it was still running, and had printed nothing more. Its last report was clean, while the new `drop` was over its limits. The same happens if the files are removed first and the folder a moment later.

### For the owner to decide
Each of these was seen. README.md or NOTES.md names the first five as limits.
- **An upload that dies can pass for whole.** A file cut at `07:00 ARR BA1`, `END # of the mor` replaced a version that was over its limits, and the report was clean. So was the one after an overwrite without truncating that stopped after one line. A count of movements in `END` would catch the first, and a checksum both.
- **A clean report can leave flights out.** With `07:05 ARR LH1` in `LH.csv`, `--once` exits with 0. A file that's linked in under such a name while it watches, or put in a subfolder such as `KL/KL.txt`, isn't in the log either.
- **Midnight and two codes.** Arrivals at 23:55 and 00:00 pass a limit of 1. One flight in both `BA.txt` and `BAW.txt` breaks it.
- **An offer can put an arrival after its own departure.** With BA2 leaving at 07:30, it printed `Move 07:01 ARR BA2 to 08:00`, with no warning.
- **A rewrite through another hard link is missed if it keeps the size and the time.** The clean report stayed, though the file was now over a limit.
- **Only a carriage return is taken to hide text in a comment.** In `07:00 ARR BA1 # x<U+2028>07:05 ARR BA2`, BA2 is ignored and `--once` exits with 0, though some editors start a new line there too. This belongs with the open question in NOTES.md.
- **One file can hold up every airline for 45 s.** That happened while another program held a write lease on `BA.txt`, as a file server may, and didn't give it up. No report came meanwhile, even for a new `LH.txt`.
- **A plain `cp` often gets a false alarm.** 17 of 100 copies over `BA.txt` first gave a report that it's "still being written". The right one followed by itself.
