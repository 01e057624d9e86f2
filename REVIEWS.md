# Reviews

## 2027-01-07, after comments at the end of a line

Two small bugs, both in noticing a change to the folder. No wrong count, breach or offer was found, and no panic.

### What was tried
All of it was on the built program.
- 600 drawn days with comments, ties, limits of 0 and both ends of the day. The breaches, offers and exit status matched a separate model.
- 360 bursts of writing, renaming, linking and removing files under a running watcher. Its last report agreed with `--once` each time, except where an older version rightly counted.
- Odd lines and line ends, a file sent twice in one, UTF-16, wrong options, and files of just 1 MiB and a byte more.
- Links, a mapped file, a swapped file, a restart, a folder that's moved or removed, slow readers of the report and the log, a full disk, and the report written into the folder itself.
- A full file of 58,000 flights, far over its limits and with offers, took 2 s and about 1 GB. Five took 12 s and 4.5 GB. 17,576 airlines, 50,000 misnamed files and 524,000 bad lines each took under a second. The log had each breach's flights in full.

Not tried: another user's files under a watcher that isn't root, and network mounts.

### Bugs
Both have `--hour 1/2/3 --quarter 1/1/2`.

**1. A folder that takes an airline's name is missing from a running watcher's reports.** Start the watcher on `drop`, whose `BA.txt` has `07:00 ARR BA1` and `END`. Then:

    mkdir drop/LH.txt
    printf '07:05 ARR LH1\nEND\n' > drop/LH.txt.part
    mv drop/LH.txt.part drop/LH.txt
    printf '07:00 ARR BA1\nEND\n' > drop/BA.txt

- Right answer: the report has `LH.txt can't be read (it's a folder), so it isn't counted`. README.md says that the report tells of a file that can't be read, and both `--once` and a restart print that line for this same folder.
- What it did: no report came for LH. The one for BA was clean, with just `Movements counted: BA 1` and `Windows over a limit: 0`. The log named only `LH.txt.part`. LH's upload succeeds, since `mv` puts it inside the folder, so nobody hears that it isn't counted.

**2. A watcher on `.` goes on in silence once its empty folder is removed.** In an empty `drop`, start `capacity-watcher .`. From the folder above:

    rm -r drop; mkdir drop
    printf '07:00 ARR BA1\n07:05 ARR BA2\nEND\n' > drop/BA.txt

- Right answer: it exits with 2, as README.md says for a folder that it can't read. It does so if the folder still had a file when it was removed, or was given by its full path. `--once` in the removed folder exits with 2 as well.
- What it did: ten seconds later it was still running, and had printed nothing more. Its last report was clean, while the new `drop` was over its limits. The same happens if the files are removed first and the folder a moment later.

### For the owner to decide
Each of these was seen. README.md or NOTES.md names the first five as limits.
- **An upload that dies can pass for whole.** A file cut at `07:00 ARR BA1`, `END # of the mor` replaced a version that was over its limits, and the report was clean. So was the one after an overwrite without truncating that stopped after one line. A count of movements in `END` would catch the first, and a checksum both.
- **A clean report can leave flights out.** With `07:05 ARR LH1` in `LH.csv`, `--once` exits with 0. A file that's linked in under such a name while it watches, or put in a subfolder such as `KL/KL.txt`, isn't in the log either.
- **Midnight and two codes.** Arrivals at 23:55 and 00:00 pass a limit of 1. One flight in both `BA.txt` and `BAW.txt` breaks it.
- **An offer can put an arrival after its own departure.** With BA2 leaving at 07:30, it printed `Move 07:01 ARR BA2 to 08:00`, with no warning.
- **A rewrite through another hard link is missed if it keeps the size and the time.** The clean report stayed, though the file was now over a limit.
- **Only a carriage return is taken to hide text in a comment.** In `07:00 ARR BA1 # x<U+2028>07:05 ARR BA2`, BA2 is ignored and `--once` exits with 0, though some editors start a new line there too. This belongs with the open question in NOTES.md.
- **One file can hold up every airline for 45 s.** That happened while another program held a write lease on `BA.txt`, as a file server may, and didn't give it up. No report came meanwhile, even for a new `LH.txt`.
- **A plain `cp` often gets a false alarm.** 17 of 100 copies over `BA.txt` first gave a report that it's "still being written". The right one followed by itself.

## 2027-01-07, a second look at the same code

Three more small bugs, all in the timing of a running watcher. No wrong count, breach or offer was found for the files that it had read, and no panic. The code hasn't changed, so the two bugs above are still open.

### What was tried
All of it was on the built program, and was chosen to miss what the first review tried.
- Another user's files, with the watcher run by `setpriv --bounding-set=-lease`, so that Linux wouldn't say whether they were open. They were uploaded in 19 ways, with `cp`, `mv`, `scp`, `tar`, `install`, `curl` and editors among them. Then files and folders that it had no right to read.
- One upload hard on the heels of another, `--once` during an upload, and changes while other writers flood the folder.
- 16 ways to spell the folder's path, links to it that are remade, odd names in the log, and file times from the earliest possible to the latest.
- Signals at each stage of a check, closed outputs, and the report and log sharing one slow pipe, socket or terminal.
- 4,000 uploads to a day of 1,600 movements, with offers. Memory stayed under 10 MB, no file was left open, and it then sat idle. A folder of 200,000 other files took 0.6 s.

Not tried: a watcher that really runs as another user, and network mounts.

### Bugs
All have `--hour 1/2/3 --quarter 1/1/2`, and begin with a watcher on `drop`, whose `BA.txt` has `07:00 ARR BA1` and `END`.

**1. A complete version can be lost if the next upload dies soon after it.** It's a race, which came in 3 of 150 tries, and in 1 of 150 with `sleep 0.1`.

    printf '07:00 ARR BA1\n07:05 ARR BA2\nEND\n' > v2
    cp v2 drop/BA.txt; sleep 0.2; head -1 v2 > drop/BA.txt

- Right answer: `BA 2` and 65 windows over a limit, with the line that `BA.txt` lacks `END`. The new version lay whole and closed for 200 ms. NOTES.md says that a closed file is read at once and that every complete file gets a recheck, and README.md says that the last complete version counts.
- What it did: it gave the false "still being written" of the review above, and the right report never followed. It was left at `BA 1` and `Windows over a limit: 0`, with `BA.txt doesn't end with END, so its last complete version counts`. The version that counted was the one before that.

**2. A removed file goes on counting for as long as other writers flood the folder.** It came in 3 of 3 tries on four cores. Two writers weren't enough, nor three with `bs=512`.

    printf '07:05 ARR LH1\nEND\n' > drop/LH.txt
    for n in 1 2 3; do timeout 10 dd if=/dev/zero of=drop/$n.part bs=16 & done
    sleep 1; rm drop/LH.txt

- Right answer: a clean report without LH after about 250 ms, as NOTES.md says of a removal. Under a like flood, a new `BA.txt` and a misnamed file were each reported within 0.3 s.
- What it did: it printed several new reports a second, and each still counted `LH 1`, with no warning. The log went on naming LH1 as beyond a limit. LH was withdrawn after 9 s, once the writers had stopped.

**3. Removing the folder's only file takes longer than 250 ms to count.**

    rm drop/BA.txt; sleep 0.4; printf '07:' > drop/BA.txt

- Right answer: BA is withdrawn, and the new file "isn't counted", since the name was free for over 250 ms. That's what it does if the folder has another file, or after `sleep 0.6`.
- What it did: the removed version still counted, as the "last complete version".

### For the owner to decide
Each of these was seen. README.md or NOTES.md names the first four, in part.
- **`scp` overwrites without truncating.** README.md warns of that, but names only `rsync --inplace`, and an airline would take `scp` to be like `cp`. An upload of 700 flights to OpenSSH 9.2's `scp -t` was cut after 18,000 of its 21,704 bytes. That left 529 new lines and then the old ones. The report was clean and `--once` exited with 0, though the whole upload had 75 windows over a limit.
- **With another user's files, a mixture can count in mid-write.** While a file was being overwritten in place, `--once` reported 75 windows that neither version had, with no warning. So did a running watcher, once a second program opened the file for writing and closed it.
- **An upload that then sets only the file's modification time may never count,** if the file is another user's. In 2 of 3 tries with the two calls back to back, the older version stayed, "still being written". With `cp` and then `touch -c -m`, the new one was read first in all 30.
- **A newcomer can push out a flight that was there first.** LH had 07:00 to itself until AA filed for the same minute. LH1 was then the one to move, by 60 minutes, since ties go by airline code.
- **`--once` can exit with 0 while a file is being replaced.** `install` removes the old file and then writes the new one. With that running in a loop, 6 of 1,000 checks passed a day that was over its limits in every version. NOTES.md's wait of 250 ms can't help if the name is free when the folder is listed. Renaming into place was right in all 2,000 checks.
- **A bad line's number may be from a version that's gone.** An airline mended line 1 and left out `END`. The report rightly held the file up, but still listed line 1, without saying that it meant the older version.
- **A byte order mark is only ignored at the very start,** though NOTES.md doesn't say so. With a comment line put in front of an exported file, `07:00 ARR BA1` was refused with "the time has to be from 00:00 to 23:59", and nothing that an editor shows is wrong.
