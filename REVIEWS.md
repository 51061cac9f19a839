# Reviews

## 2027-01-07, at 2ffa646 (after `rename`)
Two bugs, both of speed. I found no lost record, wrong answer, false receipt or panic, apart from the
gaps that README.md and NOTES.md already name.

**Tried,** with the built program:
- About 600 random stores of 120 commands each, against a separate model, with a search of the raw
  files at each receipt. Over 3,000 renames were killed or given a disk error at a system call.
- Four processes renaming and maintaining at once, a scan that overlaps a rename, and a held lock.
- Empty, dashed and non-UTF-8 keys, nearly every Unicode character, closed streams, and keys in the
  wrong place on the command line.
- Links, a pipe, folders and a second store in the store's folder. Damaged, cut and restored files.
- 10 million records with a million erasures open, and 2,000 renames of large records.

Power cuts weren't tried, and time was only moved by `--received`. The timings are single runs.

### Bug 1. Renames grow one data file without limit, so each is slower than the last
**Input.** In a store made by `init --days 30`, load 2,000 records of 200,000 bytes each, such as scanned
letters, under `tmp-00000` to `tmp-01999`. Then give each its case number, with no other command between:

    ids = random.Random(1).sample(range(10**6), 2000)
    for i in range(2000): run("db", "rename", "tmp-%05d" % i, "case-%06d" % ids[i])

**Right answer.** Under a minute, with no file much over `--file-size`, which `init --help` calls the
size at which a data file is full (2 MiB here). With the new keys in ascending order, the same job takes
42 s, at 21 ms a rename, and the largest file has 2.2 MB.

**What it did.** I stopped it after 550 s, with 1,840 done. A rename took 59 ms over the first 200, and
532 ms over the last full 200. One data file had 302 MB, and a rename within it took 1.5 s and 584 MB of
memory. After erasing a record in that file, `maintain --ahead 30 --budget 100000000` couldn't finish
that one erasure. A plain `maintain` brings the files back to their size.

### Bug 2. With many erasures open, `load` and `scan` are many times slower
**Input.** In a store made by `init --days 30`, load 5 million records (`resident-0000000` and so on, with
100-byte values, in a scattered order). Erase every fifth one. Before the next `maintain`, run `scan`,
and then `load` 5 million more under other keys (`visitor-0000000` and so on).

**Right answer.** About the usual time. README.md gives the cost as "Every command reads the list of
open erasures, at 0.15 s for a million", and `get` does take 0.09 s. If `maintain --ahead 30` finishes
the erasures first, the same `scan` takes 0.7 s, and the same `load` 39 s.

**What it did.** `scan` took 32 s, and `load` took 201 s. A second `scan`, after that load, took 20 s.

### For the owner to decide
I saw each of these. All but the last are in README.md or NOTES.md, and could still hurt a user.
1. **An older manifest can undo an erasure in silence.** Copy `manifest`, run `request DSR-1 ann`, and
   put the copy back. `get ann` prints the record, the request is gone, and `verify` says that every file
   is intact. Copying a whole backup over the folder also undid an erasure that had its receipt, and
   `receipt 1` was then issued again, for another record.
2. **A log can lose its writes in silence.** After `put ann old`, `put ann new` and cutting 20 bytes off
   the log, `get ann` prints `old`. With the whole log replaced by random bytes, `scan` prints nothing
   and exits with 0. Both times, `verify` says that every file is intact.
3. **A receipt can come while a damaged file has the record.** I copied 100 bytes of one data file into
   the middle of another, and erased that record. It got its receipt with the copy still there. Only
   `verify` showed the damage.
4. **A scan can leave out a record that's renamed meanwhile,** and gives no warning. With 100,000
   records, I stalled a scan and ran `rename r090000 a`. The output had neither key. That matters if
   `scan` is used for backups.
5. **One damaged file can make unrelated erasures late, and `receipts` doesn't name it.** With a byte
   changed in the file for `r050000`, the erasures of `r000001` and `r099999` were both late. Only
   `maintain` named that file.
6. **A rename is refused for damage that hides neither key.** With a byte changed far from OLD in its
   file, `get` works and `rename` exits with 3. This is the open question in NOTES.md.
7. **A budget can pass over the erasure that's due first.** `maintain --budget 150000` finished two
   that were due in 31 hours, put off one that was due in 7, and exited with 0.
8. **`rename bob -h` and `erase bob -h` print the help and exit with 0,** and change nothing. A script
   that leaves out `--` would take that for success.
9. **A reference can keep a key on disk.** After `request DSR-ann ann` has its receipt, the manifest
   still has `ann`.
10. **Someone else's file with the store's next number is overwritten.** A `000002.log` that I put in a
    new store was replaced by a rename, with no message.
11. **`maintain` waits without limit behind a held lock.** It says so after 10 s.
12. **`load` stores a last line that was cut short,** where `erase` refuses one. `printf 'ann\t4 El'`
    replaced `4 Elm Street`, and exited with 0. The given examples load such a line, so it looks meant.

## 2027-01-07, at 0deece4 (a second look at the same code)
Three bugs, and each needs a file that's damaged or mixed up. With healthy files I found no lost record,
false receipt or panic. I didn't retry what the review above lists, and no code has changed since.

**Tried,** with the built program:
- A moved clock, by answering its system calls: two to five years of daily use in four stores, and about
  220 random stores against a separate model, with time going forward and back. I checked the list of
  late erasures at each run, and searched the raw files at each receipt.
- About 470 more such stores, in which over 8,000 runs of `maintain`, `load`, `erase` and `request` were
  killed or failed on a disk error.
- The forecast against 31 real daily runs, with 1 to a million erasures among 5 million records. Its
  total bytes were from 2% too low to 42% too high.
- Commands during one and three loads (none waited over 1.5 s), and the program piped into itself.
- Five unusual settings of `init`, a 500 MB value, a million late erasures, and loads with a damaged
  file at each of levels 1 to 3.

Power cuts weren't tried. I only read the order of writes and syncs in a trace, and saw nothing wrong.

### Bug 1. Another store's log or receipts are taken for this store's
**Input.** Make the stores `a` and `b` with `init --days 30`, and restore a file into the wrong one:

    erasure a put ann mine; erasure b put ann theirs; erasure b put zed z
    cp b/000001.log a/; erasure a scan; erasure a verify

Or, in two new stores:

    erasure a put ann 1; erasure a request L ann --received 2020-01-01; erasure a maintain --ahead 30
    erasure b put bob 1; erasure b erase bob; erasure b maintain --ahead 30
    cp b/receipts a/; erasure a receipts; erasure a verify

**Right answer.** An error, and `lost 1` for the receipt. Rule 5 in NOTES.md allows no wrong answer
except from a log that has lost its end, and README.md says that a changed receipts file gives `lost`.

**What it did.** `scan` printed `ann theirs` and `zed z`, which were never stored in `a`. Receipt 1, which
had been issued as "due by 2020-01-31 ... after its deadline", became "due by 2027-02-06 ... on time".
Both exited with 0, and both times `verify` said that every file is intact.

### Bug 2. A load can run into a damaged file again and again, and never say so
**Input.** In a store made by `init --days 30`, load 500,000 records: for each `i`, the key
`"resident-%07d" % (i * 1000003 % 500000)` and a 100-byte value. Change byte 5000 of the first file that
`files` lists at level 2 (`000136.data`). Run the same `load` again, and then `maintain`.

**Right answer.** A warning that names the file. NOTES.md says "If a merge fails, the write still goes
ahead with a warning", and the officer needs it while there's still time to restore a good copy.

**What it did.** A trace shows that the load read the damaged file 15 times. It printed only
`stored 500,000 records`, and exited with 0. The `maintain` gave no warning either. A later,
backdated request for `resident-0000001` couldn't be finished because of that file. With
5 million records, a load read such a file 587 times in silence. `verify` does find the damage.

### Bug 3. With one damaged file at level 1, a load takes minutes
**Input.** Load 5 million records in the same way. Change byte 5000 of the third file at level 1
(`004416.data`, which has 3,585 records), and run the same `load` again.

**Right answer.** About the usual time, with the warning, or else a quick refusal. Without the damage
that load took 16 s, or 51 s when the disk was busy.

**What it did.** It took 207 s and 251 s in two tries, used 1.2 GB of memory where README.md gives 18 MB,
and printed the same warning 278 times. The log grew to 597 MB. After that a `put` took 1.3 s in place
of 0.01 s, and a scan of a million records far from the damage took 21 s in place of 0.2 s. Nothing was
lost, and restoring the file and running `maintain` mended it.

### For the owner to decide
I saw each of these. NOTES.md or README.md allows them, but they could hurt a user.
1. **A wrong clock turns a late erasure into one that's on time, for good.** I entered a request that was
   due by 2026-01-31, and ran `maintain` with the clock in 1970, as after a flat battery. The receipt says
   "requested 2026-01-01 ... gone 1970-01-01T00:16:40Z, on time". There was no warning, and with the clock
   put right, `requests` still says "on time".
2. **Piping `scan` into `load` can fill the disk.** With 100,000 records (12 MB), I ran
   `erasure db scan | sed 's|^|v2/|' | erasure db load`. The scan kept finding the new keys. When I stopped
   it after 30 s, the store had 9 million records and 2.2 GB, and each copy needs its own erasure.
3. **Loading an old export brings back a record that's being erased, with no warning.** Export `ann` with
   `scan`, run `request DSR-1 ann`, and load the export. `requests` then says "done ... on time", and
   `get ann` prints the same value as before.
4. **The forecast counts receipts that are being withheld.** With a `notes.txt` in the folder and an
   erasure already late because of it, `forecast` said "finishing 1 of 1 open erasure". Before the marker
   was merged away, none of `forecast`, `receipts`, `maintain` and `verify` mentioned that file.
5. **A byte-order mark after the first line becomes part of a key,** as when two Windows exports are
   joined with `cat`. `request D --prefixes r/12/` then missed that record, `r/12/b`, and exited with 0.
