# Reviews

## 2027-01-07, at 2ffa646 (after `rename`)
Two bugs, both of speed. I found no lost record, wrong answer, false receipt or panic, apart from the
gaps that README.md and NOTES.md already name.

**Tried,** with the built program:
- About 600 random stores of 120 commands each, against a separate model, with a search of the raw
  files at each receipt. Over 3,000 renames were killed or given a disk error at a system call.
- Four processes renaming and maintaining at once, a scan that overlaps a rename, and a held lock.
- Empty, dashed and non-UTF-8 keys, nearly every Unicode character, closed streams, and keys in the
  wrong place on the command line.
- Links, a pipe, folders and a second store in the store's folder. Damaged, cut and restored files.
- 10 million records with a million erasures open, and 2,000 renames of large records.

Power cuts weren't tried, and time was only moved by `--received`. The timings are single runs.

### Bug 1. Renames grow one data file without limit, so each is slower than the last
**Input.** In a store made by `init --days 30`, load 2,000 records of 200,000 bytes each, such as scanned
letters, under `tmp-00000` to `tmp-01999`. Then give each its case number, with no other command between:

    ids = random.Random(1).sample(range(10**6), 2000)
    for i in range(2000): run("db", "rename", "tmp-%05d" % i, "case-%06d" % ids[i])

**Right answer.** Under a minute, with no file much over `--file-size`, which `init --help` calls the
size at which a data file is full (2 MiB here). With the new keys in ascending order, the same job takes
42 s, at 21 ms a rename, and the largest file has 2.2 MB.

**What it did.** I stopped it after 550 s, with 1,840 done. A rename took 59 ms over the first 200, and
532 ms over the last full 200. One data file had 302 MB, and a rename within it took 1.5 s and 584 MB of
memory. After erasing a record in that file, `maintain --ahead 30 --budget 100000000` couldn't finish
that one erasure. A plain `maintain` brings the files back to their size.

### Bug 2. With many erasures open, `load` and `scan` are many times slower
**Input.** In a store made by `init --days 30`, load 5 million records (`resident-0000000` and so on, with
100-byte values, in a scattered order). Erase every fifth one. Before the next `maintain`, run `scan`,
and then `load` 5 million more under other keys (`visitor-0000000` and so on).

**Right answer.** About the usual time. README.md gives the cost as "Every command reads the list of
open erasures, at 0.15 s for a million", and `get` does take 0.09 s. If `maintain --ahead 30` finishes
the erasures first, the same `scan` takes 0.7 s, and the same `load` 39 s.

**What it did.** `scan` took 32 s, and `load` took 201 s. A second `scan`, after that load, took 20 s.

### For the owner to decide
I saw each of these. All but the last are in README.md or NOTES.md, and could still hurt a user.
1. **An older manifest can undo an erasure in silence.** Copy `manifest`, run `request DSR-1 ann`, and
   put the copy back. `get ann` prints the record, the request is gone, and `verify` says that every file
   is intact. Copying a whole backup over the folder also undid an erasure that had its receipt, and
   `receipt 1` was then issued again, for another record.
2. **A log can lose its writes in silence.** After `put ann old`, `put ann new` and cutting 20 bytes off
   the log, `get ann` prints `old`. With the whole log replaced by random bytes, `scan` prints nothing
   and exits with 0. Both times, `verify` says that every file is intact.
3. **A receipt can come while a damaged file has the record.** I copied 100 bytes of one data file into
   the middle of another, and erased that record. It got its receipt with the copy still there. Only
   `verify` showed the damage.
4. **A scan can leave out a record that's renamed meanwhile,** and gives no warning. With 100,000
   records, I stalled a scan and ran `rename r090000 a`. The output had neither key. That matters if
   `scan` is used for backups.
5. **One damaged file can make unrelated erasures late, and `receipts` doesn't name it.** With a byte
   changed in the file for `r050000`, the erasures of `r000001` and `r099999` were both late. Only
   `maintain` named that file.
6. **A rename is refused for damage that hides neither key.** With a byte changed far from OLD in its
   file, `get` works and `rename` exits with 3. This is the open question in NOTES.md.
7. **A budget can pass over the erasure that's due first.** `maintain --budget 150000` finished two
   that were due in 31 hours, put off one that was due in 7, and exited with 0.
8. **`rename bob -h` and `erase bob -h` print the help and exit with 0,** and change nothing. A script
   that leaves out `--` would take that for success.
9. **A reference can keep a key on disk.** After `request DSR-ann ann` has its receipt, the manifest
   still has `ann`.
10. **Someone else's file with the store's next number is overwritten.** A `000002.log` that I put in a
    new store was replaced by a rename, with no message.
11. **`maintain` waits without limit behind a held lock.** It says so after 10 s.
12. **`load` stores a last line that was cut short,** where `erase` refuses one. `printf 'ann\t4 El'`
    replaced `4 Elm Street`, and exited with 0. The given examples load such a line, so it looks meant.
