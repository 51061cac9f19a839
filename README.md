# erasure

A leveled key-value store that erases records from its files by a deadline, and issues a receipt once
no file holds the record's key or any version of its contents.

An erasure starts as a deletion marker at the top, and has a time allowance at each level. `maintain`
merges files with overdue markers downward, starting with those that clear the most erasures per byte
rewritten. It finishes every erasure that's due, or names each late one and says why.

## Running it
Build it with `stet build -o out/erasure`. With `out/` on your PATH:

    erasure town init --days 30
    erasure town put ann '4 Elm Street'
    printf 'bob\t9 Oak Lane\ncy\t2 Mill Road\n' | erasure town load
    erasure town get ann
    erasure town erase ann            # prints the erasure's number: keep it, as receipts have no keys
    erasure town receipts             # open 1: ..., delayed by 000001.log: ...
    erasure town forecast             # the merges to come, day by day
    erasure town maintain             # run this daily. Nothing is due yet
    erasure town maintain --ahead 30  # do the next 30 days' work now: receipt 1: ..., on time
    erasure town scan                 # bob and cy
    erasure town files                # the levels, with their allowances and files
    erasure town verify               # reads every file, looking for damage

The allowances end 48 hours before the deadline (`init --margin-hours`), so run `maintain` more often
than that. `maintain --budget BYTES` limits how much it rewrites. `erase` with no keys reads them from
standard input, which keeps them out of your shell's history. Each command has a `--help`.

| Exit code | Meaning |
|-|-|
| 1 | No such record or erasure |
| 2 | A bad command line, or a bad line of input |
| 3 | The store couldn't be opened, or a file is damaged or in the way, or the disk failed |
| 4 | `maintain` left erasures late |

A receipt covers the store's folder. It doesn't cover backups, or blocks that the file system has
freed. NOTES.md has that and the other decisions.

On a small test machine, 5 million records (580 MB) loaded in 29 s and 18 MB of memory, and erasing
100,000 of them took 4 s. Every command reads the list of open erasures, at 0.15 s for a million.

## What's proved
- Wherever its marker is, an erasure that's within the margin of its deadline gets a merge planned
  for it. The plan is in order of urgency (due, overdue, crowded), and within the first two, of bytes
  per marker. Which of those a file is labeled, and its counts, are only tested.
- The erasures that a run reports as late include every open one that's due, and none that isn't due.
- Merging two sorted runs keeps every newer entry, keeps an older one unless its key was replaced,
  invents nothing, and has each key once.
- In levels that are in order, the rule for dropping a marker says no while any deeper file's range
  covers its key.
- The sweep never removes a file that's on the list of those in use. Making that list is only tested.

## What's checked on every call
- Before a receipt is written, the folder is swept clean and the files that could hold the key are
  searched again. It's proved that no receipt skips those two steps.
- Before a manifest is saved, its levels are in order, and the open erasures and receipts add up to
  the number that were requested.
- Whatever is read from a file has the right checksum.

## What's only tested
The rest: that the sweep and the search miss nothing, that planned merges are carried out and put the
right entries in the right files, the byte counts, the reasons for lateness, reads, the file formats,
the forecast and the command line. The whole program is compared with a plain model, whose receipts
are checked by searching the disk's raw bytes. Writes and maintenance are tried with kills, power cuts
and disk faults, and pairs of commands are run at once. test/large.sh uses 400,000 records on a real disk.
