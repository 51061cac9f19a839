# erasure

A leveled key-value store that erases records from its files by a deadline, and issues a receipt once
no file holds the record's key or any version of its contents.

An erasure starts as a deletion marker at the top, and has a time allowance at each level. `maintain`
merges files with overdue markers downward, starting with those that clear the most erasures per byte
rewritten. It finishes every erasure that's due, or names each late one and says why.

## Running it
Build it with `stet build -o out/erasure`. With `out/` on your PATH:

    erasure town init --days 30
    erasure town put ann '4 Elm Street'
    printf 'bob\t9 Oak Lane\ncy\t2 Mill Road\n' | erasure town load
    erasure town get ann
    erasure town rename cy cyril      # corrects a key, and isn't an erasure
    erasure town erase ann            # prints the erasure's number: keep it, as receipts have no keys
    erasure town receipts             # open 1: ..., delayed by 000001.log: ...
    erasure town forecast             # the merges to come, day by day
    erasure town maintain             # run this daily. Nothing is due yet
    erasure town maintain --ahead 30  # do the next 30 days' work now: receipt 1: ..., on time
    erasure town scan                 # bob and cyril
    erasure town files                # the levels, with their allowances and files
    erasure town verify               # reads every file, looking for damage

The allowances end 48 hours before the deadline (`init --margin-hours`), so run `maintain` more often
than that, allowing for the time that a run takes. With `--days 1` the margin is cut to 24 hours.
`maintain --budget BYTES` limits how much it rewrites. `erase` with no keys reads them from standard
input, which keeps them out of your shell's history. If the last line has no line feed, it erases
nothing, since a broken pipe may have cut that key short. Each command has a `--help`. In a script,
put `--` before the keys, since a key such as `-h` would only print the help.

| Exit code | Meaning |
|-|-|
| 1 | No such record, erasure or request |
| 2 | A bad command line, a bad line of input, a request's reference or day that can't be used, or a rename to a key that has a record |
| 3 | The store couldn't be opened, or a file is damaged or in the way, a receipt is lost, or the disk failed |
| 4 | `maintain` left erasures late |

A receipt that's dated before its erasure was requested ends `but the clock was wrong` in place of
`on time`, and `maintain` warns when it issues one. Other wrong clocks go unnoticed, so one that's set
back to a time between the request and its deadline can still make a late erasure look on time.

A receipt covers the store's folder. It doesn't cover backups, or blocks that the file system has
freed. NOTES.md has that and the other decisions.

On a small test machine, 5 million records (580 MB) loaded in 29 s and 18 MB of memory, and erasing
100,000 of them took 4 s. Every command reads the list of open erasures, at 0.15 s for a million.
With a million open among those records, `scan` took 2 s and 200 MB, against 0.2 s with none. Loading
5 million more took 16 s and 310 MB, against 14 s. Its merges finished most of those erasures. In a
store where most stayed open throughout, it took 19 s against 12 s.
A request with a million prefixes took 1.5 s among 3 million records.

## Correcting a key
`rename OLD NEW` moves a record to another key in one step, and prints nothing. It takes no erasure
number and earns no receipt, and OLD can be used again at once.

- It exits with 1 if OLD has no record or is being erased, and otherwise with 2 if NEW has a record.
- If NEW is being erased, that erasure is finished first. If it can't be, it exits with 3.
- It rewrites each file that has a version of the record, so that a later receipt for NEW covers those
  too. It exits with 3 if one of them is damaged, or if damage hides either key.

A message says whether OLD or NEW is at fault. Among 3 million records, a rename took about 20 ms.

## A resident's request
`request` erases records as one case, under your own reference, and counts the days from the letter.

    erasure town request DSR-9 --prefixes r/12/ --dry-run  # prints the keys, and changes nothing
    erasure town request DSR-9 --prefixes r/12/ --received 2027-01-04
    erasure town request DSR-9 ann bob     # adds to it. With no keys, it reads them as erase does
    erasure town requests                  # or just some: requests DSR-9 DSR-10
    erasure town receipts --request DSR-9

**Receipts don't cover references.** A reference is kept for good, so don't put a name, a key or a
prefix in one. It has 1 to 40 ASCII letters, digits, dashes, dots or slashes. A new one that's a key
in the store is refused, and with `--prefixes` so is one that any key starts with, since the real
reference was probably left out. Nothing stops one that contains a key, or that's stored as a key later.

- With `--prefixes`, a word matches every key that starts with it, including those being erased, but
  not those stored later. `r/12` also matches `r/123/tax`, so try `--dry-run` first. A prefix isn't kept.
- If a word matches nothing, nothing changes, and it exits with 1 and gives the word's position. If
  damage hides what a prefix matches, it exits with 3. A key that damage hides is erased.
- `--received` is the start of that day in UTC, from 1970 to today, and is otherwise now. An erasure
  that's already open joins the request, keeps its number, and takes the earlier time.
- Using a reference again adds to that request and reopens it. It keeps its time, so leave out
  `--received` or name the same day.
- If less than the margin is left, it warns you to run `maintain` now. The promise covers every
  request that drew no warning.

`request` and `requests` print a line like this, and `maintain` prints it for each late request:

    request DSR-9 is open: received 2027-01-04T00:00:00Z, due by 2027-02-03T00:00:00Z, 1 of 4 gone

It's `open`, or `late` from its deadline on, until every receipt has been issued. Then it's `done`, and
the line goes on with the latest receipt's time and `on time` or `after its deadline`. In place of
`on time` it says `but the clock was wrong` if any of those receipts is dated before the request was
received. If one of them is lost, it's `unproven` instead, and `requests` exits with 3.

Older stores open as they are. Once this version has saved a store's manifest, earlier versions can't
read it.

## When files are lost or mixed up
**An older manifest.** If a log or data file that the manifest names is missing, and the folder also
has one with a number that the manifest hasn't given out, every command changes nothing, names one
file of each kind and exits with 3. Put the right manifest back. If it's already the right one, as
when a file was lost and a merge was killed, restore the missing file or take the newer ones away.

An older manifest or backup that doesn't show both signs is trusted. Erased records can then show
again, and `maintain` may remove newer files. Erasures and requests made since must be made again.

**A damaged data file.** Any command whose merge meets one names it on standard error, once for each
file. If it gets by with other merges, that's only a warning, and the exit code is as usual. Put a good
copy back before an erasure needs that file.

**A data file that's been overwritten.** Before it issues receipts, a run checks each data file's size
and index against the manifest. One that it can't recognize withholds every receipt until it's
restored or taken away, and `maintain` and `receipts` name it. The records are only read where they
may have the key. So a copy can still go unnoticed if it's written among a file's records, leaving
the size and the index as they were. `verify` finds that, unless the checksums were made to match.

**Lost receipts.** Erasures go on finishing if the file `receipts` is removed, cut short or changed.
The run that finds it missing or short issues its receipts and reports a fault. One changed byte costs
at most one run's receipts. `receipts` prints `lost N: its receipt was issued, but can't be read` in
the place of each, and then exits with 3. None is issued again, and `verify` goes on reporting the loss.

**Another store's files.** `init` gives a store a random id, which goes into the checksums of its log
and its receipts. Another store's log is a damaged log: reads and writes exit with 3 and name it, until
you put the right one back or empty it. Another store's receipts can't be read, so this one's show as
`lost N`. Its data files are damaged ones too, and `verify` reports all three. This can't be noticed:
- between stores that an earlier version made. They still work, but never get an id.
- between copies of one store, such as a backup, or the one pair in 4 billion that draws the same id.
- if the other log is empty, or its first write is damaged. It then passes for a log that has lost its
  end, and none of its records are shown.
- if the manifest is the other store's too, since that has the id. Copied in alone, it makes this
  store's files look damaged or missing, but its erasures and requests may be listed, and `maintain`
  may remove files that it doesn't name.

**A log that has lost its end** looks like a crash, and goes unnoticed. Older values can then show again.

## What's proved
Each bold line is a rule from NOTES.md, and only the parts that are listed under it are proved. The
proofs are about one command at a time. They say what it reads, saves and syncs, and they trust the
disk to do that. These are only tested, for every rule:
- what a crash leaves behind
- the bytes of each file, and that reading them gives back all that was written
- that looking up a key gives the right answer, as `get`, `scan` and `rename` need

**A receipt is true.**
- None is written until the folder has been swept with nothing left over, any half-finished write has
  been cut off the log, and a search has ruled out its key. Each data file that's there must also have
  the size and index checksum that the manifest gives it.
- The sweep removes or reports all that the manifest doesn't name, removes nothing that it does name,
  and syncs the folder before the first removal and after the last. That it leaves other people's
  files alone is only tested.
- The search only rules out a key after reading the log and each data file whose range covers it. It
  never rules out one that an unreadable file may hold, or that the manifest gives as the log's first
  or last key.
- The search is for the key, and not the contents. That a renamed record leaves nothing under its
  earlier key is only partly proved: see the rule for renames below.
- A receipt's time is read from the clock as it's written, and it says "on time" only if that's no
  earlier than the request and no later than the deadline. Saving it, reading it back, printing its
  dates and the warning about the clock are only tested.

**Nothing is late in silence.**
- The erasures that a run calls late are just those that are due and have no receipt, as of a time
  that it read after its last merge. (If the manifest can't be replaced, the run stops, and that time
  is from before the merge.) Each has a reason, though what the reason says is only tested.
- `maintain` prints a line for each of them, and ends as late exactly when there's one.
- A run with no budget only gives up on a merge that has failed since the last one that worked,
  unless the manifest couldn't be replaced.

**The promise is kept,** whatever the store's settings.
- A run that has no budget and meets no fault leaves no erasure open that's due, or within the margin
  of its deadline. It only reports a fault if something failed, a receipt was withheld, or the check
  for lost receipts didn't pass.
- So if such runs are no more than the margin apart, one of them finishes the erasure by its deadline.
  That leaves out the time that a run takes, and a request that's entered with less than the margin
  left. That a run ends, and that merges work on a healthy disk, are only tested.

**An erased record never comes back, and nothing else is lost.**
- A merge takes all of its source file, or from the log each key's marker or else its last write. It
  reads every file of the next level that has one of those keys in range.
- Every entry goes into a new file, unless a newer one replaced it, or it's a marker whose key no deeper
  file covers. That marker's erasure then waits for its receipt. Nothing that was replaced goes into a
  new file, and nothing is invented. A marker that's read from a file gets its time from the manifest.
- The new manifest has the new files in place of just those that were read. That a new file's name
  isn't already in use is only tested.
- After a merge, a run saves the newest manifest before it next removes a file, and before it ends,
  unless that save fails.
- An erasure that's merged away gets its receipt and is closed, or else stays open.
- `erase` only turns a key away after a search has ruled it out, and never begins a second erasure for
  a key that has one open. That it prints the right erasure's number for each key is only tested.
- `put` and `load` only write when none of their keys is being erased, and only succeed once what they
  wrote is synced. That they write the records that you gave them is only tested.

**An out-of-date manifest does no harm, if the folder shows that it's out of date.** A store doesn't
open if a file that the manifest names is missing, and another has a number that the manifest hasn't
given out. Any other old manifest is trusted, and can bring erased records back. (Between its pages, a
scan only checks again if the manifest's numbering has moved.) Reading a number from a file's name, and
what the refusal says, are only tested.

**Every erasure is listed exactly once.** The list that `receipts` prints from has each number once.
No open erasure has a receipt there, and one is only called lost if it isn't open and its receipt
wasn't read. Reading the receipts that survive, blanking the rest and printing the list are only tested.

**A request is only called done when every record that it matched has its receipt.**
- The request that's saved has an open erasure for each key that it matched. Entering one takes no
  erasure from any request, and changes no request's time. That other commands leave requests alone is
  only tested.
- It's only done if none of its erasures is open, and each has a receipt from no later than the time
  that it gives. That's only "on time" if it's by the request's own deadline, and no receipt is from
  before the request was received. While an erasure is open, the request is open, or late from that
  deadline on.
- Its counts, the rest of its line, the warning and which requests `maintain` prints are only tested.

**A request is entered in one save, and erases only what it matched.**
- It saves the manifest at most once, and the keys being erased are then the earlier ones and those
  that it matched. A dry run never opens the store to change it, or saves the manifest.
- The keys that it matches are its words, or with `--prefixes` each starts with one of them. That a
  prefix finds every such key, and which requests are refused, are only tested.

**A renamed record is under exactly one key, and a rename never overwrites or changes another.**
- It moves the value that it looked up under OLD, and only after a lookup has found no record under NEW.
  It never moves a record that's being erased, or moves one to a key that's still being erased.
- The move saves the manifest at most once, and changes no request or count of erasures or receipts.
  Finishing an erasure of NEW is a separate step, which comes first.
- Before that save, the log and each data file are either shown not to have OLD, or rewritten. A
  rewritten data file loses OLD or gains NEW, and keeps every other record.
- That a rewritten log loses OLD and keeps the other records is only tested. So is that the saved
  manifest names the new files, and which renames are refused, with their exit codes.

**Overdue markers move first.**
- Every file with a due or overdue marker gets a merge planned, with its true label, count of markers
  and cost. Due merges come first, then overdue ones, then those that `--ahead` brings forward, and
  each in order of their exact bytes per marker.
- A run makes the first merge in its latest plan, passing over only those that have failed or, with a
  budget, that cost more. Keeping to the budget, and merges that just make room, are only tested.

## What's checked on every call
- Whenever a manifest is saved or read, its levels are in order, its bottom level has no marker, and
  the open erasures and receipts add up to the number that were requested.
- Whenever a manifest is saved, no open erasure is due later than a request that it belongs to.
- A data file that's merged is in order, and has the range that the manifest gives it and no marker
  that the manifest doesn't list.
- Whatever is read from a file has the right checksum.

## What's only tested
The rest, including the parts named above, the forecast and the command line.
- The whole program is compared with a plain model under generated settings, and its receipts are
  checked by searching the disk's raw bytes. The model has renames, and requests with their days and
  warnings.
- Merges are made in any order, with awkward keys and large values, and reads are compared with a list.
- Writes, renames, requests and maintenance are tried with kills, power cuts and disk faults, and pairs
  of commands are run at once. Each kind of file is damaged.
- Older manifests are put back, files are copied over data files, the receipts are harmed between
  runs, and the input of `erase` is cut short, each in generated ways. So is each kind of file copied
  in from another store.
- Each command that merges is run with each data file damaged or missing, and has to name just those
  that it meets, once each.
- Several readers and writers take turns, and no change waits for long.
- test/large.sh uses 400,000 records on a real disk, and test/open_erasures.sh checks that open
  erasures at most double the bytes that `load` reads and writes, and triple those of `scan`.
