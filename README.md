# erasure

`erasure` is a key-value store for an office that has promised to erase people's records within a set
number of days. An ordinary store only hides a deleted record, which may stay in its files for years.
This one rewrites its files by the deadline, and issues a receipt once none of them holds the record's
key or any version of its contents. If it can't meet a deadline, it says which erasures are late and why.

## A resident's request, from start to finish
Build the program with `stet build -o out/erasure`, and put `out/` on your PATH.

These commands create a store in the folder `town`, load three records, and erase the two that belong
to resident 12, under the case reference DSR-9. The dry run only shows which keys would be erased. Your
dates will differ.

    $ erasure town init --days 30
    $ printf 'r/12/tax\tband A\nr/12/waste\tbin 7\nr/13/tax\tband C\n' | erasure town load
    stored 3 records
    $ erasure town request DSR-9 --prefixes r/12/ --dry-run
    r/12/tax
    r/12/waste
    $ erasure town request DSR-9 --prefixes r/12/
    request DSR-9 is open: received 2027-01-07T21:29:35Z, due by 2027-02-06T21:29:35Z, 0 of 2 gone
    $ erasure town maintain --ahead 30
    merged 000001.log into level 1 (early): 2 markers, 84 bytes
    receipt 1: requested 2027-01-07T21:29:35Z, due by 2027-02-06T21:29:35Z, gone 2027-01-07T21:29:35Z, on time
    receipt 2: requested 2027-01-07T21:29:35Z, due by 2027-02-06T21:29:35Z, gone 2027-01-07T21:29:35Z, on time
    2027-01-07T21:29:35Z: 1 merge, 2 receipts, 0 still open, 0 late
    $ erasure town receipts --request DSR-9
    receipt 1: requested 2027-01-07T21:29:35Z, due by 2027-02-06T21:29:35Z, gone 2027-01-07T21:29:35Z, on time
    receipt 2: requested 2027-01-07T21:29:35Z, due by 2027-02-06T21:29:35Z, gone 2027-01-07T21:29:35Z, on time
    $ erasure town requests
    request DSR-9 is done: received 2027-01-07T21:29:35Z, due by 2027-02-06T21:29:35Z, 2 of 2 gone by 2027-01-07T21:29:35Z, on time

`--ahead 30` does the next 30 days' work at once. In real use, run a plain `erasure town maintain` every
day, and it does each piece of work as that comes due. Read [Limits](#limits) before you rely on a receipt.

## How it works
- A store is a folder. New records go into its **log**, and from there into sorted **data files**, which
  are arranged in **levels**. Each data file covers a range of keys, and ends with an index of them.
  A **merge** rewrites the log or a data file into the level below.
- The **manifest** is the file that lists the store's other files, its requests and its open erasures.
- An **erasure** removes one record, and is known by a number. It's **open** until it has its receipt,
  and **due** from its deadline on. A **request** groups the erasures of one resident's case.
- An erasure hides its record at once behind a **marker**, which merges carry down until no version is
  left. The marker has a time **allowance** at each level, and is **overdue** once that's used up.
  `maintain` merges overdue markers down, starting where it clears the most for each byte rewritten.
- The last allowance ends a **margin** before the deadline. That's 48 hours unless you set
  `init --margin-hours`, and it's cut to the length of the promise if that's shorter. Run `maintain`
  more often than the margin, allowing for the time that a run takes.

## Commands
Each command follows the store's folder, as in `erasure town get r/13/tax`, and has a `--help`. In a
script, put `--` before the keys, since a key such as `-h` would only print the help.

| Command | What it does |
|-|-|
| `put KEY VALUE`, `get KEY` | They store and print one record. |
| `load`, `scan` | They store and print many records, as lines with a key, a tab and a value. |
| `rename OLD NEW` | It corrects a record's key. |
| `request REF KEYS` | It erases records as one case. |
| `erase KEYS` | It erases records outside any case. Keep the numbers that it prints, since receipts have no keys. |
| `maintain` | It makes merges and issues receipts. `--budget BYTES` limits how much it rewrites. |
| `requests` | It shows how far each request has got, or just those that you name. |
| `receipts` | It lists the receipts, and the files that delay each open erasure. |
| `forecast` | It estimates the merges to come, day by day. |
| `files` | It lists the levels, with their allowances and files. |
| `verify` | It reads every file, looking for damage. |

With no keys, `erase` and `request` read them from standard input, which keeps them out of your shell's
history. They erase nothing if the last line has no line feed, since a broken pipe may have cut that key
short. `load` does store such a line.

| Exit code | Meaning |
|-|-|
| 1 | There's no such record, erasure or request. |
| 2 | The command line or a line of input is bad, a request's reference or day can't be used, or a rename's NEW has a record. |
| 3 | The store couldn't be opened, a file is damaged or in the way, a receipt is lost, or the disk failed. |
| 4 | `maintain` left erasures late. |

### More about requests
**A reference is kept for good,** so don't put a name, a key or a prefix in one. It has 1 to 40 ASCII
letters, digits, dashes, dots or slashes. A new one that's a key in the store is refused, and with
`--prefixes` so is one that any key starts with, since the real reference was probably left out.

- With `--prefixes`, a word matches every key that starts with it, including those being erased, but
  not those stored later. `r/12` also matches `r/123/tax`, so try `--dry-run` first. A prefix isn't kept.
- If a word matches nothing, nothing changes, and the command exits with 1 and gives the word's
  position. If damage hides what a prefix matches, it exits with 3. A key that damage hides is erased.
- `--received 2027-01-04` counts the days from when the letter arrived, and not from now. It means the
  start of that day in UTC, from 1970 to today.
- An erasure that's already open joins the request, keeps its number, and takes the earlier time.
- Using a reference again adds to that request and reopens it. It keeps its time, so leave out
  `--received` or name the same day.
- If less than the margin is left, the command warns you to run `maintain` now. The promise covers
  every request that drew no warning.

A request is `open`, or `late` from its deadline on, until every receipt has been issued. Then it's
`done`, with the latest receipt's time. If one of its receipts is lost, it's `unproven` instead of
`done`, and `requests` exits with 3. `maintain` prints the line of each late request.

A receipt, or a request that's done, ends `on time` or `after its deadline`. In place of `on time` it
says `but the clock was wrong` if a receipt is dated before the erasure was requested, or the request
received. `maintain` warns when it issues a receipt that says so.

### Correcting a key
`rename OLD NEW` moves a record to another key in one step, and prints nothing. It takes no erasure
number and earns no receipt, and OLD can be used again at once. A refusal says which key is at fault.

- It exits with 1 if OLD has no record or is being erased, and otherwise with 2 if NEW has a record.
- If NEW is being erased, that erasure is finished first. If it can't be, the rename exits with 3.
- It rewrites each file that has a version of the record, so that a later receipt for NEW covers those
  too. It exits with 3 if one of them is damaged, or if damage hides either key.

## When files are damaged or mixed up
**A data file is damaged.** Any command whose merge meets it names it once on standard error. If the
command gets by with other merges, that's only a warning, and the exit code is as usual. Put a good
copy back before an erasure needs that file.

**A data file has been overwritten.** Before it issues receipts, a run checks each data file's size and
index against the manifest. One that it can't recognize withholds every receipt until it's restored or
taken away, and `maintain` and `receipts` name it.

**The manifest is an older one.** There are two signs of that: a log or data file that it names is
missing, and another has a number that it hasn't given out. If the folder shows both, every command
changes nothing, names one file of each kind and exits with 3. Put the right manifest back. If it's
already the right one, as when a file was lost and a merge was killed, restore the missing file or take
the newer ones away.

**Receipts are lost.** Erasures go on finishing if the file `receipts` is removed, cut short or changed.
The run that finds it missing or short issues its receipts and reports a fault. One changed byte costs
at most one run's receipts. `receipts` prints `lost N: its receipt was issued, but can't be read` in
the place of each, and then exits with 3. None is issued again, and `verify` goes on reporting the loss.

**A file is another store's.** `init` gives a store a random id, which goes into the checksums of its
log and its receipts. Another store's log counts as damaged, so reads and writes exit with 3 and name
it, until you put the right one back or empty it. Another store's receipts can't be read, so this one's
show as `lost N`. Its data files count as damaged too, and `verify` reports all three.

## Limits
### What a receipt doesn't cover
- It covers the store's folder, and not backups, snapshots or blocks that the file system has freed.
- It doesn't cover references. Nothing stops one that contains a key, or that's stored as a key later.
- Loading an old export brings erased records back, with no warning.
- A byte-order mark after the first line of the input is part of the key, as when two exports are
  joined. A request for that key or its prefix then misses the record.
- A wrong clock is only noticed if it dates a receipt before its request. One that's set back to a time
  between the request and its deadline can make a late erasure look on time.

### Harm that goes unnoticed
- An older manifest or backup that doesn't show both signs is trusted. Erased records can then show
  again, and `maintain` may remove newer files. Erasures and requests made since must be made again.
- A log that has lost its end looks like a crash. Older values can then show again.
- Before a receipt, records are only read where they may have the key. So a copy is missed if it's
  written among another file's records, leaving the size and the index as they were. `verify` finds
  that, unless the checksums were made to match.
- Another store's files pass for this one's if the two have the same id. That's so for copies of one
  store, such as a backup, for one pair in 4 billion by chance, and for stores that were created before
  `init` gave out ids. Those still work, but never get an id.
- Another store's log that's empty, or whose first write is damaged, passes for a log that has lost its
  end. None of its records are shown.
- Another store's manifest can't be told from the store's own, since the manifest has the id. Copied in
  alone, it makes this store's files look damaged or missing, but its erasures and requests may be
  listed, and `maintain` may remove files that it doesn't name.

### Surprises in daily use
- A scan isn't a snapshot, since other commands can run between its reads. It may show a record that's
  renamed meanwhile under both keys or neither.
- Piping `scan` into `load` on the same store, under later keys, keeps growing it, since the scan keeps
  finding the new records.
- The forecast counts receipts that are being withheld.
- A budget doesn't favor an erasure that's close to its deadline. So a tight one can make an erasure
  late that another order would have finished in time.
- A store still opens after you upgrade the program, but you may not be able to go back. A build from
  before stores had ids can't read a manifest that a later build has saved.

### Speed and memory
These figures are from single runs on a small test machine.
- Five million records (580 MB) loaded in 29 s and 18 MB of memory, and erasing 100,000 of them took 4 s.
  Among 3 million records, a request with a million prefixes took 1.5 s, and a rename about 20 ms.
- Every command reads the list of open erasures, which takes 0.15 s for a million. With a million open
  among 5 million records, `scan` took 2 s and 200 MB, against 0.2 s with none. Loading 5 million more
  took 16 s and 310 MB, against 14 s. Its merges finished most of those erasures. In a store where most
  stayed open throughout, it took 19 s against 12 s.
- Many renames to scattered keys grow one data file until the next `maintain`. After 1,200 renames of
  200 KB records, it had 199 MB, and each took 370 ms.
- A damaged file at level 1 makes a large load crawl, and the log grow. Reloading 5 million records
  hadn't finished after 400 s, and used 1 GB of memory.

## What's proved and what's only tested
Of each rule, just the middle column is proved. The proofs are about one command at a time, and
trust the disk to read, save and sync as it's asked. For every rule, only tests cover what a crash
leaves behind, that a file's bytes read back as written, and that looking up a key gives the right answer.

| Rule | Proved | Only tested |
|-|-|-|
| A receipt is true. | None is written until the folder has no leftover or unrecognized file, the log has no half-finished write, and a search has ruled out the key in the log and in each data file whose range covers it. It only says "on time" if it's dated from the request to the deadline. | The search is for the key, so only tests show that the contents are gone. They also cover saving receipts, printing their dates and warning about the clock. |
| Nothing is late in silence. | A run calls late just the open erasures that were due when it last looked for work, and gives each a reason. `maintain` prints them all, and ends as late exactly when there's one. | Tests cover what the reasons say. |
| The promise is kept. | A run with no budget and no fault leaves nothing open that's due or within the margin of it. So such runs meet every deadline if they're at most a margin apart, leaving out the time that they take and requests entered with less than the margin left. | Tests show that a run ends, and that merges work on a healthy disk. |
| An erased record never comes back, and nothing else is lost. | A merge keeps just the newest entry for each key, and only drops a marker whose key no deeper file covers. That erasure then gets its receipt or stays open. `put` and `load` never write a key that's being erased, and only succeed once their write is synced. | Tests show that a new file's name is unused, that `put` and `load` write what you gave them, and that `erase` prints the right numbers. |
| An out-of-date manifest does no harm. | A store doesn't open if its folder shows both signs. A scan only checks again if the manifest's numbering has moved. | Tests cover reading a number from a file's name, and the message. |
| Every erasure is listed once. | The full list that `receipts` selects from has each number once, and never gives an open erasure a receipt or calls it lost. | Tests cover reading the receipts that survive, and selecting and printing the lines. |
| A request erases what it matched, and is only done when that's gone. | It's entered in one save, with an open erasure for each matched key, and begins no other. A dry run never opens the store to change it. It's only done once each of its erasures has a receipt. | Tests show that a prefix finds every key, and that other commands leave requests alone. They also cover the refusals, the counts and the warning. |
| A rename loses and overwrites nothing. | It moves the value that it found under OLD in one save, and only once it has found no record under NEW and neither key is being erased. A data file that it rewrites keeps every other record. | Tests cover the rewritten log, that the manifest names the new files, and the refusals. |
| Overdue markers move first. | Due merges are planned first, then overdue ones, then those that `--ahead` brings forward, each in order of bytes per marker. A run only passes over one that has failed or, with a budget, costs more. | Tests cover keeping to the budget, and merges that just make room. |

Some rules are checked on every call instead:
- Whatever is read from a file has the right checksum, and a data file that's merged is in order, with
  the range that the manifest gives it and no marker that the manifest doesn't list.
- A manifest that's saved or read has its levels in order, no marker at the bottom, and erasures that add
  up. In one that's saved, no open erasure is due later than a request that it belongs to.

Take everything else as only tested, including the forecast and the command line. The tests compare the
whole program with a plain model, and check its receipts by searching the disk's raw bytes. They also
try kills, power cuts, disk faults, damaged and mixed-up files, and commands that run at once. The
scripts in test/ use a real disk, with up to a million records. To check it all, run
`stet prove --thorough` and then `stet test --thorough --scripts`.

NOTES.md has the rules that must always hold, and the finer points of each command.
