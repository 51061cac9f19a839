# Notes

## Open questions about the spec
None.

## Rules that must always hold
README.md's limits are the only exceptions to these.

1. **A receipt is true.** When I get one, no file of the store holds that record's key or contents.
   That includes what it had under an earlier key, and a copy of another file that's under a data
   file's name.
2. **Nothing is late in silence.** A maintenance run finishes every erasure that's due, or tells me
   exactly which are late and why.
3. **The promise is kept.** If I run maintenance as often as the margin asks, and nothing is in its
   way, every receipt comes by its deadline. That covers every request that drew no warning.
4. **An erased record never comes back.**
5. **Nothing else is lost.** I read back the last value that I stored, whatever was merged, erased
   beside it or cut short by a crash. A damaged file gives an error, and never a wrong answer, unless
   it's a log that has lost its end.
6. **Overdue markers move first,** and among them the merge that clears most per byte rewritten.
7. **An out-of-date manifest does no harm.** Nothing is removed or overwritten on the word of a
   manifest that the folder shows to be out of date.
8. **Every erasure ends in exactly one receipt, and is listed exactly once,** as open, late, lost or
   with that receipt. A lost one is never issued again.
9. **A request is only called done when every record that it matched has its receipt.** Harm to the
   receipts never loses a request.
10. **No erasure is due later than a request that it belongs to,** wherever its marker is.
11. **A request is entered whole or not at all,** even in a crash, and erases only what it matched.
12. **A renamed record is under exactly one of its two keys,** with its value, even after a crash. A
    rename never overwrites or changes another record.
13. **A store never shows another store's records or receipts as its own.**
14. **Nothing is called "on time" on a date before it was requested.**
15. **No merge meets a damaged file in silence.**

## Other rules
### Settings and time
- A store's settings are fixed by `init`. A day is 24 hours, times are in UTC, and `--days` is at most
  36,500. Its files can only be read by their owner.
- The log is level 0. Each level's allowance is twice the one above, and the bottom level has none.
- `init` warns if it cuts the margin, and `files` shows the cut one. A margin of 0 is accepted, but then
  no schedule of plain runs can be sure to keep the promise.
- An erasure that's dated in the future counts as overdue, since some clock was wrong.

### Erasures and requests
- Receipts and messages never have a key, a prefix, or a hash of one. Nor does a message have a
  reference, which may be a misplaced key. `erase` prints a line for each key, in order.
- While a key's erasure is open, erasing it again gives the same number and deadline, which only a
  request can move. Storing it first finishes the erasure, and is refused if that can't be done.
- Erasing a key that no file holds begins nothing, and exits with 1, so that a typing mistake can't
  earn a receipt. The other keys of that command are still erased, as is one that damage hides.
- A request's new erasures are numbered in the order of their keys' bytes. A key that's stored again
  after its receipt, and is matched again by the same request, counts as a second erasure.
- References are compared exactly, so `dsr-1` isn't `DSR-1`. A new one is checked against the keys being
  erased, the manifest and the files that can be read, so it's accepted if damage hides the only match.
- A request's warning goes by the cut margin and its own deadline. A dry run doesn't give it.
- A request doesn't match a record that only a torn write holds, and unlike `erase`, leaves it there.
  It's removed by the next write or `erase`, and before any receipt.
- `requests` prints nothing if any of the references is unknown, and prints a request once, however
  often it's named. A late request doesn't change its exit code.
- `maintain` prints the late requests after all of the late erasures, in the order they were entered.

### Receipts
- A marker is dropped as soon as no deeper file covers its key, so a receipt may come early. Its time is
  read just before the save of the manifest that issues it.
- Removed files aren't overwritten, since that promises nothing on an SSD or a journaling file system.
- Anything in the folder that isn't the store's withholds all receipts until it's taken away. A file
  that's named like a data file or a log is the store's if the store's numbering has reached it.
- `maintain` only looks at the receipts file, or for unrecognized data files, when it has a receipt to
  issue. Whatever it can't read in the receipts file is then silently replaced with zeros, since that
  may be a copy of a record (rule 1). If the file is there but can't be opened or read at all, it
  withholds every receipt until it's mended or taken away.
- `verify` reports another store's receipts even if this one has issued none. The next run that issues
  a receipt overwrites them.
- `receipts --open` leaves out lost receipts, like all that were issued.

### Merges
- A merge is made whole or not at all, so it moves or delays every marker in its file. Due merges go
  before overdue ones. Those that `--ahead` brings forward are called early, and come after both.
- A budget counts the bytes of the files that are merged, and a merge that doesn't fit is skipped.
- A write that finds the log full runs maintenance first. It may issue receipts without printing them,
  or warning about the clock. If a merge fails, the write still goes ahead, unless the manifest couldn't
  be replaced. `erase` never waits for a merge.
- A command warns of any merge that failed, unless that only lacked space and wasn't needed in the end.
  It leaves out a warning that one of its other messages already has.
- While erasures are open, a write saves its merges several at a time, so it needs spare disk of about
  four times the size of their list. `maintain` saves each merge, and frees its files, before the next.

### Damage
- A data file that's damaged or missing is never given up to meet a deadline. Until a good copy is put
  back, it withholds the receipts whose keys it may hold, and blocks each merge whose range spans it,
  which can delay erasures that aren't in it. A data file never changes, so it can be restored alone.
  The manifest can't.
- `receipts` lists such a file only for the keys that it covers. It lists an unrecognized one, such as
  one that can't be opened, for every open erasure.
- An unreadable log withholds all receipts. Emptying it gives up its writes, which may uncover older
  values. So does losing its end, whether it's cut short or its last write is destroyed along with the
  seal behind it. Neither loses an erasure or a renamed record.
- Damage only stops a prefix if it's in the log, or in a part of a data file that may have a match.
  It's reported ahead of any word that matches nothing.
- A rename is refused with 3 if a damaged file may have a version of the record, or if at every level
  the file whose range covers NEW is damaged. Its rewriting isn't a merge, so it may put NEW beside or
  below a damaged file with no warning.

### Renames
- A rename takes OLD and all of its versions out of the store's files at once. So `erase`, `request`
  and a second `rename` no longer find OLD, and the files that `receipts` lists may have new names. If
  the files that it replaced can't be removed, it warns, and they go at the next maintenance run,
  before any receipt.

### Input, output and taking turns
- Keys and values are any bytes. In `load`, `scan`, a dry run and the input of `erase` and `request`,
  a tab, a line feed, a carriage return and a backslash are written `\t`, `\n`, `\r` and `\\`. A
  byte-order mark is dropped from the start of the input, so one that starts a key or a value is
  written `\uFEFF`.
- Control characters in a file's name are replaced when it's printed, so it can't forge a line.
- If its output is lost, a command exits with 3, though a late `maintain` keeps its 4.
- A command that fails with 3 or is killed may still have made its change. It's safe to run it again.
- A forecast supposes a run now and every 24 hours, and no more writes.
- Reads share the store, and changes take turns. Once a change is waiting, new reads wait behind it.
  Commands wait without limit, even `maintain` behind a suspended one, though it says so after 10 seconds.
- `load` commits about 2 MiB at a time, and `scan` reads about a file at a time. If the list of open
  erasures is larger than that, they take about its size at a time. Other commands can run in between.
