# Notes

## Open questions about the spec
None.

## Rules that must always hold
1. **A receipt is true.** When I get one, no file of the store holds that record's key or contents.
   That includes what it had under an earlier key, and a copy of another file that's under a data
   file's name. It doesn't include what I wrote in a request's reference, which is kept for good.
2. **Nothing is late in silence.** A maintenance run finishes every erasure that's due, or tells me
   exactly which are late and why.
3. **The promise is kept.** If I run maintenance as often as the margin asks, and nothing is in its
   way, every receipt comes by its deadline. That covers every request that drew no warning.
4. **An erased record never comes back,** and every erasure ends in exactly one receipt. A lost one
   is never issued again.
5. **Nothing else is lost.** I read back the last value that I stored, whatever was merged, erased
   beside it or cut short by a crash. A damaged file gives an error, and never a wrong answer, with
   one exception: **a log that has lost its end goes unnoticed.** If it's cut short, or its last write
   is destroyed along with the seal behind it, that looks like a crash. The writes there are lost, and
   older values show again with no error. No erasure is lost.
6. **Overdue markers move first,** and among them the merge that clears most per byte rewritten.
7. **An out-of-date manifest does no harm.** Nothing is removed or overwritten on the word of a
   manifest that the folder shows to be out of date.
8. **Every erasure is listed exactly once,** as open, late, lost or with its receipt.
9. **A request is only called done when every record that it matched has its receipt.** Harm to the
   receipts never loses a request.
10. **No erasure is due later than a request that it belongs to,** wherever its marker is.
11. **A request is entered whole or not at all,** even in a crash, and erases only what it matched.
12. **A renamed record is under exactly one of its two keys,** with its value, even after a crash.
13. **A rename never overwrites or changes another record.**
14. **A store never shows another store's records or receipts as its own,** within README.md's limits.
15. **Nothing is called "on time" on a date before it was requested.**
16. **No merge meets a damaged file in silence.**

## Other rules
- A store's settings are fixed by `init`. A day is 24 hours, times are in UTC, and `--days` is at most
  36,500. Its files can only be read by their owner.
- The log is level 0. Each level's allowance is twice the one above, and the bottom level has none.
- A margin that's longer than the promise is cut to the promise's length, since an erasure could
  otherwise begin and expire between two runs. `init` warns of that, and `files` shows the cut margin.
- A margin of 0 is accepted, but then no schedule of plain runs can be sure to keep the promise.
- An erasure is due from its deadline on. A receipt that's issued later says "after its deadline".
- A receipt covers the files in the store's folder, and not freed blocks, snapshots or backups. Removed
  files aren't overwritten, since that promises nothing on an SSD or a journaling file system.
- A receipt's time is read just before the save of the manifest that issues it.
- `maintain` only looks at the receipts file when it has a receipt to issue. It reports one that's
  missing or short, and leaves other damage to `receipts` and `verify`.
- Before receipts are added to that file, whatever can't be read in it is replaced with zeros, since
  it may be a copy of a record (rule 1). For the same reason, if the file is there but can't be opened
  or read at all, it withholds every receipt until that's mended or it's taken away.
- `verify` reports another store's receipts even if this one has issued none. They can't be read here,
  so the next run that issues a receipt overwrites them.
- `receipts --open` leaves out lost receipts, like all that were issued.
- A marker is dropped as soon as no deeper file covers its key, so a receipt may come early.
- An erasure that's dated in the future counts as overdue, since some clock was wrong. Its receipt
  then says "but the clock was wrong". Only `maintain` warns of that, and not a write that issues one.
- Receipts and messages never have a key, a prefix, or a hash of one. Nor does a message have a
  reference, which may be a misplaced key. `erase` prints a line for each key, in order, and that's the
  only link between a key and its erasure's number.
- Erasing a key again while its erasure is open gives the same number and deadline. Only a request
  moves a deadline, and only to an earlier time.
- Storing a key while its erasure is open first finishes the erasure, and is refused if that can't be
  done.
- Erasing a key that no file holds begins nothing, and exits with 1, so that a typing mistake can't
  earn a receipt. The other keys of that command are still erased. If damage hides whether the key is
  there, the erasure is begun.
- A request's new erasures are numbered in the order of their keys' bytes. A key that's stored again
  after its receipt, and is matched again by the same request, counts as a second erasure.
- References are compared exactly, so `dsr-1` isn't `DSR-1`. A key that's being erased still counts as
  a key in the store, and a new reference that's refused for being one exits with 2.
- If damage hides whether a new reference is a key, it's accepted, unless it's one of the keys being
  erased, or the manifest or a readable file has it. With `--prefixes`, the same goes for whether a
  key starts with it.
- A request with a lost receipt stays `open` or `late`, and only turns `unproven` where it would have
  been `done`. `receipts --request` shows the loss.
- A request that's used again with `--received` keeps its time, even if that's later in the day.
- The warning goes by the cut margin and the request's own deadline. A dry run doesn't give it.
- Damage only stops a prefix if it's in the log, or in a part of a data file that may have a match.
  It's reported ahead of any word that matches nothing.
- A request doesn't match a record that only a torn write holds, and unlike `erase`, leaves it there.
  It's removed by the next write or `erase`, and before any receipt.
- `requests` prints nothing if any of the references is unknown, and prints a request once, however
  often it's named. A late request doesn't change its exit code.
- `maintain` prints the late requests after all of the late erasures, in the order they were entered.
- A rename takes OLD and all of its versions out of the store's files at once. So `erase` and `request`
  no longer find OLD, and the files that `receipts` lists may have new names. If the files that it
  replaced can't be removed, it warns, and they go at the next maintenance run, before any receipt.
- A rename judges OLD before NEW, so it exits with 1 if OLD has no record, whatever is wrong with NEW.
  That's also what it does when it's run again after it has worked.
- A rename is refused with 3 if a file that it has to rewrite is damaged, even if that hides neither
  key. That's a file that has, or may have, any version of the record under OLD (rule 1). It's also
  refused if, at every level, the file whose range covers NEW is damaged.
- A renamed record is in a data file, so it isn't lost with the log's end, or when the log is emptied.
- Anything in the folder that isn't the store's withholds all receipts until it's taken away. So does
  an unreadable log. A data file that's missing, or damaged among its records, withholds those whose
  keys it may hold.
- A data file that can't be opened isn't recognized. `maintain` looks for unrecognized files when it
  has a receipt to issue, and `receipts` names them on the line of every open erasure.
- A file that's named like a data file or a log is the store's if the store's numbering has reached it.
- Control characters in a file's name are replaced when it's printed, so it can't forge a line.
- A merge is made whole or not at all, so one that's blocked delays every marker in its file.
- A damaged data file is never given up to meet a deadline. Erasures that need it stay late until a
  good copy is put back.
- A damaged file blocks each merge whose range spans it, so it can delay erasures that aren't in it.
  `maintain` names it, but unless it's unrecognized, `receipts` only lists it for the keys it covers.
- A merge clears every marker in the file that's merged down. Files with an erasure that has reached
  its deadline go before those that have only used up a level's allowance.
- The work that `--ahead` brings forward is called early, and comes after all that's due or overdue.
- A budget counts the bytes of the files that are merged. A merge that doesn't fit is skipped.
- A budget doesn't favor an erasure that's close to its deadline. So a tight one can make an erasure
  late that another order would have finished in time.
- A write that finds the log full runs maintenance first, and may issue receipts without printing
  them. If a merge fails, the write still goes ahead with a warning, unless the manifest couldn't be
  replaced. `erase` never waits for a merge.
- A command warns of any merge that failed, even if it got by, unless that only lacked space and wasn't
  needed in the end. It leaves out a warning that one of its other messages already has. A rename's own
  rewriting isn't a merge, so it may put NEW beside or below a damaged file with no warning.
- If its output is lost, a command exits with 3, though a late `maintain` keeps its 4.
- A command that fails with 3 or is killed may still have made its change. It's safe to run it again.
- Keys and values are any bytes. In `load`, `scan`, a dry run and the input of `erase` and `request`,
  a tab, a line feed, a carriage return and a backslash are written `\t`, `\n`, `\r` and `\\`. A
  byte-order mark is dropped from the start of the input, so one that starts a key or a value is
  written `\uFEFF`.
- `load` commits about 2 MiB at a time, and `scan` reads about a file at a time. If the list of open
  erasures is larger than that, they take about its size at a time. Other commands can run in between,
  so a scan isn't a snapshot, and may show a record that's renamed meanwhile under both keys or neither.
  Otherwise commands take turns, and wait without limit. That includes `maintain` behind a suspended
  command, though it says so after 10 seconds.
- While erasures are open, a write saves its merges several at a time, so it needs spare disk of about
  four times that list's size. `maintain` saves each merge, and frees its files, before the next.
- Reads share the store. Once a change is waiting, new reads wait behind it, so they can't keep it out.
- A forecast supposes a run now and every 24 hours, and no more writes. Its figures are estimates.
- A data file never changes, so it can be restored alone. The manifest can't. Emptying a damaged log
  gives up the writes in it, which may uncover their older values, but loses no erasure.
