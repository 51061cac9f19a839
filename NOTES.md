# Notes

## Open questions about the spec
- **Does "leave the disk" mean more than "leave every file"?** A receipt covers the files in the
  store's folder, as the spec words it. Removed files aren't overwritten, since that promises
  nothing on an SSD or a journaling file system. Freed blocks, snapshots and backups are not covered.
- **May a key be stored again while its erasure is open?** The receipt says that the key is gone, so
  such a write first finishes the erasure, and is refused if that can't be done.
- **What does a merge "clear"?** Here, every marker in the file that's merged down, since each one
  leaves that level. Files with an erasure that has reached its final deadline go before those that
  have only used up a level's allowance, so that a limited run spends its budget on them first.

## Rules that must always hold
1. **A receipt is true.** When I get one, no file of the store holds that record's key or contents.
2. **Nothing is late in silence.** A maintenance run finishes every erasure that's due, or tells me
   exactly which are late and why.
3. **The promise is kept.** If I run maintenance as often as the margin asks, and nothing is in its
   way, every receipt comes by its deadline.
4. **An erased record never comes back,** and every erasure ends in exactly one receipt.
5. **Nothing else is lost.** I read back the last value that I stored, whatever was merged, erased
   beside it or cut short by a crash. A damaged file gives an error, and never a wrong answer.
6. **Overdue markers move first,** and among them the merge that clears most per byte rewritten.
