# Notes

## Rules that must always hold
1. A record is logged only if replaying it reproduces the new page byte for byte.
2. Of the descriptions that do, the smallest is logged, unless rule 3 asks for an image.
3. A page's first change after a checkpoint always carries a full image.
4. Recovery never applies a record to the wrong page generation.
5. A change that was reported as done survives a crash or a power cut. One that wasn't is there whole, or not at all. So after a crash or a failure in `apply`, the store has the input's commits up to some point: every one that was printed, and at most one more. A crash at any moment, even while a store changes format, leaves a store that opens, except that a torn commit which holds pieces of another log may be refused.
6. A key reads back with the last value that was put, whichever operations are faulty.
7. Damaged or mismatched files are refused, and never read as data. A log that's refused is left untouched. As far as a checksum can tell, no block is read as data unless it's the one that this store last wrote there. README.md says what's unprotected in an earlier build's store until its next checkpoint.
8. A store that an earlier build wrote reads the same in every later one, and reading never converts it. The exception is that a link to a page file that's yet to be made has to name it directly, and not by way of another link, though earlier builds didn't demand that. A build refuses a format that it can't read.
9. No bytes of a log are dropped without a warning, and only what can't be told from a torn write is dropped.
   - Damage to the last commit drops that commit. Damage to an earlier one is refused, unless it also wipes out that commit's 16-byte head and every later one, or the log was cut short. Then all of those commits are dropped, with one warning. A later commit that has only moved counts if it's whole, within the limits that README.md gives.
   - A writer that can't print the warning, as when standard error is closed or on a full disk, changes nothing and exits with 2. A reader goes on.
10. Input to `apply` with a bad line anywhere changes and creates nothing.
11. Applying what `scan` printed to a new store gives exactly the same keys and values, whatever their bytes.
12. Input to `apply` with comments does and prints exactly what it would with an empty line in place of each.
13. A command never changes a store other than the one that it locked, and what it reports as done is in that one. If the folder is moved or replaced meanwhile, or a link to it is switched, the command finishes on the one that it opened, or fails with 2. That doesn't cover files that are copied or moved into the folder.
14. A new page file is never open to more people than the log, even briefly.

## Other rules

### Keys and values
- A key has at most 1,000 bytes, so that a node always holds four. A value has no limit. Either may be empty.
- A short value is one that fits in the leaf, so that it and its key have at most 1,010 bytes together. New keys with short values take about a page each at worst, in any order. A longer value may take its own page.
- Deleting a key that isn't there succeeds. Freed pages are reused, but the page file never shrinks.
- `scan` writes a backslash, a control character or a byte that isn't UTF-8 as `\xNN`. It escapes a `#` only as a key's first byte. `get` prints the value as it is, and a newline.

### Commands
- A key or a value that looks like a negative number needs no `--`. Any other that starts with a dash is a wrong command line without it, even `-h` or `--help`: `put`, `get` and `delete` print their help only if it's asked for before STORE.
- `put` creates its store if there's none, and `apply` does so even with empty input. `workload` refuses one that exists. A crash during any of them can leave an empty store.
- `apply` tries recovery on its logs, and checks the whole store, only with `--report`. If that check finds damage, the commits stand, there's no report, and the exit code is 3.
- A failure's exit code comes before the 4 of a mismatch that wasn't planted. If `apply` can't print, even to a closed pipe, the code is 2.
- A writer waits for every other command on the store, so don't pipe a long `scan` into `put` or `delete` on the same one. `apply` is a writer from the end of its input until it exits, so whatever reads its output mustn't wait for that store.

### Logging and checkpoints
- A page's generation counts every logged change, and goes on counting when the page is freed and reused.
- Between descriptions of the same size, the order of choice is image, difference, moves, operation.
- When a description doesn't match, the page that the tree made is taken to be the right one, and the change still commits. `put` and `delete` warn of that on standard error, and succeed.
- A checkpoint is taken before a commit once the log has reached 8 MiB, or the run's `--log-limit`. The pages' checksums in its header don't count toward that. A report has them under "headers, checksums".
- If `apply` makes no commit, it leaves a full log as it is. A `checkpoint` line takes one even if the log is empty.

### Files and damage
- `log` and `pages` may be links to other places in their folder, but not out of it.
- A crash during the first checkpoint may leave an empty `pages.unfinished~`, which the next one removes.
- What a reader has seen survives a power cut. For that, the first reader after an unfinished commit saves the log afresh. If it can't, for lack of room or permission, it reads anyway, and a commit whose sync failed may yet vanish.
- A log that's restored from an earlier copy is refused if a checkpoint has since used more of it. Otherwise it looks like a store that never had the later commits.
- A page that has no records in the log, and is corrupt or doesn't belong, is refused by the commands that read it, and `check` reads them all. Other commands go on, and so does a checkpoint, after which it's still refused.
- A page that has records in the log is taken from those, even if its block is corrupt. But if the block is intact, and at a generation that they don't cover, as an old copy is, every command refuses the whole store.
