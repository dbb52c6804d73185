# selflog

selflog is a key-value store whose log records check themselves. It's for people who add page operations to a database, where a mistake in an operation's replay can stay hidden until someone crashes.

For each change to a page, selflog makes four descriptions: the operation's own record, a byte difference, a list of moved ranges and a whole image. It replays each against the old page, and logs the smallest that gives the new page exactly. So a mistake in replay shows up as a reported mismatch when the change is made, and not as a corrupt page after a crash.

## Catching a faulty replay

A workload fills a new store with made-up puts and deletes. Each of the tree's eight page operations has a deliberately faulty replay, which `--fault NAME` turns on. This builds the program, and runs a workload with two faults in the new folder `trial`:

    stet build -o selflog
    ./selflog workload trial --operations 900 --keys 200 --fault remove --fault append

```text
900 mixed operations in 9 commits made 911 page changes and 0 checkpoints

description         matched  logged    bytes  bytes if used alone
image                   896       0        0            2,634,856
difference              896      63      498              293,246
moves                   896     332    8,826              106,888
operation               568     501   68,369            1,097,356
all four                        896   77,693
required images                  15   37,215
headers, checksums                     9,722
whole log                       911  124,630

operation  changes  mismatches  first mismatch                    planted fault
format          36           0  -                                 -
insert         429           0  -                                 -
remove         324         324  page 2, generation 10, byte 3509  leaves the cell's bytes behind
overwrite       63           0  -                                 -
compact         25           0  -                                 -
truncate         9           0  -                                 -
append           5           4  page 3, generation 140, byte 4    doesn't close the holes first
link            20           0  -                                 -

recovery reproduced every page from every log
sound: 101 keys, 2 levels, 15 pages (6 free)
```

The second table shows that both faults were caught, and where each first showed. Those changes were logged in another way, so the last two lines find the store sound.

The first table gives the log's size. Its first four rows count the changes for which the logger had a choice. "Bytes if used alone" is what those would have taken with only that description, and an image wherever it didn't match. "Required images" are pages' first changes after a checkpoint. They make up most of a large tree's log, and a higher `--log-limit` means fewer of them.

`--all-faults` turns on every fault, and `./selflog workload --help` lists the patterns and sizes. Each workload needs a folder with no store in it. It makes about 100,000 operations a second at its default size, and about 30,000 on a tree of a million keys.

## Adding a page operation

Add a case and a new code in src/operations.stet, and the compiler lists the matches to extend there and in src/faults.stet. Have src/tree.stet use it, and run the workloads. If its record ever replays wrongly, the report says where, the exit code is 4, and the store is still sound. Then add its two rows to the fingerprints in src/operations.tests, since logs on disk need its replay to stay as it is.

## Using a store by hand

    ./selflog put fruit pear green
    ./selflog put fruit apple red
    ./selflog get fruit pear
    ./selflog delete fruit pear
    ./selflog put fruit -- fig -h # a key or a value that starts with a dash follows --
    ./selflog scan fruit          # every key and value, in order
    printf 'plum\tred\ndelete fig\n' | ./selflog apply fruit  # many changes at once
    ./selflog log fruit           # the records since the last checkpoint
    ./selflog checkpoint fruit    # moves them into the page file
    ./selflog check fruit         # verifies the whole tree

The exit code is 1 for a key that `get` doesn't find, 2 for a wrong command line, a bad line of input or a failed file operation, 3 for a damaged store, and 4 if a workload or `apply` finds a bug that wasn't planted.

## What's proved

The proofs are about pages, their records, and the calls that the program makes. "What's only tested" says what they leave out.

### Logging
- Every record that the logger makes replays to the new page byte for byte. For an image, that's proved for every page. The other three descriptions are checked on every change, and dropped if they don't match.
- A page's first record after a checkpoint is an image. Each later one is the smallest of the four descriptions that match.
- A record is made for the generation that its page is at, in memory or as read from the disk. A new page's is 0.
- All four descriptions of every change are tried, and each mismatch that no planted fault explains is counted.
- Replay ends and doesn't panic, however wrong the record is.

### The tree
- A split picks a place with two cells on each side.

### Recovery
- If recovery succeeds, it has applied every record of the log, apart from a dropped end, once and in order. Each page's first was an image, and each later one was for exactly the generation that the one before it made. The pages in memory are those that this replay makes. src/history.stet states this rule.
- A page that's new since the checkpoint started at generation 0. Every other page with records was read from the disk, and was either unreadable or at a generation that its records cover.
- Recovery never refuses the records that the logger made as being out of order or replaying wrongly.

### Files
- The bytes that are made of a commit, a log's header or a page read back as the same thing. A log that's accepted gives its commits in order, up to the first that isn't whole.
- If the log's header lists checksums, an intact page from the disk is accepted exactly when its checksum is the listed one.
- A checkpoint saves a header that lists every page: a changed one as it was written, and any other as the last header had it, if that had a list.
- When recovery accepts a log, it tries to print one warning if it drops the end, and otherwise none. A log isn't saved without that end until the warning has been printed, and a reader never cuts it off.
- A commit that succeeds has added all of its records to the log in one piece, and then synced it.
- Before a checkpoint replaces the log, it has written every changed page to the page file, and synced that file after the last write.
- A command takes a lock before it reads either file.
- A command opens its store's folder just once, and changes files only through that handle, never by a path.
- Opening a store doesn't rewrite its log until recovery has accepted it.

### Workloads and `apply`
- A workload tries recovery from its log before each checkpoint that it takes, and after its last commit. So does `apply --report`.
- The line that `scan` makes of any key and value is one line, and `apply` reads it as a put of exactly those bytes.
- `apply` skips empty lines and lines that start with `#`, and no others.
- It doesn't create, lock or change the store until the input has been accepted, and takes the lock only once.
- It prints nothing of a commit until that has succeeded, and begins no commit until each earlier one has succeeded and been printed.
- A run of `apply` that succeeds has made as many commits as it read.

## What's checked at run time

- Log frames and pages have checksums, and each record has one of the page that it should make.
- The log and the page file have to be from the same store and checkpoint, and each page that's read has to match the log's header.
- A workload recovers from each log that it writes and compares that log's pages. At the end, it compares every key and value with what it put.
- `apply --report` recovers from each log in the same way, and then checks the whole tree. It doesn't compare keys and values.

## What's only tested

Nothing in this section is proved. The two largest gaps are that a key reads back with the value that was put, and what a crash leaves on the disk.

### Keys and pages
- The B+ tree and the layout of its pages agree with plain models, with and without the faults.
- Keys and values are stored as they were typed, even if they aren't UTF-8. None that looks like an option makes a command succeed without doing its job.
- New keys with short values take at most about a page each, in any order.
- The differences, moves and images are small, and the report's figures are right.
- The user is told of a mismatch. One that wasn't planted gives the warning of `put` and `delete`, and exit code 4 from a workload or `apply`.

### Crashes
- A commit is all or nothing, with a simulated kill, power cut or disk failure at each file operation, and with real kills.
- A power cut doesn't take back what a reader has seen, even after a failed sync.
- A store keeps its commits and opens, whatever fails while it changes format.
- A sound store passes recovery's other checks, and so opens. Recovery looks for each page in the right place on the disk.

### Damage and earlier builds
- Damaged files, and files from another store or checkpoint, are refused, apart from the cases below and in NOTES.md. A refused store is left alone in every way.
- A torn end is told from damage, shifted or not, and its warning has the right words.
- Different pages get different checksums, though about one wrong page in four billion would pass.
- Stores that earlier builds wrote (src/golden/stores) still read the same, and a checkpoint lists the right checksums for their unchanged pages. Each operation replays a sample to the same bytes as it did in the first build.

### Sharing a store
- A command takes the right lock, and holds it to the end, so two at once act as if one ran after the other.
- Short readers can't keep a writer out, and a waiting writer can't hang a `scan` that's piped into `get`s.
- A command finishes on the store that it opened when another takes its place.
- A new page file gets the log's permissions, and is at no moment more open.

### Workloads and `apply`
- The store takes no checkpoint of its own during either, so no log is passed over when they try recovery.
- `apply` splits its input into lines, refuses the bad ones, and gets each line's change into the right commit.
- A whole run does and prints the same with comments as with empty lines.
- It prints each commit and every mismatch in the right words, with the right line number. After a crash, the store has the commits that it printed and at most one more.

## A store's files

A store is a folder with two files, `log` and `pages`. Every command begins by recovering from them. An empty third, `log.unsynced`, marks a commit that may not have reached the disk. The first checkpoint makes `pages`, with the log's permissions whatever the umask, and with its owner and group where this user may set them. From then on each file keeps its own.

Hard links, as from `cp -al`, make no backup. The two folders share their files, and once either has checkpointed a change, the other is refused as damaged, even if it's the original. Copy the files while no writer is running.

## Many changes with `apply`

`apply STORE [FILE]` reads FILE, or else standard input, and creates the store if there's none.

| Line | What it does |
|-|-|
| `#` as its first byte, and then anything | A comment, even if it has a tab. It does nothing, but counts when lines are numbered |
| KEY, a tab and VALUE | A put, as `scan` prints it. A line with a tab is never one of those below |
| `delete KEY` | A delete. KEY is all that follows the one space |
| `commit` | Makes the waiting puts and deletes, if there are any, as one commit. So does the input's end |
| `checkpoint` | Commits, and then takes a checkpoint |
| An empty line | Nothing |

In a key or a value, `\xNN` is that byte. A backslash or a byte below 32 has to be written that way, and the last line needs its newline, even if it's a comment. If any line is bad, `apply` names the first, changes and creates nothing, and exits with 2.

A `#` anywhere else in a line is an ordinary byte, so `delete pear # old` deletes the key `pear # old`. To put a key that starts with `#`, write that byte as `\x23`, as `scan` does. Earlier builds didn't, so pass a scan that one of them saved through `sed 's/^#/\\x23/'`, or those keys are skipped as comments.

A byte order mark becomes part of the first line, so save FILE without one. It would join the first key, where `scan` prints it unseen, and a `#` after it starts no comment.

It prints each commit as soon as that's durable, after its mismatches and the lines that caused them:

    printf 'pear\tgreen\napple\tred\ndelete pear\n' | ./selflog apply mine --fault remove

```text
line 3: remove mismatched at page 2, generation 3, byte 4066
committed through line 3
```

After a crash or a failure, the store has every commit that was printed, and at most one more.

`--fault`, `--all-faults` and `--log-limit` work as for a workload, for this run only. If the last commit leaves the log full, a checkpoint follows. `--report` tries recovery on each log, and ends with a workload's report. That counts this run alone, apart from its last line, which checks the whole store.

All of the input is read before the store is locked, so this finishes however long the scan is. No other command comes between the commits, though one may come between the scan and the first of them.

    ./selflog scan fruit | sed 's/red$/ripe/' | ./selflog apply fruit

If the scan fails, `scan | apply` still commits what it had printed, and without `pipefail` the exit code is 0. To get all or nothing, scan into a file, and apply that only if the scan succeeded.

Loading 400,000 lines of about 70 bytes as one commit takes 4 to 5 seconds and 330 MB of memory. With lines of 300 bytes, it's 8 seconds and 1.3 GB. A commit's pages and records stay in memory, so `commit` lines help with larger input.

## Several commands at once

Readers run together, and need no write access. A writer has the store to itself. While one is waiting, new readers wait too, so it gets in once those that were there have finished.

They don't wait while a long reader keeps the writer out anyway, since that may be a `scan` whose output they're working through. A reader is long after 2 seconds, or after as long as the writer has waited, up to 16. So a `scan` that's piped into `get`s pauses once when a writer arrives, and then goes on at full speed. Readers that each take over 16 seconds, and always overlap, still keep a writer out, and so do an earlier build's. A writer that's suspended while it waits costs each reader half a second or so.

## Pages that don't belong

The log's header lists a checksum for each page, and a command that reads a page which doesn't match exits with 3. That catches an older copy of the page, and one from another store or from a copy of this one that has diverged.

The list takes 4 bytes a page. For each GB of pages, that adds 1 to 2 ms to a `get` or a `put`.

## Stores from earlier builds

An earlier build's store has no list of checksums. It reads the same and takes writes, and reading never converts it. The next checkpoint does, whether it's asked for or the log is full, and reads every page once to do so. From then on, earlier builds refuse the store, as they do a new one.

Until that checkpoint, such a store is unprotected against any intact block with the right page number, and `check` may call it sound:
- an older copy of a page, or the same page of another store
- the page file of a diverged copy that has had as many checkpoints
- another store's or checkpoint's page file, if its first block is damaged too

The checkpoint can't tell either, so it adopts a wrong page that's already there and intact. A page that's corrupt then stays refused, even if a good copy is put back later, so restore it first if you can.

A key that an earlier build stored with escapes, because it wasn't UTF-8, goes by the bytes that `scan` shows. A tree that an earlier build bloated stays that size, and `scan | apply` makes a compact copy.

## A log with a broken end

If the log ends in something that isn't a whole commit, a command that accepts the store drops that end, and prints this once on standard error. N is the size of the part that's kept. The output and the exit code are as usual.

    selflog: warning: dropped the log's end from byte N, so a commit may be lost

A crash during a commit can cause that, and then nothing finished is lost. So can damage to a finished commit, and the two look the same. Readers go on warning until a writer, which warns too, has cut the end off, so copy the log first if you want the remains.

If a whole commit of this log lies past the damage, commands exit with 3 and change nothing, even if lost or gained bytes have shifted it. But a torn commit may hold a copy of a log in a value, and is still dropped. So are shifted commits that can't be told from that:
- More than 1 MiB was lost before them. They're still refused if they come to more than a page (4 KB) and end the log, or if the loss was all inside one commit, after its 16-byte head.
- They come to at most a page, and the damaged commit starts with 16 zeros, as after a power cut. They're still refused if they end the log and only zeros were added.
- They come to at most a page and don't end the log, and a log's first 8 bytes appear in what would be dropped.

The opposite mistake is rare. Where a torn commit holds pieces of another log, there's about one chance in 4,000 for each MiB of that log that they pass for shifted commits, and the store is refused. So may pieces from a longer, diverged copy of this very store. Cutting the log at the byte that the message names then opens it.

A log that ends exactly after its header or a commit gives no warning, even if it once had more.
