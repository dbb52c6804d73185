# selflog

A key-value store whose log records check themselves. For each change to a page it makes four descriptions: the operation's own record, a byte difference, a list of moved ranges and a whole image. It replays each against the old page, and logs the smallest that gives the new page exactly. So a mistake in an operation's replay shows up as a reported mismatch when the change is made, and not as a corrupt page after a crash.

## Running it

    stet build -o selflog

    ./selflog put fruit pear green
    ./selflog put fruit apple red
    ./selflog get fruit pear
    ./selflog delete fruit pear
    ./selflog scan fruit          # every key and value, in order
    ./selflog log fruit           # the records since the last checkpoint
    ./selflog checkpoint fruit    # moves them into the page file
    ./selflog check fruit         # verifies the whole tree

A store is a folder with two files, `log` and `pages`. Every command begins by recovering from them.

The exit code is 1 for a key that `get` doesn't find, 2 for a wrong command line or a failed file operation, 3 for a damaged store, and 4 if a workload finds a bug that wasn't planted.

## Workloads

`workload` fills a new store with made-up puts and deletes. Each of the tree's eight page operations has a deliberately faulty replay, which `--fault NAME` turns on, or `--all-faults` for all of them. `./selflog workload --help` lists the patterns and sizes.

    ./selflog workload trial --operations 900 --keys 200 --fault remove --fault append

```text
900 mixed operations in 9 commits made 911 page changes and 0 checkpoints

description         matched  logged    bytes  bytes if used alone
image                   896       0        0            2,634,856
difference              896      63      498              293,246
moves                   896     332    8,826              106,888
operation               568     501   68,369            1,097,356
all four                        896   77,693
required images                  15   37,215
headers, checksums                     9,722
whole log                       911  124,630

operation  changes  mismatches  first mismatch                    planted fault
format          36           0  -                                 -
insert         429           0  -                                 -
remove         324         324  page 2, generation 10, byte 3509  leaves the cell's bytes behind
overwrite       63           0  -                                 -
compact         25           0  -                                 -
truncate         9           0  -                                 -
append           5           4  page 3, generation 140, byte 4    doesn't close the holes first
link            20           0  -                                 -

recovery reproduced every page from every log
sound: 101 keys, 2 levels, 15 pages (6 free)
```

The first four rows count the changes for which the logger had a choice. "Bytes if used alone" is what those would have taken with only that description, and an image wherever it didn't match. "Required images" are pages' first changes after a checkpoint. They make up most of a large tree's log, and a higher `--log-limit` means fewer of them.

A workload makes about 100,000 operations a second at its default size, and about 30,000 on a tree of a million keys.

## Adding a page operation

Add a case and a new code in src/operations.stet, and the compiler lists the matches to extend there and in src/faults.stet. Have src/tree.stet use it, and run the workloads. If its record ever replays wrongly, the report says where, the exit code is 4, and the store is still sound.

## What's proved

- Every record that the logger makes replays to the new page byte for byte, and recovery accepts it after the page's earlier records. For an image, that's proved for every page. The other three descriptions are checked on every change, and dropped if they don't match.
- A page's first record after a checkpoint is an image. Each later one is the smallest of the four descriptions that match.
- Recovery applies a page's first record only if it's an image, and a later one only if the page is at exactly the generation that the record names.
- No record, however wrong, can make replay panic.
- A commit's records decode to what was encoded.
- A commit that writes to the log syncs it before it succeeds, and a checkpoint syncs the pages before it replaces the log.

## What's checked at run time

- Log frames and pages have checksums, and each record has one of the page that it should make.
- The log and the page file have to be from the same store and checkpoint. A page on disk that an image replaces has to be torn, or at a generation that its records cover.
- A workload recovers from each log that it writes and compares the pages, and at the end compares every key and value with what it put.

## What's only tested

- The B+ tree and the layout of its pages, against plain models, with and without the faults.
- The framing of the log, and the code that feeds its records to recovery.
- That a commit is all or nothing, with a simulated kill, power cut or disk failure at each file operation, and with real kills.
- That two commands at once act as if one ran after the other.
- How small the differences, moves and images are, and the report's figures.
