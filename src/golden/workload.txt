900 mixed operations in 9 commits made 911 page changes and 0 checkpoints

description         matched  logged    bytes  bytes if used alone
image                   896       0        0            2,634,856
difference              896      63      498              293,246
moves                   896     332    8,826              106,888
operation               568     501   68,369            1,097,356
all four                        896   77,693
required images                  15   37,215
headers, checksums                     9,722
whole log                       911  124,630

operation  changes  mismatches  first mismatch                    planted fault
format          36           0  -                                 -
insert         429           0  -                                 -
remove         324         324  page 2, generation 10, byte 3509  leaves the cell's bytes behind
overwrite       63           0  -                                 -
compact         25           0  -                                 -
truncate         9           0  -                                 -
append           5           4  page 3, generation 140, byte 4    doesn't close the holes first
link            20           0  -                                 -

recovery reproduced every page from every log
sound: 101 keys, 2 levels, 15 pages (6 free)
