# Notes

## Open questions
- **What is a page's generation?** SPEC.md doesn't say whether it counts changes or reuses of a page. Here it counts every logged change, and goes on counting when a page is freed and reused, which covers both readings.
- **What should happen when an operation's record doesn't replay correctly?** Here the change still commits, under the smallest description that does, and the mismatch is reported. The page that the tree made is taken to be the right one.

## Rules that must always hold
1. A record is logged only if replaying it reproduces the new page byte for byte.
2. Of the descriptions that do, the smallest is logged, unless rule 3 asks for an image.
3. A page's first change after a checkpoint always carries a full image.
4. Recovery never applies a record to the wrong page generation.
5. A change that was reported as done survives a crash or a power cut. One that wasn't is there whole, or not at all.
6. A key reads back with the last value that was put, whichever operations are faulty.
7. Damaged or mismatched files are refused, and never read as data.
