# Reviews

Each entry is about the commit that it names. Bugs 1 to 4, and the page file's permissions, have since been mended.

## 2027-01-08, of commit 72a3f4d

Two bugs, both seen in the built program.

### Bug 1: a store that takes another's place during a command is overwritten, with exit code 0

**Input.** A folder is moved into place, as in restoring a backup, while `apply` runs:

    selflog put b precious 1
    { seq 30000 | sed 's/.*/k\tv\ndelete k/'; echo checkpoint; } > f
    selflog apply s f --fault remove | { read line; mv s s.old; mv b s; tail -1; }
    selflog get s precious

The fault only makes enough output to hold `apply` up, so that this needs no luck.

**Right answer.** `1`. That put was reported as done, and nothing deleted the key (NOTES.md, rule 6). `apply` may finish on the store that it opened, or fail, as it does with 2 if the swap comes between two commits.

**What it did,** 3 times of 3. `apply` exited with 0 and gave no warning. `get` said `no such key`, and `check s` said `sound: 0 keys`. No file in either folder had the key any more.

**It needs no checkpoint or `apply`.** Here a link is switched during one `put`, which takes about 30 ms:

    selflog workload A; selflog put B precious 1; ln -s A cur
    selflog put cur x y & sleep 0.01; ln -sfn B cur; wait
    selflog get B precious

| Case | What it did |
|-|-|
| As above | 20 times of 20, `put` exited with 0, `precious` was gone, and B was "sound" with A's 4,006 keys and `x` |
| Puts in a loop, and the link switched at a random moment | B lost its data in the same way 13 times of 20 |
| B has had a checkpoint, and the sleep is 0.02 | 8 times of 20, `put` exited with 0, and B was then refused: `the log and the page file are from different stores` |
| The sleep is 0.025 | 9 times of 20, `put` exited with 0, but **neither** store had `x`. B warned of a dropped end |
| `check cur` in place of the put, and B has a `log.unsynced`, as a crash leaves (made here by `touch`) | 20 times of 20, this **reader** exited with 0 and `precious` was gone |

### Bug 2: readers that keep arriving keep a writer out

**Input.** Two loops of scans, which take 0.1 s each, and then one put:

    seq 400000 | awk '{printf "key%010d\t%055d\n", $1, $1}' | selflog apply s
    for n in 1 2; do (until [ -e stop ]; do selflog scan s > /dev/null; done) & sleep 0.1; done
    sleep 1; timeout 130 selflog put s x z; touch stop

**Right answer.** The put finishes within seconds. NOTES.md says that a writer waits for the other commands and that "readers wait for a writer". Those that came before it were done in under a second.

**What it did.** The put was still waiting when it was stopped after 130 s, while scans that began after it went ahead. After 10 s it printed advice to "end the run that has" the lock. Six loops of `get` on a default workload's store did the same, on four cores. With four loops it waited 3 s.

### Known gaps that could hurt, for the owner to decide

README.md or NOTES.md names each of these, and each did as they say.

- **Damage to the log's end loses finished commits, with exit code 0.** After five puts, one changed byte lost the fifth, and zeroing all that follows the header lost all five. There's a warning, but `check` says "sound". Any writer then cuts the remains off for good, even a `delete` of a key that isn't there. Should `check` fail, and should the remains be kept?
- **Some losses give no warning.** A log cut just after its header read as a sound, empty store. A log put back from just before the last checkpoint gave a key's old value. A store that lost its log before any checkpoint was started afresh by `put`.
- **An earlier build's scan loses keys that start with `#`.** `printf '#tag\t1\nb\t2\n' | selflog apply s` stores only `b`, without a word. This is NOTES.md's open question.
- **An earlier build's store accepts an old copy of a page.** `get` gave the old value, a checkpoint adopted the page, and `check` said "sound". That checkpoint also passes over a corrupt page in silence, and a good copy of it is refused from then on.
- **Piping a long `scan` into `delete` on the same store hangs.** It did with 30,000 keys. Piping it into `apply` works.

### What else was tried, and was right

- 200 random histories of ten `apply --report` runs each, against a plain map, with and without faults. They had keys of 0 to 1,000 bytes, values at the edges of a leaf and of an overflow page, comments and checkpoints. Each store was then copied by `scan` and `apply`.
- Every character but NUL as a value on the command line, bytes that aren't UTF-8, and values that look like options.
- Input from a slow named pipe and from a partly read file, closed or full standard streams, linked stores and files, a store inside another, and a log replaced between two commits.
- 150 kills during `apply`, and 1,000 flipped bits and cut files, of which none changed a scan without a warning or exit code 3.
- Six writers at once, and six readers at once after an unfinished commit.
- 400,000 puts or deletes in one commit (2 to 6 s), a value of 1.2 GB (12 s and 6 GB), a workload's extreme options, and README.md's sample report.

## 2027-01-08, second review, of commit acbf56b

Two more bugs, both seen in the built program. The code hasn't changed, so the two above stand.

### Bug 3: a log that loses or gains bytes in the middle can drop all later commits, and isn't refused

**Input.** A log of 1,000 commits is copied without one sector, as when a rescue tool skips what it can't read:

    seq 1000 | sed 's/.*/k&\tv\ncommit/' | selflog apply s > /dev/null
    cp s/log good; { head -c 512 good; tail -c +1025 good; } > s/log
    selflog check s

**Right answer.** Exit code 3, with the log left alone. NOTES.md says that damage to an earlier commit is refused unless it wipes out that commit's head "and every later one, or the log was cut short". Here the log has its end, and 980 later commits are whole, heads and all.

**What it did.** It warned that "a commit may be lost", said `sound: 9 keys` and exited with 0. Of 123 sectors left out in turn, 27 gave exit code 0. Zeroing each of them instead was always refused.

With one byte added after the header (`{ head -c 32 good; printf x; tail -c +33 good; } > s/log`), it warned and said `sound: 0 keys`. The next `put` succeeded and **erased all 1,000 commits**, every byte of which had still been there.

### Bug 4: long keys in falling order can take 12 pages each

**Input.** Rising keys of 900 bytes, and then falling keys of 1,000 that extend one of them, 108 MB in all:

    { seq -f %0900g 0 8999; seq -f "$(printf %0900d 4096)%0100g" 100000 -1 1; } | sed 's/$/\tv/' > f
    selflog apply s f; selflog check s

**Right answer.** About a page a key at worst, as for the same lines in another order. The keys are within the limit, which is there "so that a node always holds four" (NOTES.md).

**What it did.** The keys read back correctly, but the page file, which never shrinks, was 49 times the size of the input. A commit every 1,000 lines gave the same size and about the same time.

| Order | Levels | Pages | Page file | Memory | Time |
|-|-|-|-|-|-|
| Shuffled | 10 | 56,065 | 0.23 GB | 0.7 GB | 3 s |
| Sorted | 15 | 108,954 | 0.45 GB | 1.3 GB | 6 s |
| As above | 27 | 1,308,683 | **5.4 GB** | **10 GB** | 46 s |

That input was chosen to be bad. A plainer one is milder: 100,000 falling keys with random lengths of 800 to 1,000 took 0.93 GB, against 0.27 GB when rising.

### For the owner to decide

- **A private store's data becomes readable by everyone at its first checkpoint.** With umask 022, `selflog put p password hunter2; chmod 600 p/*; selflog checkpoint p` leaves `log` at 600, but makes `pages` at 644, with the password in it. An automatic checkpoint gives the same modes. Should `pages` take the log's?
- **One old copy of a page can shut the whole store, though the log has that page's image.** `get` of another page's key, `put`, `scan` and `checkpoint` all exited with 3: `page 3 is at a generation that the log doesn't fit`. Zeroing that block made the store sound again, with the latest value. README.md and a test want the refusal, but NOTES.md's last rule says that other commands go on, and that such a page is taken from its records. Which is meant?
- **`scan | apply` commits part of a scan that fails.** With one corrupt page, the copy was "sound" with 11,713 of 20,000 keys. `scan` does complain, but the pipeline's exit code is 0 without `pipefail`. No command lists the keys past that page.
- **A backup made with hard links (`cp -al`) works until either copy checkpoints a change.** The other is then refused as damaged, even if it's the original.
- **A byte order mark becomes part of a file's first key,** and `scan` doesn't escape it, so it can't be seen. `get` then misses that key, and a put on line 1 that was switched off by `#` is still made.

### What else was tried, and was right

- 7,376 runs of `put`, `apply`, `checkpoint` and `scan` with an error or a kill injected at one system call (by `strace`), on new, sound, torn and old-format stores. None lost a finished commit, left part of one, or left a store that wouldn't take writes.
- Every log with every page file from eight forking histories, with and without the page file's label, before and after a checkpoint. Each of 12,800 scans gave that log's data or exited with 3.
- 120 workloads' reports against `log` and the log's size, with each page's first image and its run of generations.
- Ten shapes of input at two sizes with all faults on, such as zeros, repeating values, a queue and one key rewritten. Time grew in step with size.
- Odd store names and paths, a folder with someone else's `log`, signals while `apply` reads, pipes that don't block, a limit on file size, and 300 puts at once to a new store.
