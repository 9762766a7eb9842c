# Reviews

## 2027-01-07, at aa2f708
I found one small bug, and no wrong answer from a sound archive.

### Bug: a killed save's hidden file can stay for good
- **Input.** Start `tmp/demo storms --lookups 0` twice at once. When both have a `.saving~` file in storms/, kill both with SIGKILL. Then run `tmp/demo storms --lookups 0 --strikes 4`, which saves the same name.
- **Right answer.** No hidden file is left. NOTES.md says of a crashed save's file, "The next save of that name removes it", and README.md allows saves to overlap.
- **What it did.** It removed one of the two. `.storms.strikes.…-2.saving~`, of 100 to 131 MB, was still there after three saves and a merge, in six tries of six. It also stays if only the second save is killed and the first finishes. No strike is lost, but up to an archive's worth of disk is, with no warning.

### For the owner to decide
README.md or NOTES.md names each of these gaps. I tried them, and each could hurt a user. The archive is 100 250 250 900, unless it says otherwise.
1. **A save during a merge is lost, and both report success.** While a merge of 500 was under way, I saved an archive of just 600. The result was 100 250 250 500 900. Should a save take a turn?
2. **Deleting the lock file during a merge loses strikes.** With a merge of 500 under way, I deleted `.NAME.lock`, as a cleaner of old or empty files might, and merged 600. Both said "1 added", and 600 was gone.
3. **Damaged or overwritten records give wrong answers with no warning.** With the last two records zeroed, `find(260)` gave none. With 900 changed to 300, replacing the period 260 to 400 dropped that strike for good. After another archive was copied over an open one, `find_nearest(260)` gave a strike that the opened archive never had. Should records have checksums?
4. **A window that's larger than memory ends the program.** A sparse file of 4 KB on disk, with a sound index for 32 records of 2^32 - 1 bytes, opens. `find` then stops the program with "ran out of memory". A huge `max_error` leads the same way: one lookup took 3 GB among 400 million records. It's a valid archive, so I don't count it against rule 4, but it matters if files come from strangers. Should opening limit a window's size?
5. **The lock file is private even if the target is shared.** With the default grant, a merge into another owner's target of mode 664 left a lock file of mode 600, owned by the merger. README.md says that everyone who merges has to be able to write it, so the first to merge would shut the others out. I saw the modes, but didn't try a second user.

### What I tried
All of it was from a separate program that added the package, or by the demo.
- **Answers.** 3,200 generated archives and 580,000 moments, in a file and in memory, against a plain model of `find`, `find_nearest` and the error bound. They had records of 8 to 300,000 bytes, errors from 0 to 2^32 - 1, both ends of time, up to 40,000 ties, halfway moments, and tolerances at the edge.
- **Merges.** One into each of those archives, by batches or by up to 40 archives, with periods and rejected batches. The bytes, counts and rejections all matched the model. Also an archive merged into itself, and the same one delivered twice.
- **Files.** Every cut of a small archive, every flipped bit of its index, and one archive after another in a file. Links, pipes and folders as the target and as the lock file, and odd or 255-byte names. A target that's cut or renamed during a merge, a failing write, a panic in the caller, 100 deadlines, kills, and seven programs saving and merging at once.
- **Size.** A 3.2 GB read, 60 million strikes at one moment, 20 million delivered one at a time, and 10,000 archives in one merge. None took over 3 s. I didn't repeat the billion.
- **Claims.** In a copy, five slips passed the proofs, and each failed the tests: a lookup using a wider window, `disk.save` fitting with another error, and a merge miscounting an archive's records, writing half of each piece, or refusing a sound target. README.md now says that those parts are only tested.

## 2027-01-07, a second review, at 0fb16b1
I looked where the review above didn't, and found three bugs. The first loses strikes. The code hasn't changed, so that review's bug and gaps still stand.

### Bug 1: a merge can destroy a different archive, if its folder is switched meanwhile
- **Input.** 2026/s holds 100 250 250 900, 2027/s holds 5000 6000, and `current` is a link to 2026. Start `disk.merge(grants.writable("current"), "s", 8, …)`, with a callback that adds 500 and then sleeps for a second. Meanwhile run `ln -sfn 2027 current`, as at a change of season, and merge 7000 in the same way, without the sleep.
- **Right answer.** 2027/s holds 5000 6000 7000, and 500 is in one of the two archives, or else its merge fails. By rule 10 a merge keeps an archive's old strikes, and by rule 11 merges never lose each other's. No save overlapped, and no lock file was deleted.
- **What it did.** Both merges said "1 added", and neither was busy. 2027/s then held 100 250 250 500 900, so **all of its own strikes were gone**. 2026/s never got 500.
- **It also happens** with the name "current/s" under a grant of ".", and if a real folder is renamed and a new one takes its place. It needs neither the sleep nor the second merge: switching the link 50 ms into a merge with twenty million strikes overwrote 2027/s too.

### Bug 2: a merge that's run as README.md advises leaves files when it runs out of time
- **Input.** `tasks.uncanceled(limit, () => cores.without_blocking(() => …))` around a merge, as README.md advises so that other tasks can run. `uncanceled` has to be given a limit, so choose one that ends during the merge. I used 600 to 1,000 ms for twenty million strikes, and random limits under 5 ms for three strikes.
- **Right answer.** No other file is left. NOTES.md says so of a save "that's canceled or runs out of time", and rule 12 extends that to merges.
- **What it did.** Each of those large merges left a hidden `.saving~` file, of 47 to 245 MB, until the next merge. 2,000 small ones left 19 empty `strikes-….scratch` files, which later saves and merges don't remove. No strike was lost.
- **Also,** 220 of the small ones failed with `cores.Interrupted` on a working disk, and yet had merged. That failure does say that a change may have been made. But README.md says that a merge that's cut off leaves the target as it was, and only says to look before repeating it after an `io.Error`.

### Bug 3: a rejection can name the wrong archive's record
- **Input.** Deliver two archives of 8-byte records with the period 0 to 34,999. The first has the moments 0 to 39,999, and the second 40,000 to 40,009.
- **Right answer.** `:outside_period(35000)`. NOTES.md says that the position is "that of the first record at fault", and the first archive alone gives 35000.
- **What it did.** It gave `:outside_period(40000)`, in a file and in memory, which is the second archive's first record. With a first archive of up to 32,768 records, it named the right one. The merge is rightly refused, so the only harm is that the user is sent to the wrong archive.

### For the owner to decide
README.md or NOTES.md names these gaps too. The archive is 100 250 250 900.
1. **A failed merge doesn't say whether it happened.** I failed the first sync of a merge of 500, and in another run the second. Both gave "the system reported an error" for the target, but the second had merged, so trying again stored 500 twice. A failure to close the scratch file or the lock file also comes after the merge is in place. Should those be a failure of their own?
2. **A target that's moved away as a merge starts is replaced by an empty file.** That merge and later ones then say "the archive is cut short", and not `:missing_target`. So a caller that saves a new archive when the target is missing would be stuck. It's only an instant, which I widened by delaying a system call.

### What I tried
All of it was from separate programs that added the package, or by the demo. Apart from the above, it all held.
- **Real faults.** 490 runs of a merge, each with a failure, an early end of file or a kill at one of its system calls on files. The target was always the whole old archive or the whole new one, and the next merge worked.
- **Being stopped.** 8,000 plain deadlines and cancels, 60 merges stopped by a limit on CPU time, too few file descriptors, and a rename that was delayed past a time limit. With time enough, README.md's advice works: another task never waited over about 2 ms.
- **Turns.** 1,600 merges from two programs on four cores each, which reached one target by different grants and linked folders. Also saves and merges inside a merge's callback, and names that share 249 bytes.
- **Size.** The demo's billion (54 s, 144 MB). Lookups and a merge among 4.4 billion records, in a sparse file. Saving, opening and merging with an index of 2.5 GB, records of over 2 GiB, one batch of 2.4 GB, and saves in a folder of 200,000 files.
- **Other.** Records that are archives themselves, file modes, hard links, a narrowed grant, the edges of the demo's options, and `stet release` of a program that may edit only one folder.
- **Not tried.** A second user, a real power cut, or a network disk. As the issue asked, I didn't check again what README.md calls proved.
