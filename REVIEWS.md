# Reviews

## 2027-01-07, at aa2f708
I found one small bug, and no wrong answer from a sound archive.

### Bug: a killed save's hidden file can stay for good
- **Input.** Start `tmp/demo storms --lookups 0` twice at once. When both have a `.saving~` file in storms/, kill both with SIGKILL. Then run `tmp/demo storms --lookups 0 --strikes 4`, which saves the same name.
- **Right answer.** No hidden file is left. NOTES.md says of a crashed save's file, "The next save of that name removes it", and README.md allows saves to overlap.
- **What it did.** It removed one of the two. `.storms.strikes.…-2.saving~`, of 100 to 131 MB, was still there after three saves and a merge, in six tries of six. It also stays if only the second save is killed and the first finishes. No strike is lost, but up to an archive's worth of disk is, with no warning.

### For the owner to decide
README.md or NOTES.md names each of these gaps. I tried them, and each could hurt a user. The archive is 100 250 250 900, unless it says otherwise.
1. **A save during a merge is lost, and both report success.** While a merge of 500 was under way, I saved an archive of just 600. The result was 100 250 250 500 900. Should a save take a turn?
2. **Deleting the lock file during a merge loses strikes.** With a merge of 500 under way, I deleted `.NAME.lock`, as a cleaner of old or empty files might, and merged 600. Both said "1 added", and 600 was gone.
3. **Damaged or overwritten records give wrong answers with no warning.** With the last two records zeroed, `find(260)` gave none. With 900 changed to 300, replacing the period 260 to 400 dropped that strike for good. After another archive was copied over an open one, `find_nearest(260)` gave a strike that the opened archive never had. Should records have checksums?
4. **A window that's larger than memory ends the program.** A sparse file of 4 KB on disk, with a sound index for 32 records of 2^32 - 1 bytes, opens. `find` then stops the program with "ran out of memory". A huge `max_error` leads the same way: one lookup took 3 GB among 400 million records. It's a valid archive, so I don't count it against rule 4, but it matters if files come from strangers. Should opening limit a window's size?
5. **The lock file is private even if the target is shared.** With the default grant, a merge into another owner's target of mode 664 left a lock file of mode 600, owned by the merger. README.md says that everyone who merges has to be able to write it, so the first to merge would shut the others out. I saw the modes, but didn't try a second user.

### What I tried
All of it was from a separate program that added the package, or by the demo.
- **Answers.** 3,200 generated archives and 580,000 moments, in a file and in memory, against a plain model of `find`, `find_nearest` and the error bound. They had records of 8 to 300,000 bytes, errors from 0 to 2^32 - 1, both ends of time, up to 40,000 ties, halfway moments, and tolerances at the edge.
- **Merges.** One into each of those archives, by batches or by up to 40 archives, with periods and rejected batches. The bytes, counts and rejections all matched the model. Also an archive merged into itself, and the same one delivered twice.
- **Files.** Every cut of a small archive, every flipped bit of its index, and one archive after another in a file. Links, pipes and folders as the target and as the lock file, and odd or 255-byte names. A target that's cut or renamed during a merge, a failing write, a panic in the caller, 100 deadlines, kills, and seven programs saving and merging at once.
- **Size.** A 3.2 GB read, 60 million strikes at one moment, 20 million delivered one at a time, and 10,000 archives in one merge. None took over 3 s. I didn't repeat the billion.
- **Claims.** In a copy, five slips passed the proofs, and each failed the tests: a lookup using a wider window, `disk.save` fitting with another error, and a merge miscounting an archive's records, writing half of each piece, or refusing a sound target. README.md now says that those parts are only tested.
