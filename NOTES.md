# Notes

## Open questions
None.

## Rules that must always hold
1. Whatever moment I ask for, I get the first strike at or after it, or none if there isn't one, just as a full binary search would tell me. Of several that share a moment, that's the one that was added first.
2. For every moment, the prediction is within the error that I chose, after rounding, and using the segments as they're stored.
3. When I ask for the strike nearest to a moment, I get the one that comparing my moment with every strike would choose, with its exact offset: its time minus my moment. Halfway between two, the earlier wins, and of several at that time I get the one that a lookup of it finds. I get none only if the archive is empty, or the nearest is farther than my tolerance. The answer is the same in a file as in memory, and asking fails in the same ways as a lookup and needs no more permissions.
4. A lookup reads only the small window around its prediction. Finding the nearest strike takes at most two lookups, of my moment and of that strike's time, however many strikes share it.
5. A truncated file or a damaged index is refused. It never gives me a wrong strike, and never crashes my program. Damage to the records themselves needn't be noticed, nor need a file that's overwritten in place while it's open, so rules 1 and 3 and the bound in rule 2 are about records that are as I saved them. README.md says plainly that such damage can make a lookup fail, or give a wrong strike with no warning.
6. A saved archive holds exactly the records that I gave it, and I'm told if they're out of order. I supply each record once, which is what the spec's "one pass" means. A save may park the records and copy them, and the fit may look again at the short run that it has in hand.
7. After a merge, the archive has exactly its old strikes outside any replaced period, and those that I delivered. At a shared moment the target's come first, then each delivered archive's in the order listed, or the batches', all keeping their own order. It's byte for byte what a save of those records would give, with the target's record size and error, in a file or in memory.
8. A save or a merge that fails or is cut off leaves my old file whole, and never leaves part of its work there. I'm told of a failure. Only if the disk fails in the last step may the whole new archive be there instead. One that's canceled or runs out of time leaves no stray file, unless it's inside a `cores.without_blocking` that's interrupted, which counts as a crash. README.md's advice for letting other tasks run leaves none, and a merge that follows it has only merged if it returns its counts, or by that last step. What I'm told about the files that a crash leaves is true, and clearing hidden files never removes one that's in use.
9. Merges at the same time never lose each other's strikes. A killed one never blocks a later one, and lookups never wait for one's turn to end.
10. A merge never replaces an archive that it didn't read, within the limits that README.md gives. If its name comes to mean another file, or none, it either finishes in the archive that it read, or fails with `TargetChanged` and changes no archive.
11. A rejection names the first record at fault in my delivery. Its position counts the records that have been accepted, and runs on through my archives as listed, whatever their sizes. A record that's both outside the period and out of order counts as outside. If stored records are also out of order, I may be told of that instead.
12. A billion strikes fit, at any timestamps, and I don't need the memory to hold their records, to save or to merge. The index may be held whole, and opening has no limit on its size.
13. My own program, in a folder of its own, can add the package as README.md says, and then build and use everything that README.md offers, with only the permissions that it names. README.md's examples run there as shown.

## Other rules
- An archive may be empty, and then every lookup finds none.
- A file with bytes after its last record is refused, as is one of an unknown version.
- If a file is cut short after it's opened, a read that reaches the missing part fails with `:truncated`, and other lookups still work.
- A save replaces any regular file of that name, and refuses a symbolic link. A new file gets the permissions of the caller's `grants.writable`, which by default make it private.
- A merge that's refused before it takes any records needn't remove a killed save's hidden file.
- A merge drops the target's records by the moments that they store, and only those that it keeps have to be in order. So replacing a period can mend damage inside it.
- A delivered archive is what its `Reader` opened, even if that name has since been replaced. If it's the target itself, its strikes are added again.
- If the target is deleted in the instant between a merge's finding it and opening it, the merge fails with `TargetChanged`, and leaves an empty file of that name.
- A lock file's name has only the first 249 bytes of its target's, so targets whose names start with the same 249 share their turns.
