# Notes

## Open questions
None.

## Rules that must always hold
1. Whatever moment I ask for, I get the first strike at or after it, or none if there isn't one, just as a full binary search would tell me.
2. For every moment, the prediction is within the error that I chose, after rounding, and using the segments as they're stored.
3. A lookup reads only the small window around its prediction. Finding the nearest strike takes at most two lookups, of my moment and of that strike's time, however many strikes share it.
4. A truncated file or a damaged index is refused. It never gives me a wrong strike, and never crashes my program.
5. The archive holds exactly the records that I gave it. If they're out of order, or the save fails, I'm told, and my old file is still whole. Only if the disk fails in the save's last step may the whole new archive be there instead.
6. A billion strikes fit, at any timestamps, and I don't need the memory to hold their records, to save or to merge. The index may be held whole, and opening has no limit on its size.
7. I supply each record once, which is what the spec's "one pass" means. A save may park the records and copy them, and the fit may look again at the short run that it has in hand.
8. Damage to the records themselves needn't be noticed, nor need a file that's overwritten in place while it's open, so rules 1, 2 and 13 are about records that are as I saved them. README.md says plainly that such damage can make a lookup fail, or give a wrong strike with no warning.
9. My own program, in a folder of its own, can add the package as README.md says, and then build and use everything that README.md offers, with only the permissions that it names. README.md's example runs there as shown.
10. After a merge, the archive has exactly its old strikes outside any replaced period, and those that I delivered. At a shared moment the target's come first, then each delivered archive's in the order listed, or the batches', all keeping their own order. It's byte for byte what a save of those records would give, with the target's record size and error, in a file or in memory.
11. Merges at the same time never lose each other's strikes. A killed one never blocks a later one, and lookups never wait for one. That's about turns: a merge needn't pause for other tasks on its core.
12. A merge that fails or is cut off never leaves part of its work in the target. Rule 5, and what's said below about a save's failures, hold for a merge too.
13. When I ask for the strike nearest to a moment, I get the one that comparing my moment with every strike would choose, with its exact offset: its time minus my moment. Halfway between two, the earlier wins, and of several at that time I get the one that a lookup of it finds. I get none only if the archive is empty, or the nearest is farther than my tolerance.
14. An archive gives the same nearest strike in a file as in memory. Asking for it fails in the same ways as a lookup, and needs no more permissions.
15. A merge never replaces an archive that it didn't read, within the limit that README.md gives. If its name comes to mean another file, or none, it either finishes in the archive that it read, or fails with `TargetChanged` and changes no archive.
16. What I'm told about the files that a stopped save or merge leaves is true. README.md's advice for letting other tasks run leaves no stray file, and a merge that follows it has only merged if it returns its counts, or as rule 5 allows. Clearing hidden files never removes one that's in use.
17. A record that's named as outside the period is the first such in my delivery, counting through its archives as listed, whatever their sizes. If stored records are also out of order, I may be told of that instead.

## Other rules
- Of several strikes that share a moment, a lookup finds the one that was added first.
- An archive may be empty, and then every lookup finds none.
- The error may be 0, and is 32 if the caller doesn't choose one.
- A batch that's rejected adds none of its records, and the caller may carry on with another.
- A file with bytes after its last record is refused, as is one of an unknown version.
- If a file is cut short after it's opened, a read that reaches the missing part fails with `:truncated`, and other lookups still work.
- A save replaces any regular file of that name, and refuses a symbolic link. A `Reader` that's already open keeps the old archive. A new file gets the permissions of the caller's `grants.writable`, which by default make it private.
- A save whose name can't be saved, as when its folder is missing, fails before it takes any records.
- A save that's canceled or runs out of time leaves no other file behind, unless it's inside a `cores.without_blocking` that's interrupted, which counts as a crash.
- A merge that's refused before it takes any records needn't remove a killed save's hidden file.
- A merge fails before it takes any records if the target is missing, its name can't be saved, an archive is truncated or has a damaged index, the record sizes differ, the period ends before it starts, or another merge has the target. I can tell those apart.
- A replaced period includes its first and its last moment. A delivered record outside it gets its batch rejected, or fails a merge of archives.
- A rejection's position counts the records that the delivery has had accepted, and runs on from one delivered archive to the next. It's that of the first record at fault, and one that's both outside the period and out of order counts as outside.
- A merge drops the target's records by the moments that they store, and only those that it keeps have to be in order. So replacing a period can mend damage inside it.
- A merge doesn't wait for its turn, but fails as busy. A plain save takes no turn.
- A delivered archive is what its `Reader` opened, even if that name has since been replaced. If it's the target itself, its strikes are added again.
- If the target is deleted in the instant between a merge's finding it and opening it, the merge fails with `TargetChanged`, and leaves an empty file of that name.
- A merge also fails with `TargetChanged` if its target is only touched, or if its lock file is deleted or replaced.
- A lock file's name has only the first 249 bytes of its target's, so targets whose names start with the same 249 share their turns.
