# Notes

## Open questions
1. **Should a `Reader` notice that its file was overwritten in place?** It doesn't. After a longer archive was written over an open one, as `cp` would, 981 of 1,000 lookups gave a wrong position with no warning. Checking the file at each lookup would catch most of that, for a second system call each time. README.md warns of it.
2. **Does rule 6's memory have to hold for very small errors?** The index is always in memory. With an error of 0 it can be as large as the records: saving 320 MB of them took 900 MB, and opening them took 600 MB. A billion would need about 45 GB. The alternative is to keep the segments on disk, and make a second read in each lookup.
3. **Should `Reader.open` take a limit on the index's size?** It has none, so an index that's really stored in full, with a good checksum, is loaded even if that ends the program for lack of memory. A limit would matter for files from strangers.
4. **Should the scratch file go beside the archive?** It's at the top of the granted folder, even for a name such as `2027/july`. So that top has to be writable, and its disk needs room for the records. A grant that's narrowed by `restrict_to` can't save at all, which only a separate grant for the scratch file would mend.

## Rules that must always hold
1. Whatever moment I ask for, I get the first strike at or after it, or none if there isn't one, just as a full binary search would tell me.
2. For every moment, the prediction is within the error that I chose, after rounding, and using the segments as they're stored.
3. A lookup reads only the small window around its prediction.
4. A truncated file or a damaged index is refused. It never gives me a wrong strike, and never crashes my program.
5. The archive holds exactly the records that I gave it. If they're out of order, or the save fails, I'm told, and my old file is still whole. Only if the disk fails in the save's last step may the whole new archive be there instead.
6. A billion strikes fit, at any timestamps, and I don't need the memory to hold them.
7. I supply each record once, which is what the spec's "one pass" means. A save may park the records and copy them, and the fit may look again at the short run that it has in hand.
8. Damage to the records themselves needn't be noticed, so rules 1 and 2 are about records that are as I saved them. README.md says plainly that such damage can make a lookup fail, or give a wrong strike with no warning.
9. My own program, in a folder of its own, can add the package as README.md says, and then build and use everything that README.md offers, with only the permissions that it names. README.md's example runs there as shown.

## Other rules
- Of several strikes that share a moment, a lookup finds the one that was added first.
- An archive may be empty, and then every lookup finds none.
- The error may be 0, and is 32 if the caller doesn't choose one.
- A batch that's rejected adds none of its records, and the caller may carry on with another.
- A file with bytes after its last record is refused, as is one of an unknown version.
- If a file is cut short after it's opened, a read that reaches the missing part fails with `:truncated`, and other lookups still work.
- A save replaces any regular file of that name, and refuses a symbolic link. A `Reader` that's already open keeps the old archive. A new file gets the permissions of the caller's `grants.writable`, which by default make it private.
- A save whose name can't be saved, as when its folder is missing, fails before it takes any records.
- A save that's canceled or runs out of time leaves no other file behind. A crash or a failing disk in its first instant may leave an empty `strikes-….scratch` file, which is safe to delete.
- A crash while a save writes the archive may leave a hidden `.NAME.….saving~` file, up to the archive's size. The next save of that name removes it.
