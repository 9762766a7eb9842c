# strikes

This package stores lightning strikes in time order, and quickly finds the first one at or after any moment, even among a billion.

An *archive* holds your records, one for each strike, with a small *index* ahead of them. The index is a list of straight-line *segments* that predict a record's position from its time, to within an error that you choose. A lookup makes one prediction and reads only the few records around it, which are called its *window*.

## Adding the package
Run `stet add DIR weather/strikes`, where DIR is this folder. Archives in memory need no permissions. To use files, add two indented lines to your package.stet:
- Put `may use Random, files` below the package's entry.
- Put `may edit .` below your program's `limits` line, if it has one, as it does after `stet new`. That allows archives in the current folder, so name your own folder if they're elsewhere.

## Saving an archive and looking up a moment
This is examples/basic.stet, followed by what it prints:

```stet
import grants
import io
import weather/strikes/disk

fn main() {
  // Each record here is 12 bytes: the timestamp, which has to come first, and a current in amps.
  disk.save(grants.writable("."), "july.strikes", record_size: 12, max_error: 32, add => {
    for (time, amps) in [(100, 31_000), (250, 12_000), (250, 9_000), (900, 45_000)] {
      var record = List<u8>()
      record.put_le64(u64.wrap(time))
      record.put_le32(u32(amps))
      add(record)  // This also takes many records at once.
    }
  })

  archive = disk.Reader.open(io.open("july.strikes"))
  for moment in [200, 901] {
    Console.print(match archive.find(moment) {
      some(strike) => "strike {strike.position}, at {strike.time}: {strike.record.load_le32(8)} A"
      none => "no strike at or after {moment}"
    })
  }
}
```
```text
strike 1, at 250: 12000 A
no strike at or after 901
```

`grants.writable(".")` makes a *grant*, which is a value that lets the package change the files in one folder. `disk.save` passes your function `add`, which takes a *batch* of one or more records in time order.

All of an archive's records have the same size. The first 8 bytes of each are a signed little-endian timestamp, in any unit, and the rest are yours. A window has at most `2 * max_error + 2` records, so a larger error gives a smaller index and longer reads. The error may be 0, and is 32 if you leave it out.

A `Reader` is an open archive, which holds only its index in memory. Its `find` gives the first strike at or after a moment, or none if there isn't one. To read on from that strike, call `records(first, end)` with a range of positions.

## Finding the nearest strike
If your clock may be a little fast or slow, `find_nearest` gives the strike whose time is closest to your moment, before or after. This is examples/nearest.stet:

```stet
import grants
import io
import weather/strikes/disk

fn main() {
  // Each record here is just its timestamp.
  var records = List<u8>()
  for time in [100, 250, 250, 900] { records.put_le_i64(time) }
  disk.save(grants.writable("."), "line.strikes", record_size: 8, add => add(records))

  archive = disk.Reader.open(io.open("line.strikes"))
  for trip in [260, 890, 575] {
    Console.print(match archive.find_nearest(trip, tolerance: 10) {
      some(strike) => "{trip}: strike {strike.position}, at {strike.time}, offset {strike.offset}"
      none => "{trip}: no strike within 10"
    })
  }
}
```
```text
260: strike 1, at 250, offset -10
890: strike 3, at 900, offset 10
575: no strike within 10
```

- The answer is a `Nearest`, whose `offset` is the strike's time minus your moment. That's an `i128`, since two timestamps can be farther apart than an `Int` holds.
- Exactly halfway between two strikes, the earlier wins. Of several that share a time, you get the first, as `find` does.
- `tolerance` is a `u64` in the timestamps' unit, and a strike exactly that far away counts. If you leave it out, only an empty archive gives none.

It reads a second window only if the first doesn't show where the strikes at the nearest time begin.

## Merging
A merge adds a *delivery* of records to an existing archive, which is its *target*. You can deliver batches, or other archives. This is examples/merge.stet:

```stet
import grants
import io
import weather/strikes { Period }
import weather/strikes/disk

fn main() {
  folder = grants.writable(".")
  disk.save(folder, "season.strikes", 8, add => add(records([100, 250, 250, 900])))
  disk.save(folder, "day.strikes", 8, add => add(records([200, 300, 400])))

  // Late strikes may fall anywhere among the archive's.
  late = disk.merge(folder, "season.strikes", record_size: 8, add => add(records([50, 1000])))
  Console.print("{late.kept} kept, {late.dropped} dropped, {late.added} added")

  // A reprocessed day takes the place of its first solutions.
  days = [disk.Reader.open(io.open("day.strikes"))]
  fixed = disk.merge_archives(folder, "season.strikes", days, Period { first: 200, last: 499 })
  Console.print("{fixed.kept} kept, {fixed.dropped} dropped, {fixed.added} added")
}

// Each record here is just its timestamp.
fn records(times: [Int]) -> List<u8> {
  var all = List<u8>()
  for time in times { all.put_le_i64(time) }
  all
}
```
```text
4 kept, 0 dropped, 2 added
4 kept, 2 dropped, 3 added
```

The target becomes just what a save of the merged records would give, with its own record size and error. At a shared moment its own strikes come first, and then the batches', or each archive's in the order listed. Identical records are all kept.

If you give a `Period`, which includes both of its ends, the merge drops the target's strikes in it, and the delivery takes their place. So that merge is safe to repeat, and an empty delivery just removes the period.

## Archives in memory
- `strikes.encode` returns an archive's bytes, and `strikes.Archive.open` opens them. An `Archive` has the same `find`, `find_nearest` and `records` as a `Reader`.
- `strikes.merge` and `strikes.merge_archives` return a merged archive's bytes and its counts.
- `strikes.Indexer` lets you write to storage of your own. An archive is what its `finish` returns, followed by the records.

## The demo
    stet build src/demo/main.stet -o tmp/demo
    tmp/demo tmp/storms --compare

This saves twenty million simulated strikes in tmp/storms, and checks a million lookups against the simulation. Each of those takes about a second, and the index is 0.8 MB of the 321 MB file. `--help` lists the options, and bench/README.md has more timings.

## What can go wrong

### Failures
| Failure | What it means |
|-|-|
| `BadRecords` | A batch has a `:partial_record`, or a record that's `:out_of_order` or `:outside_period`. None of the batch was added, so you may catch this and carry on. In a delivered archive, `:outside_period` fails the merge. It names the first such record, by its position in the whole delivery. |
| `Damaged` | A file is truncated, or its index is damaged. A lookup gives `:wrong_index` if the index doesn't describe the records. A merge gives `:unsorted_target`, or `:unsorted_delivery` with the archive's place in your list, if stored records that it would keep are out of order. |
| `CantMerge` | A merge didn't begin, because of a `:missing_target`, `:different_record_sizes` or a `:backward_period`, or because the target is `:busy`. |
| `TargetChanged` | Something else changed a merge's target. The merge changed no archive, so it's safe to deliver again. |
| `io.Error` | The name can't be saved, the disk failed, or the task was canceled. A grant that's narrowed to certain names, by `restrict_to`, can't save or merge. |

You aren't asked for any records if the name can't be saved, if the failure is `CantMerge`, or if the target is truncated or has a damaged index. `find_nearest` fails in the same ways as `find`, and `records` panics if you ask for positions that the archive doesn't have.

A save or a merge that fails or is cut off leaves the old archive whole. But if the disk fails in the very last step, the whole new archive may be there instead. So after an `io.Error`, look before you repeat a merge that has no period.

### Damaged records and strangers' files
**Damage to the records themselves isn't checked for,** since they have no checksum. It can make `find` or `find_nearest` fail, or give a wrong strike, or none, with no warning. So can overwriting a file in place while a `Reader` has it open, as `cp` does. Replacing it by a save, a merge or a rename is safe, and the `Reader` keeps the archive that it opened.

**A stranger's file can use up your memory,** which ends your program. A file's header decides how large its index and its windows are, so check its `index.max_error()` and `index.record_size` before a lookup.

### Disk space and memory
- A save or a merge needs free space for its result twice, beside the old archive. The records wait in a scratch file, at the top of the granted folder, until their index is known.
- A save holds a batch and about three times the index in memory, and opening a file takes about twice the index.
- A merge needs a save's memory, plus the archives' indexes and up to 8 MiB of buffers, or a record from each archive if that's more.
- Each delivered archive is an open `Reader`, so it counts toward the system's limit on open files.

### Turns and lock files
Merges into one target take turns, whether they're in tasks or in separate programs. While one has the target, the others fail with `CantMerge.busy`, so wait a little and try again. Lookups and plain saves take no turn, and never wait for one. A save that finishes during a merge stands, and the merge fails with `TargetChanged`. A save that finishes afterward replaces the merge's result.

A turn is a lock on an empty file that stays beside the target, such as `.season.strikes.lock` for `season.strikes`. The lock ends when its program does, so a killed merge blocks nobody. **Don't delete a lock file while merges may be running.** Everyone who merges has to be able to write it.

### A target that changes during a merge
A merge only replaces the archive that it read. It checks that the name still means that file, with the same size and modification time, and beside the same lock file. So it fails with `TargetChanged` if a link is switched, if the target is written or touched, or if the target, its folder or its lock file is renamed, replaced or deleted. The checks have three limits:
- **The last step can't be guarded.** The last check comes after all the records have been copied, and the system then flushes the new file and renames it. That took 4 ms for twenty million strikes, and takes longer on a slow or busy disk. An archive that's saved or renamed into the target's place just then is replaced, and a target that's removed just then comes back. Switching a link or renaming a folder is safe even then, and the merge finishes where it read.
- A merge checks before and after it opens a file or a folder, so it misses a change that's made and undone between the two. A name that vanishes just then may give an `io.Error`, or be left as an empty file.
- A merge can't tell two folders apart if both the target and its lock file are hard links that they share.

### Other tasks and time limits
A save or a merge keeps its core busy. If other tasks there have to run during a merge, call it as `tasks.uncanceled(forever, () => cores.without_blocking(() => …))`. It then runs to its end and returns its counts, even if the task is canceled or runs out of time. To give up early, have your own function fail in place of its next batch. That function may put limits on its own waits.

**No limit but `forever` is safe there,** and nor is `cores.without_blocking` by itself. Once that's interrupted, every call on files fails, including those that clean up. So a `cores.Interrupted` may leave the files that a kill would, and the merge may have happened, or still be about to. Look at the target before you repeat it.

### Leftover files
A save or a merge that's stopped by a kill, a panic, a power cut or a failing disk can leave two kinds of file behind.

The first is a hidden `.NAME.….saving~` file beside the archive, of up to its size. The next save or merge of that name removes it, if the disk has locks and that user may. **But if it was written while another save or merge of that name was under way, it may stay for good.** To clear those, call `file_changes.remove_temps(".")` from your own program, with the archive's folder, as a user who may remove them. That's safe at any time, since it spares each file that's in use, which deleting them by name wouldn't. The package can't do it for you, as a grant gives no way to ask which are in use.

The second is an empty `strikes-….scratch` file at the top of the granted folder, if the work was stopped in its first instant. If that folder is switched or renamed in that instant, the file stays even after a success, and may hold the records. Nothing removes these, and it's always safe to delete one.

## What's proved
These hold for any timestamps, and for any archive of up to 256 TiB, as long as memory lasts. For a file, they suppose that nothing writes it during a call or overwrites it once it's open, and any call may also fail with the disk's `io.Error`. A *sound* archive is one whose records are in order, and whose index predicts them to within its error.

**Making an archive**
- `encode` turns any records in time order into a sound archive that opens, and that holds them unchanged. It rejects other records, and never panics.
- For every moment, that archive's segments, as they're stored, predict its position to within `max_error`, after rounding. The floats that the fit uses never break that bound.
- An `Indexer` accepts a batch exactly when it's whole records that carry on in time order. It keeps the same bound, however the records were batched, and after a rejected batch.

**Opening and looking up, in memory and in a file**
- An archive opens exactly when its header and segments are possible and match their CRC-32s, and it has the size that its header gives. So one that's cut short never opens. Opening gets the index that's stored.
- In a sound archive, `find` gives the first strike at or after the moment, with that record's bytes, or none if there isn't one.
- In a sound archive, `find_nearest` gives the strike that comparing the moment with every strike would choose, with its position, time, record and exact offset. That includes both rules for ties. It gives none exactly when no strike is within the tolerance, or the archive is empty.
- If the records are in order, no index can make either call give a wrong answer, and nor can a file that's cut short after it's opened. The call gives the right answer, or fails. Good checksums don't show that an index describes its records, so every lookup checks its answer against the edges of its window.
- In a file, `find` makes at most one read, of just its window. `find_nearest` reads its moment's window at most once, makes at most one `find`, and reads nothing else. `records` returns the file's bytes for those positions, and only refuses if the file ends too soon.
- The window around a prediction has at most `2 * max_error + 2` records. That lookups use a window of that size is only tested, for files.
- No archive can make `open`, `find`, `find_nearest` or a `Reader`'s `records` panic. `Archive.open` and `Archive.find` also never loop forever.

**Saving a file**
- The records to be saved are exactly the batches that were accepted, in order, and the index is fitted to those. A batch that's rejected, or whose write fails, adds nothing.
- Each byte that goes to the scratch file is written at its own offset, and only leaves memory once that write has succeeded.
- If the scratch file gives back what was written, the bytes for the new file are the index and then those records, with none changed, skipped or repeated. Together they're a sound archive. They're copied once, and the copy only succeeds if all of them were passed on to be written.
- That copy changes no file but the one that you named.

**Merging**
- When a merge finishes, its result has exactly the target's records outside any replaced period, every delivered archive's, and the accepted batches. They're in time order, with the order at a shared moment that's given above, and the three counts are right.
- A batch that's rejected, or whose call fails on a read or a write, adds nothing, and what was merged so far isn't lost.
- A batch is accepted exactly when it's whole records, in the period, that are in time order and no earlier than the last one accepted. That's unless merging the earlier records fails.
- A merge is refused at the start if its period ends before it starts, or its record sizes differ.

What's proved of saves and merges is proved of their cores, and of calls that return. Unlike `encode`, they and `Indexer` aren't proved never to panic, since they keep some run-time checks, such as those on their counts.

## What's only tested
- The few lines around those cores are only tested. For a save, they try the name, open the scratch file, give the core your arguments and batches, and write the bytes that it passes on. For a merge, they give the core each archive's record size and count, read the records that it asks for, and pass its result on to be indexed and stored.
- On a working disk, a save of records in order succeeds, and its bytes reach the file. A merge of sound archives succeeds too, and gives a save's bytes. That's tried with many sizes of record and batch, against a plain sort, and at twenty million strikes.
- A save or a merge that fails or is cut off leaves a whole archive. That's tried with simulated crashes, power cuts, failing disks and saves at the same time.
- A save that's canceled leaves no stray file. Nor does a merge that lets other tasks run as advised, which only changes the target if it returns its counts. That's tried with cancels and deadlines at random instants.
- Hidden files are removed as described, and never while they're in use. That's tried with real programs that are killed.
- Merges take turns. That's tried with simulated faults, with eight real programs at once, and with one that's killed.
- A merge only replaces the archive that it read. That's tried with files, folders and links moved before each call that finds or reads a file.
- Each failure has the reason and the position that "Failures" gives, and comes before you're asked for records where it says so.
- A save or a merge holds few records in memory, opening a file reads none, and `find_nearest` makes no needless second read. A large index with a hole or a wrong checksum is refused without being loaded.
- The segments are the same however the records are batched, and the same as those of a fit that takes one record at a time.
- The checksums notice every single flipped bit in a sample index. About one in four billion random corruptions would pass a CRC-32.
- A separate program can add the package and use each call on this page, with just the permissions named here. The scripts in test/ take those steps, and the examples, from this page.

The index's size, how often the fit's floats give an answer, and all speeds are only measured.

## Reading the code
index/layout.stet describes the file, and index/fitter.stet the fit. AGENTS.md says where everything else is.
