# strikes

A file format for time-sorted lightning records, with a small learned index ahead of them. The index is a list of straight-line segments, fitted in one pass, that predict a record's position from a moment to within an error that you choose. A lookup makes one prediction, reads the small window around it, and returns the first strike at or after the moment.

## Using it
Add the package with `stet add DIR weather/strikes`, where DIR is this folder. Archives in memory need no permissions. To use files, add two indented lines to your package.stet:
- Put `may use Random, files` below the package's entry.
- Put `may edit .` below your program's `limits` line, if it has one, as it does after `stet new`. That's for archives in the current folder, so name your own folder if they're elsewhere.

A grant that's narrowed to certain names, by `restrict_to`, can't save or merge.

This is examples/basic.stet:

```stet
import grants
import io
import weather/strikes/disk

fn main() {
  // Each record here is 12 bytes: the timestamp, which has to come first, and a current in amps.
  disk.save(grants.writable("."), "july.strikes", record_size: 12, max_error: 32, add => {
    for (time, amps) in [(100, 31_000), (250, 12_000), (250, 9_000), (900, 45_000)] {
      var record = List<u8>()
      record.put_le64(u64.wrap(time))
      record.put_le32(u32(amps))
      add(record)  // This also takes many records at once.
    }
  })

  archive = disk.Reader.open(io.open("july.strikes"))
  for moment in [200, 901] {
    Console.print(match archive.find(moment) {
      some(strike) => "strike {strike.position}, at {strike.time}: {strike.record.load_le32(8)} A"
      none => "no strike at or after {moment}"
    })
  }
}
```
```text
strike 1, at 250: 12000 A
no strike at or after 901
```

A record has a fixed size. Its first 8 bytes are a signed little-endian timestamp, in any unit, and the rest are yours. A lookup reads at most `2 * max_error + 2` records, so a larger error gives a smaller index and longer reads.

| To | Call |
|-|-|
| Save records to a file, as they come | `disk.save`. It needs room on the disk for them twice, since they wait in a scratch file at the top of the folder that you grant. Its memory is a batch and about three times the index |
| Look up moments in a file | `disk.Reader.open`, and then `find`. Opening takes about twice the index in memory |
| Do both of those in memory, with no grants | `strikes.encode`, `strikes.Archive.open` and `find` |
| Find the strike nearest to a moment | `find_nearest`, on either kind of archive, as under "The nearest strike" |
| Merge records or other archives into a file | `disk.merge` and `disk.merge_archives`, as under "Merging" |
| Do that in memory, with no grants | `strikes.merge` and `strikes.merge_archives`, which return the new archive's bytes |
| Read on from a strike that you found | `records(first, end)`, on either kind of archive |
| Write to storage of your own | `strikes.Indexer`. An archive is what its `finish` returns, followed by the records |

Records that are out of order fail with `BadRecords`, and a truncated file or a damaged index with `Damaged`. index/layout.stet describes the file, and index/fitter.stet the fit.

**Damage to the records themselves isn't checked for,** since they have no checksum. It can make a lookup fail, or give a wrong strike, or none, with no warning. So can overwriting a file in place while a `Reader` has it open, as `cp` does. Replacing it by a save, a merge or a rename is safe.

**A save or a merge that's killed can leave files behind,** and so can one that's stopped by a panic, a power cut or a failing disk:
- A hidden `.NAME.….saving~` file beside the archive, of up to its size. The next save or merge of that name removes it, if the disk has locks and that user may. **But if it was written while another save or merge of that name was under way, it may stay for good.** To clear those, call `file_changes.remove_temps(".")` from your own program, with the archive's folder, as a user who may remove them. That's safe at any time, since it spares each file that's in use, which deleting them by name wouldn't. The package can't do it for you, as a grant gives no way to ask which are in use.
- An empty `strikes-….scratch` file at the top of the folder that you grant, if it was stopped in its first instant. If the granted folder is switched or renamed in that instant, that file stays even after a success, and may hold the records. Nothing removes these, and it's always safe to delete one.

## The nearest strike
If your clock may be a little fast or slow, `find_nearest` gives the strike whose time is closest to your moment, before or after. It works on a `Reader` and on an `Archive`. This is examples/nearest.stet:

```stet
import grants
import io
import weather/strikes/disk

fn main() {
  // Each record here is just its timestamp.
  var records = List<u8>()
  for time in [100, 250, 250, 900] { records.put_le_i64(time) }
  disk.save(grants.writable("."), "line.strikes", record_size: 8, add => add(records))

  archive = disk.Reader.open(io.open("line.strikes"))
  for trip in [260, 890, 575] {
    Console.print(match archive.find_nearest(trip, tolerance: 10) {
      some(strike) => "{trip}: strike {strike.position}, at {strike.time}, offset {strike.offset}"
      none => "{trip}: no strike within 10"
    })
  }
}
```
```text
260: strike 1, at 250, offset -10
890: strike 3, at 900, offset 10
575: no strike within 10
```

- You get a `Nearest`, with the strike's `position`, `time` and `record`, and its `offset`. That's its time minus your moment, so it's negative for an earlier strike. It's an `i128`, since two timestamps can be farther apart than an `Int` holds.
- Exactly halfway between two strikes, the earlier wins. Of several that share that time, you get the first, as `find` does.
- `tolerance` is a `u64` in the timestamps' unit. A strike exactly that far away counts, and if the nearest is any farther, you get none. If you leave it out, only an empty archive gives none.
- It fails in the same ways as `find`, and needs no more permissions. What's said above about damaged records goes for it too.

It reads your moment's window. If that doesn't show where the strikes at the nearest time begin, it also looks up that time, so it never reads more than two windows. Among the demo's twenty million strikes, a million random moments take about 0.9 s in the file and 0.3 s in memory, by bench/nearest.stet. Among a billion, they took 1.5 s in the file.

## Merging
A merge delivers records, in batches or as other archives, into an existing archive, the *target*. This is examples/merge.stet:

```stet
import grants
import io
import weather/strikes { Period }
import weather/strikes/disk

fn main() {
  folder = grants.writable(".")
  disk.save(folder, "season.strikes", 8, add => add(records([100, 250, 250, 900])))
  disk.save(folder, "day.strikes", 8, add => add(records([200, 300, 400])))

  // Late strikes may fall anywhere among the archive's.
  late = disk.merge(folder, "season.strikes", record_size: 8, add => add(records([50, 1000])))
  Console.print("{late.kept} kept, {late.dropped} dropped, {late.added} added")

  // A reprocessed day takes the place of its first solutions.
  days = [disk.Reader.open(io.open("day.strikes"))]
  fixed = disk.merge_archives(folder, "season.strikes", days, Period { first: 200, last: 499 })
  Console.print("{fixed.kept} kept, {fixed.dropped} dropped, {fixed.added} added")
}

// Each record here is just its timestamp.
fn records(times: [Int]) -> List<u8> {
  var all = List<u8>()
  for time in times { all.put_le_i64(time) }
  all
}
```
```text
4 kept, 0 dropped, 2 added
4 kept, 2 dropped, 3 added
```

The target becomes just what a save of the merged records would give, with its own record size and error. At a shared moment its own strikes come first, and then the batches', or each archive's in the order listed. Identical records are all kept. Given a `Period`, which includes both of its ends, a merge drops the target's strikes in it, and the delivery takes their place. So that merge is safe to repeat, and an empty delivery just removes the period.

| A merge fails with | If | Has it asked for records? |
|-|-|-|
| `CantMerge` | It's `:missing_target`, `:different_record_sizes`, `:backward_period` or `:busy` | No |
| `io.Error` | The name can't be saved | No |
| `Damaged` | The target is truncated or its index is damaged. `Reader.open` says so of a delivered archive | No |
| `BadRecords` | A batch has a `:partial_record`, or a record that's `:out_of_order` or `:outside_period`. It has added nothing, so you may catch that and carry on. In a delivered archive, `:outside_period` fails the merge, and names the first such record, counting through the archives as listed. Positions count within the delivery | Yes |
| `Damaged` | Stored records that would be kept are out of order: `:unsorted_target`, or `:unsorted_delivery` with the archive's place in your list | Maybe |
| `TargetChanged` | The name has come to mean another file, or none, or the target has been written. No archive has changed, so it's safe to deliver again | Maybe |
| `io.Error` | The disk fails, or the task is canceled | Maybe |

A merge that fails or is cut off leaves the target as it was, and an open `Reader` always keeps the archive that it opened. As with a save, if the disk fails in the very last step, the whole new archive may be there instead. So after an `io.Error`, look before you repeat a merge that has no period.

**Merges into one target take turns,** whether they're in tasks or in separate programs. While one has the target, the others fail with `CantMerge.busy`, so wait a little and try again. A turn is a lock on an empty file that stays beside the target: `.season.strikes.lock` for `season.strikes`. The lock ends when its program does, so a killed merge blocks nobody. Don't delete that file while merges may be running. Everyone who merges has to be able to write it.

**A plain save doesn't take turns with a merge.** If it finishes during one, it stands, and the merge fails with `TargetChanged`. If it finishes afterward, it replaces the merge's result. Lookups take no turn either, and never wait for one.

**A merge only replaces the archive that it read.** It checks that the name still means that file, with the same size and modification time, and beside the same lock file. So it also fails with `TargetChanged` if a link is switched, or the target or its folder is renamed or deleted. The last check comes after all the records have been taken and copied, and these are the limits:
- **The last step can't be guarded.** From that check on, the system flushes the new file to the disk and renames it. That took 4 ms for twenty million strikes here, and takes longer on a slow or busy disk. An archive that's saved or renamed into the target's own folder just then is replaced, and a target that's removed just then comes back. But switching a link or renaming a folder is safe even then, and the merge finishes where it read.
- **Nor can the instant in which it opens a file or a folder.** It checks on both sides of that, so it only misses a change that's made and undone between the two. A name that vanishes just then may give an `io.Error`, or be left as an empty file.
- It can't tell two folders apart if both the target and its lock file are hard links that they share.

**Like a save, a merge keeps its core busy.** If other tasks there have to run meanwhile, call it as `tasks.uncanceled(forever, () => cores.without_blocking(() => …))`. It then runs to its end and returns its counts, even if the task is canceled or runs out of time. To give up early, have your own function fail in place of its next batch. It may put limits on its own waits.

**No limit but `forever` is safe there,** and nor is `cores.without_blocking` by itself. Once that's interrupted, every call on files fails, including those that clean up. So a `cores.Interrupted` may leave the files that a kill would, and the merge may have happened, or still be about to. Look at the target before you repeat it.

**It needs free disk space for the result twice,** beside the old target, as a save does. So merging into the demo's 321 MB needs 643 MB more while it runs. Its memory is a save's, plus the archives' indexes and up to 8 MiB of buffers, or a record from each archive if that's more. Each delivered archive is an open `Reader`, so it counts toward the system's limit on open files.

These are the medians of three runs of bench/merges.stet, with the demo's 16-byte strikes and files that had just been written. test/large_merges.sh repeats all but the last.

| Target | Delivery | Time | Memory |
|-|-|-|-|
| None: a save, to compare with | 20,100,000 in batches | 0.36 s | 3 MB |
| 20 million | 100,000 in batches, spread over its whole time | 0.42 s | 4 MB |
| Those 100,000 | 20 million in batches | 0.37 s | 4 MB |
| Empty | 20 million in 365 daily archives | 0.38 s | 11 MB |
| Empty | 20 million in 365 archives that overlap strike by strike, which is the worst case | 1.4 s | 12 MB |
| 1 billion, in one run | 100,000 in batches. Saving that result took 23 s | 26 s | 177 MB |

## The demo
    stet build src/demo/main.stet -o tmp/demo
    tmp/demo tmp/storms --compare

It saves twenty million simulated strikes in tmp/storms, and checks a million lookups against the simulation. `--help` lists its options. These times are from one core of a shared Xeon, with 16-byte records, an error of 32, and files that had just been written:

| Strikes | File | Index | Simulate, index and save | A million lookups in the file | In memory | By binary search in memory |
|-|-|-|-|-|-|-|
| 20 million | 321 MB | 0.8 MB | 1.1 s | 1.1 s | 0.40 s | 0.91 s |
| 1 billion | 16 GB | 40 MB | 53 s | 2.1 s | | |

The billion took 150 MB of memory, and slow/billion.sh repeats it. Burstier storms need more segments: the twenty million take 9,082 with `--burstiness 0`, 33,739 with the default of 3, and 37,280 with 10.

## The benchmark
    stet build bench/season.stet -o tmp/season
    tmp/season tmp

It times a season's archive of 100 million 16-byte strikes, with lookups one at a time and in random order. These are the medians of three runs, which differed by up to a quarter:

| Save, in batches of 4,000 | Encode in memory | Open both | Five million lookups in the file | In memory |
|-|-|-|-|-|
| 2.7 s | 0.9 s | 5 ms | 7.5 s | 2.5 s |

It peaks at 3.25 GB, of which 3.2 GB are the caller's records and the encoded archive.

## What's proved
These hold for any timestamps, and for any archive of up to 256 TiB, as long as memory lasts. Running out of it ends your program, and a file's header decides how large its index and its windows are. So before a lookup in a stranger's file, check its `index.max_error()` and `index.record_size`.

**The error bound**
- For every moment, the segments as they're stored predict its position to within `max_error`, after rounding. That's so for `encode` and `Indexer`, however the records were batched, and after a rejected batch. For `disk.save`, see "Saving a file".
- The fit uses floats for speed, and their rounding never breaks that bound.

**In memory**
- Any records in time order make an archive that opens, and that holds them unchanged. Other records are rejected, and `encode` never panics.
- For any moment, that archive's `find` gives the first strike at or after it, with that record's bytes, or none if there isn't one. It never fails.
- An `Indexer` accepts a batch exactly when it's whole records that carry on in time order.
- The window around a prediction has at most `2 * max_error + 2` records. It isn't proved that lookups keep to that size, but it's tested for files.
- An archive opens exactly when its header and segments are possible and match their CRC-32s, and it has the size that its header gives. So one that's cut short never opens.
- No bytes can make `Archive.open` or `Archive.find` panic or loop forever.

**Reading a file.** What's said of a file's answers, here and under "The nearest strike", supposes that nothing writes the file during a call, or overwrites it once it's open. Any call may also fail with the disk's `io.Error`. A *sound* archive is one like those that `encode` makes: its records are in order, and its index keeps the error bound for them.
- `Reader.open` accepts exactly the archives that `Archive.open` does, and gets the index that the file stores.
- In a sound archive, `find` gives the first strike at or after the moment, with that record's bytes, or none if there isn't one. That's so for windows of any size.
- `records` returns the file's bytes for those positions, and only refuses if the file ends too soon.
- If the file is cut short after it's opened, `find` still gives the right strike, or fails.
- `find` reads the file at most once, and asks for just its window.
- No file can make `open`, `find` or `records` panic. But `records` does panic if you ask for positions that the archive doesn't have.

**The nearest strike**
- In a sound archive, `find_nearest` gives the strike that comparing the moment with every strike would choose, with its position, time, record and exact offset. That includes both rules for ties. It gives none exactly when the archive is empty or no strike is within the tolerance, and only the disk can make it fail.
- A sound archive gives the same answer in a file as in memory.
- If the records are in order, no index can make it give a wrong answer, and nor can a file that's cut short after it's opened. It gives the right one, or fails.
- In a file, it reads the moment's window at most once, and makes at most one `find`. It reads nothing else.
- No archive can make it panic.

**Saving a file**
- The records to be saved are exactly the batches that were accepted, in order, and the index is fitted to those. A batch that's rejected, or whose write fails, adds nothing.
- Each byte that goes to the scratch file is written at its own offset, and only leaves memory once that write has succeeded.
- If the scratch file gives back what was written, the bytes for the new file are the index and then those records, with none changed, skipped or repeated. Together they're a sound archive. They're copied once, and the copy only succeeds if all of them were passed on to be written.
- That copy changes no file but the one that you named.

Those four are proved of a save's core, in saving/. The few lines around it are only tested. They try the name, open the scratch file, give the core your name, record size, error and batches, and write the bytes that it passes on.

**Merging**
- When a merge finishes, its result has exactly the target's records outside any replaced period, every delivered archive's, and the batches that were accepted. None is lost, repeated or changed.
- They're in time order. At a shared moment the target's come first, then each archive's in the order listed, or the batches', and each keeps its own order.
- The counts of those kept, dropped and added are right.
- A batch that's rejected, or whose call fails on a read or a write, adds nothing, and what was merged so far isn't lost.
- A batch is accepted exactly when it's whole records, in the period, that are in time order and no earlier than the last one accepted. That's unless merging the earlier records fails. It's only tested that this doesn't happen with sound archives and a working disk.
- A merge is refused at the start if its period ends before it starts, or its record sizes differ.

Those are proved of a merge's core, in merging/, which files and memory share. The few lines around it are only tested. They tell the core each archive's record size and count, read the records that it asks for, and pass its result on to be indexed and stored. For a file, that's done by the save above.

## What's checked at run time
An index can have good checksums and still not describe its records. Each lookup checks its answer against the edges of its window, and fails with `:wrong_index` if they don't confirm it. It's proved that, with this check, no index can make either `find` give a wrong answer about records that are in order.

Unlike `encode`, `Indexer`, `disk.save` and the merges aren't proved never to panic. They keep some guards, such as those on their counts, and the proofs above are about the calls that return.

## What's only tested
- That a separate program can add the package, and use each call under "Using it", "The nearest strike" and "Merging" with just the permissions named there. The scripts in test/ take those steps, and the examples, from this page.
- That a save of records in order succeeds on a working disk, and that its bytes reach the file. That's tried with many sizes of record, batch and piece.
- That a save which fails or is cut off leaves a whole archive, either the old one or the new. That's tried with simulated crashes, power cuts, failing disks and saves at the same time.
- That a save to a name that can't be saved takes no records, and that a canceled one leaves no other file.
- That killed saves' hidden files are removed as "Using it" says, and none that's in use. That's tried with drawn mixes of the two, and with real programs that are killed.
- That a merge of sound archives succeeds, and gives a save's bytes, in a file and in memory. That's tried against a plain sort, and at twenty million strikes.
- That a merge only replaces the archive that it read. That's tried with files, folders and links moved before each call that finds or reads a file.
- That a merge which is called as advised, so that other tasks can run, leaves no stray file and only changes the target if it returns its counts. That's tried with cancels and deadlines at drawn instants.
- That merges take turns, and that one which fails or is cut off leaves a whole archive. That's tried with simulated faults, with eight real programs at once, and with one that's killed.
- Which failure a merge gives, the position that it names, and that it takes no records where the table above says so. That includes refusing a damaged target.
- Which failure `find_nearest` gives for a wrong index or a file that's been cut short, and that it makes no second read when the first shows the answer.
- That a save or a merge holds few records in memory, and that opening a file reads none.
- That a large index with a hole or a wrong checksum is refused without being loaded.
- That the segments are the very same however the records are batched, and the same as those of a fit that takes a record at a time.
- That the checksums notice damage. Every single flipped bit in a sample index is refused. About one in four billion random corruptions would pass a CRC-32.
- How small the index is, how often the floats give an answer, and how fast anything runs.
