# strikes

A file format for time-sorted lightning records, with a small learned index ahead of them. The index is a list of straight-line segments, fitted in one pass, that predict a record's position from a moment to within an error that you choose. A lookup makes one prediction, reads the small window around it, and returns the first strike at or after the moment.

## Using it
Add the package with `stet add DIR weather/strikes`, where DIR is this folder. Archives in memory need no permissions. To use files, add two indented lines to your package.stet:
- Put `may use Random, files` below the package's entry.
- Put `may edit .` below your program's `limits` line, if it has one, as it does after `stet new`. That's for archives in the current folder, so name your own folder if they're elsewhere.

This is examples/basic.stet:

```stet
import grants
import io
import weather/strikes/disk

fn main() {
  // Each record here is 12 bytes: the timestamp, which has to come first, and a current in amps.
  disk.save(grants.writable("."), "july.strikes", record_size: 12, max_error: 32, add => {
    for (time, amps) in [(100, 31_000), (250, 12_000), (250, 9_000), (900, 45_000)] {
      var record = List<u8>()
      record.put_le64(u64.wrap(time))
      record.put_le32(u32(amps))
      add(record)  // This also takes many records at once.
    }
  })

  archive = disk.Reader.open(io.open("july.strikes"))
  for moment in [200, 901] {
    Console.print(match archive.find(moment) {
      some(strike) => "strike {strike.position}, at {strike.time}: {strike.record.load_le32(8)} A"
      none => "no strike at or after {moment}"
    })
  }
}
```
```text
strike 1, at 250: 12000 A
no strike at or after 901
```

A record has a fixed size. Its first 8 bytes are a signed little-endian timestamp, in any unit, and the rest are yours. A lookup reads at most `2 * max_error + 2` records, so a larger error gives a smaller index and longer reads.

| To | Call |
|-|-|
| Save records to a file, as they come | `disk.save`. It needs room on the disk for them twice, since they wait in a scratch file at the top of the folder that you grant. Its memory is a batch and about three times the index |
| Look up moments in a file | `disk.Reader.open`, and then `find`. Opening takes about twice the index in memory |
| Do both in memory, with no grants | `strikes.encode`, `strikes.Archive.open` and `find` |
| Read on from a strike that you found | `records(first, end)`, on either kind of archive |
| Write to storage of your own | `strikes.Indexer`. An archive is what its `finish` returns, followed by the records |

Records that are out of order fail with `BadRecords`, and a truncated file or a damaged index with `Damaged`. index/layout.stet describes the file, and index/fitter.stet the fit.

**Damage to the records themselves isn't checked for,** since they have no checksum. It can make a lookup fail, or give a wrong strike, or none, with no warning. So can overwriting a file in place while a `Reader` has it open, as `cp` does. Replacing it by `disk.save` or a rename is safe.

## The demo
    stet build src/demo/main.stet -o tmp/demo
    tmp/demo tmp/storms --compare

It saves twenty million simulated strikes in tmp/storms, and checks a million lookups against the simulation. `--help` lists its options. These times are from one core of a shared Xeon, with 16-byte records, an error of 32, and files that had just been written:

| Strikes | File | Index | Simulate, index and save | A million lookups in the file | In memory | By binary search in memory |
|-|-|-|-|-|-|-|
| 20 million | 321 MB | 0.8 MB | 1.1 s | 1.1 s | 0.40 s | 0.91 s |
| 1 billion | 16 GB | 40 MB | 53 s | 2.1 s | | |

The billion took 150 MB of memory, and slow/billion.sh repeats it. Burstier storms need more segments: the twenty million take 9,082 with `--burstiness 0`, 33,739 with the default of 3, and 37,280 with 10.

## The benchmark
    stet build bench/season.stet -o tmp/season
    tmp/season tmp

It times a season's archive of 100 million 16-byte strikes, with lookups one at a time and in random order. These are the medians of three runs, which differed by up to a quarter:

| Save, in batches of 4,000 | Encode in memory | Open both | Five million lookups in the file | In memory |
|-|-|-|-|-|
| 2.7 s | 0.9 s | 5 ms | 7.5 s | 2.5 s |

It peaks at 3.25 GB, of which 3.2 GB are the caller's records and the encoded archive.

## What's proved
These hold for any timestamps, and for any archive of up to 256 TiB, as long as memory lasts.

**The error bound**
- For every moment, the segments as they're stored predict its position to within `max_error`, after rounding. That's so for `encode`, `Indexer` and `disk.save`, however the records were batched, and after a rejected batch.
- That covers the fit that callers get, which takes most records 32 at a time, in floats. Whenever the floats give a range of slopes, it's exactly the range that integers would. When they can't tell, those records are fitted one at a time.

**In memory**
- Any records in time order make an archive that opens, and that holds them unchanged. Other records are rejected, and `encode` never panics.
- An `Indexer` accepts a batch exactly when it's whole records that carry on in time order.
- For any moment, that archive's `find` gives the first strike at or after it, with that record's bytes, or none if there isn't one. It never fails.
- A lookup's window has at most `2 * max_error + 2` records.
- An archive opens exactly when its header and segments are possible and match their CRC-32s, and it has the size that its header gives. So one that's cut short never opens.
- No bytes can make `Archive.open` or `Archive.find` panic or loop forever.

**Reading a file.** The first four suppose that nothing writes the file during a call, or overwrites it once it's open. Any call may also fail with the disk's `io.Error`.
- `Reader.open` accepts exactly the archives that `Archive.open` does, and gets the index that the file stores.
- In a file that holds an archive like `encode`'s, `find` gives the first strike at or after the moment, with that record's bytes, or none if there isn't one. That's so for windows of any size.
- `records` returns the file's bytes for those positions, and only refuses if the file ends too soon.
- If the file is cut short after it's opened, `find` still gives the right strike, or fails.
- `find` reads the file at most once, and asks for just its window.
- No file can make `open`, `find` or `records` panic. Asking `records` for positions beyond the record count does.

**Saving a file**
- The records to be saved are exactly the batches that were accepted, in order, and the index is fitted to those. A batch that's rejected, or whose write fails, adds nothing.
- Each byte that goes to the scratch file is written at its own offset, and only leaves memory once that write has succeeded.
- If the scratch file gives back what was written, the pieces that are made for the new file are the index and then those records, with no byte changed, skipped or repeated. Together they're an archive like `encode`'s. They're made once, and the copy only succeeds once every piece has been passed on.
- That copy changes no file but the one that you named.

Those four are proved of saving/. The two lines there that hand each piece to std's `save_with` are only tested, and so are the few lines of `disk.save` that try the name, open the scratch file and pass the batches on.

## What's checked at run time
An index can have good checksums and still not describe its records. Each lookup checks its answer against the edges of its window, and fails with `:wrong_index` if they don't confirm it. It's proved that, with this check, no index can make either `find` give a wrong answer about records that are in order.

Unlike `encode`, `Indexer` and `disk.save` aren't proved never to panic. They keep some guards, such as those on their counts, and the proofs above are about the calls that return.

## What's only tested
- That a separate program can add the package, and use each call under "Using it" with just the permissions named there. The scripts in test/ take those steps, and the example, from this page.
- That a save of records in order succeeds on a working disk, and that its bytes reach the file. That's tried with many sizes of record, batch and piece.
- That a save which fails or is cut off leaves a whole archive, either the old one or the new. That's tried with simulated crashes, power cuts, failing disks and saves at the same time.
- That a save to a name that can't be saved takes no records, and that a canceled one leaves no other file.
- That a save holds few records in memory, and that opening a file reads none.
- That a large index with a hole or a wrong checksum is refused without being loaded.
- That the segments are the very same however the records are batched, and the same as those of a fit that takes a record at a time.
- That the checksums notice damage. Every single flipped bit in a sample index is refused. About one in four billion random corruptions would pass a CRC-32.
- How small the index is, how often the floats give an answer, and how fast anything runs.
