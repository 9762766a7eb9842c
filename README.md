# strikes

A file format for time-sorted lightning records, with a small learned index ahead of them. The index is a list of straight-line segments, fitted in one pass, that predict a record's position from a moment to within an error that you choose. A lookup makes one prediction, reads the small window around it, and returns the first strike at or after the moment.

## Using it
Add the package with `stet add DIR weather/strikes`, where DIR is this folder. To use files, put `may use Random, files` below its entry in your package.stet. This is examples/basic.stet:

```stet
import grants
import io
import weather/strikes/disk

fn main() {
  // Each record here is 12 bytes: the timestamp, which has to come first, and a current in amps.
  disk.save(grants.writable("."), "july.strikes", record_size: 12, max_error: 32, add => {
    for (time, amps) in [(100, 31_000), (250, 12_000), (250, 9_000), (900, 45_000)] {
      var record = List<u8>()
      record.put_le64(u64.wrap(time))
      record.put_le32(u32(amps))
      add(record)  // This also takes many records at once.
    }
  })

  archive = disk.Reader.open(io.open("july.strikes"))
  for moment in [200, 901] {
    Console.print(match archive.find(moment) {
      some(strike) => "strike {strike.position}, at {strike.time}: {strike.record.load_le32(8)} A"
      none => "no strike at or after {moment}"
    })
  }
}
```
```text
strike 1, at 250: 12000 A
no strike at or after 901
```

A record has a fixed size. Its first 8 bytes are a signed little-endian timestamp, in any unit, and the rest are yours. A lookup reads at most `2 * max_error + 2` records, so a larger error gives a smaller index and longer reads.

| To | Call |
|-|-|
| Save records to a file, as they come | `disk.save`. It needs room on the disk for them twice, and memory only for the index and a batch |
| Look up moments in a file | `disk.Reader.open`, and then `find` |
| Do both in memory, with no grants | `strikes.encode`, `strikes.Archive.open` and `find` |
| Read on from a strike that you found | `records(first, end)`, on either kind of archive |
| Write to storage of your own | `strikes.Indexer`. An archive is what its `finish` returns, followed by the records |

Records that are out of order fail with `BadRecords`, and a truncated file or a damaged index with `Damaged`. The records themselves have no checksum. index/layout.stet describes the file, and index/fitter.stet the fit.

## The demo
    stet build src/demo/main.stet -o tmp/demo
    tmp/demo tmp/storms --compare

It saves twenty million simulated strikes in tmp/storms, and checks a million lookups against the simulation. `--help` lists its options. These times are from one core of a shared Xeon, with 16-byte records, an error of 32, and files that had just been written:

| Strikes | File | Index | Simulate, index and save | A million lookups in the file | In memory | By binary search in memory |
|-|-|-|-|-|-|-|
| 20 million | 321 MB | 0.8 MB | 1.1 s | 1.1 s | 0.40 s | 0.91 s |
| 1 billion | 16 GB | 40 MB | 53 s | 2.1 s | | |

The billion took 150 MB of memory, and slow/billion.sh repeats it. Burstier storms need more segments: the twenty million take 9,082 with `--burstiness 0`, 33,739 with the default of 3, and 37,280 with 10.

## The benchmark
    stet build bench/season.stet -o tmp/season
    tmp/season tmp

It times a season's archive of 100 million 16-byte strikes, with lookups one at a time and in random order. These are the medians of three runs, which differed by up to a quarter:

| Save, in batches of 4,000 | Encode in memory | Open both | Five million lookups in the file | In memory |
|-|-|-|-|-|
| 2.7 s | 0.9 s | 5 ms | 7.5 s | 2.5 s |

It peaks at 3.25 GB, of which 3.2 GB are the caller's records and the encoded archive.

## What's proved
These hold for any number of records and any timestamps, as long as memory lasts.
- Any records in time order make an archive in memory that opens, and that holds them unchanged. Other records are rejected.
- For any moment, an answer from that archive's `find` is the first strike at or after it, with that record's bytes, or none if there isn't one. The only failure that it could give is `:wrong_index`. That it never does is only tested.
- A lookup's window has at most `2 * max_error + 2` records.
- An archive in memory opens exactly when its header and segments are possible and match their CRC-32s, and it has the size that its header gives. So one that's cut short never opens.
- No bytes can make `Archive.open` or `Archive.find` panic or loop forever.

## What's checked on every lookup
An index can have good checksums and still not describe its records. Each lookup checks its answer against the edges of its window, and fails with `:wrong_index` if they don't confirm it. It's proved that, with this check, no index can make `Archive.find` give a wrong answer about records that are in order.

## What's only tested
- That the stored segments predict every moment's position to within `max_error`, after rounding, and so that a sound archive never gives `:wrong_index`. The bound is proved for the plain fit, which takes a record at a time. But the package fits most records 32 at a time, in floats (index/runs.stet), and only tests show that this gives the same segments, however the records are batched.
- Files. `disk` uses the same fit, checks and search, but moving their bytes is only tested: against a full binary search, and with simulated crashes, power cuts, failing disks and saves at the same time. So is the single read for each lookup.
- That the checksums notice damage. Every single flipped bit in a sample index is refused. About one in four billion random corruptions would pass a CRC-32.
- How small the index is, and how fast anything runs.
