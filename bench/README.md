# Timings

These times are from one core of a shared Xeon, with 16-byte records, an error of 32, and files that had just been written.

## The demo
The main README.md says how to run it.

| Strikes | File | Index | Simulate, index and save | A million lookups in the file | In memory | By binary search in memory |
|-|-|-|-|-|-|-|
| 20 million | 321 MB | 0.8 MB | 1.1 s | 1.1 s | 0.40 s | 0.91 s |
| 1 billion | 16 GB | 40 MB | 53 s | 2.1 s | | |

The billion took 150 MB of memory, and slow/billion.sh repeats it. Burstier storms need more segments: the twenty million take 9,082 with `--burstiness 0`, 33,739 with the default of 3, and 37,280 with 10.

## Nearest strikes
bench/nearest.stet asks for the strikes nearest to a million random moments. Among the demo's twenty million, that takes about 0.9 s in the file and 0.3 s in memory. Among a billion, it took 1.5 s in the file.

## Merges
These are the medians of three runs of bench/merges.stet, with the demo's strikes. test/large_merges.sh repeats all but the last.

| Target | Delivery | Time | Memory |
|-|-|-|-|
| None: a save, to compare with | 20,100,000 in batches | 0.36 s | 3 MB |
| 20 million | 100,000 in batches, spread over its whole time | 0.42 s | 4 MB |
| Those 100,000 | 20 million in batches | 0.37 s | 4 MB |
| Empty | 20 million in 365 daily archives | 0.38 s | 11 MB |
| Empty | 20 million in 365 archives that overlap strike by strike, which is the worst case | 1.4 s | 12 MB |
| 1 billion, in one run | 100,000 in batches. Saving that result took 23 s | 26 s | 177 MB |

## A season
    stet build bench/season.stet -o tmp/season
    tmp/season tmp

It times a season's archive of 100 million 16-byte strikes, with lookups one at a time and in random order. These are the medians of three runs, which differed by up to a quarter:

| Save, in batches of 4,000 | Encode in memory | Open both | Five million lookups in the file | In memory |
|-|-|-|-|-|
| 2.7 s | 0.9 s | 5 ms | 7.5 s | 2.5 s |

It peaks at 3.25 GB, of which 3.2 GB are the caller's records and the encoded archive.
