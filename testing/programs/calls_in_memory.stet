// Uses each call that README.md offers with no permissions. test/importers.sh runs it as a separate
// program.

import strikes { Archive, Indexer, Period }

fn main() {
  var all = List<u8>()
  for time in [100, 250, 250, 900] { all.put_le64(u64(time)) }

  bytes = strikes.encode(all, 8)
  archive = Archive.open(bytes)
  for moment in [200, 901] {
    Console.print(match archive.find(moment) {
      some(strike) => "{moment}: strike {strike.position}, at {strike.time}"
      none => "{moment}: none"
    })
  }

  if archive.find_nearest(260) is some(strike) {
    Console.print("nearest to 260: strike {strike.position}, offset {strike.offset}")
  }

  Console.print("1 up to 4: {archive.records(1, 4).chunks(8).map(record => record.load_le64(0))}")

  var indexer = Indexer(8)
  indexer.add(all)
  Console.print("an index and its records give the same bytes: {indexer.finish() + all == bytes}")

  merged = strikes.merge(archive, 8, Period { first: 250, last: 900 }, add => add(all[24..]))
  Console.print("batches: {merged.counts.kept} kept, {merged.counts.added} added")
  doubled = strikes.merge_archives(archive, [archive])
  Console.print("archives: {Archive.open(doubled.bytes).index.record_count()} strikes")
}
