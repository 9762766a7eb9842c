import grants
import io
import strikes { Period }
import strikes/disk

fn main() {
  folder = grants.writable(".")
  disk.save(folder, "season.strikes", 8, add => add(records([100, 250, 250, 900])))
  disk.save(folder, "day.strikes", 8, add => add(records([200, 300, 400])))

  // Late strikes may fall anywhere among the archive's.
  late = disk.merge(folder, "season.strikes", record_size: 8, add => add(records([50, 1000])))
  Console.print("{late.kept} kept, {late.dropped} dropped, {late.added} added")

  // A reprocessed day takes the place of its first solutions.
  days = [disk.Reader.open(io.open("day.strikes"))]
  fixed = disk.merge_archives(folder, "season.strikes", days, Period { first: 200, last: 499 })
  Console.print("{fixed.kept} kept, {fixed.dropped} dropped, {fixed.added} added")
}

// Each record here is just its timestamp.
fn records(times: [Int]) -> List<u8> {
  var all = List<u8>()
  for time in times { all.put_le_i64(time) }
  all
}
