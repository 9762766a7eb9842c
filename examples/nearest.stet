import grants
import io
import strikes/disk

fn main() {
  // Each record here is just its timestamp.
  var records = List<u8>()
  for time in [100, 250, 250, 900] { records.put_le_i64(time) }
  disk.save(grants.writable("."), "line.strikes", record_size: 8, add => add(records))

  archive = disk.Reader.open(io.open("line.strikes"))
  for trip in [260, 890, 575] {
    Console.print(match archive.find_nearest(trip, tolerance: 10) {
      some(strike) => "{trip}: strike {strike.position}, at {strike.time}, offset {strike.offset}"
      none => "{trip}: no strike within 10"
    })
  }
}
