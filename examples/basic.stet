import grants
import io
import strikes/disk

fn main() {
  // Each record here is 12 bytes: the timestamp, which has to come first, and a current in amps.
  disk.save(grants.writable("."), "july.strikes", record_size: 12, max_error: 32, add => {
    for (time, amps) in [(100, 31_000), (250, 12_000), (250, 9_000), (900, 45_000)] {
      var record = List<u8>()
      record.put_le64(u64.wrap(time))
      record.put_le32(u32(amps))
      add(record)  // This also takes many records at once.
    }
  })

  archive = disk.Reader.open(io.open("july.strikes"))
  for moment in [200, 901] {
    Console.print(match archive.find(moment) {
      some(strike) => "strike {strike.position}, at {strike.time}: {strike.record.load_le32(8)} A"
      none => "no strike at or after {moment}"
    })
  }
}
