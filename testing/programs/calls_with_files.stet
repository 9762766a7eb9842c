// Uses each call that README.md offers for files, apart from those in examples/merge.stet and
// examples/nearest.stet. test/importers.sh runs it as a separate program.

import grants
import io
import strikes { BadRecords, Damaged, Indexer }
import strikes/disk { Reader }

fn main() {
  four = records([(100, 31_000), (250, 12_000), (250, 9_000), (900, 45_000)])
  save("july.strikes", four)
  saved = io.read("july.strikes")
  Console.print("saved {saved.size} bytes")

  archive = Reader.open(io.open("july.strikes"))
  Console.print("251: {found(archive, 251)}")
  part = archive.records(1, 3)
  Console.print("1 up to 3: {part.size} bytes, {part.chunks(12).map(record => describe(record))}")

  io.save("cut.strikes", saved[..111])
  _ = Reader.open(io.open("cut.strikes")) catch Damaged(problem) {
    Console.print("111 bytes: {problem}")
  }

  save("july.strikes", records([(100, 1), (250, 2), (200, 3)])) catch BadRecords(problem) {
    Console.print("100, 250, 200: {problem}")
  }

  Console.print("the old file is unchanged: {io.read("july.strikes") == saved}")

  Console.print("encode gives the same bytes: {strikes.encode(four, 12, 32) == saved}")
  var indexer = Indexer(12, 32)
  indexer.add(four)
  Console.print("so does an index and its records: {indexer.finish() + four == saved}")

  // These are enough to be parked in the scratch file, and a window is too large for the stack.
  many = records(List.filled_by(100_000, i => (i * i, u32(i))))
  save("august.strikes", many, max_error: 500)
  Console.print("a large file: {found(Reader.open(io.open("august.strikes")), 1_000_001)}")
}

fn records(strikes_seen: [(Int, u32)]) -> List<u8> {
  var all = List<u8>()
  for (time, amps) in strikes_seen {
    all.put_le64(u64.wrap(time))
    all.put_le32(amps)
  }

  all
}

fn save(name: Str, all: [u8], max_error: u32 = 32) {
  disk.save(grants.writable("."), name, 12, max_error, add => {
    for record in all.chunks(12) { add(record) }
  })
}

fn found(archive: Reader, moment: Int) -> Text {
  strike = archive.find(moment) else return "none"
  "strike {strike.position}, {describe(strike.record)}"
}

fn describe(record: [u8]) -> Text { "{record.load_le32(8)} A at {record.load_le64(0)}" }
