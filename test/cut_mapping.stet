// Cuts a real file shorter and shorter while it's mapped, since a fake has no pages to lose. The
// mapped reader has to answer and fail just as the plain one does.

import io
import strikes { Damaged, Strike }
import strikes/disk
import strikes/mapped

const path = "tmp/cut_mapping.strikes"
const count = 2000

fn main() -> u8 {
  var all = List<u8>()
  for time in 0..count {
    all.put_le_i64(time)
    all.put_le_i64(-1)
  }

  bytes = strikes.encode(all, 16, 2)
  io.make_folders("tmp")
  io.save(path, bytes)
  plain = disk.Reader.open(io.open(path))
  reader = mapped.Reader.open(io.open(path))
  file = io.open_to_write(path)
  io.remove(path)

  for cut in 0..bytes.size by 101 {
    file.resize(bytes.size - cut)
    for moment in 0..=count {
      if outcome(() => reader.find(moment)) != outcome(() => plain.find(moment)) {
        Log.line("the readers differ at moment {moment}, with {cut} bytes cut off")
        return 1
      }
    }
  }

  0
}

type Outcome = answer(Strike?) | truncated

fn outcome(find: fn() -> Strike? fails Damaged | io.Error) -> Outcome {
  :answer(find() catch :truncated { return :truncated })
}
