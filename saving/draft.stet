// An archive that's being saved. It keeps the index and the parked records in step.

import grants
import io

import ../index/indexer { BadRecords, Indexer, is_index_of }
import ../index/records { RecordSize, times_in_both }
import ./scratch { PieceSize, Scratch }

// A proof can only read timestamps from as many bytes as a list could hold, which is 256 TiB.
const max_proved_size = 1 << 48

pub type Draft { builder: Indexer, scratch: Scratch }
  claim @scratch.records.size > max_proved_size or @builder.has_added(@scratch.records)

pub fn Draft.new(record_size: RecordSize, max_error: u32, piece_size: PieceSize) -> Draft {
  claim result.scratch.records.size == 0
  claim result.builder.record_size == record_size and result.builder.max_error() == max_error

  Draft { builder: Indexer(record_size, max_error), scratch: Scratch(piece_size) }
}

// Adds all of a batch, or else fails and adds none of it. `file` is the scratch file.
pub fn Draft.add(edit self, batch: [u8], file: grants.File) fails BadRecords | io.Error {
  spec earlier = old @scratch.records

  claim @scratch.records == if succeeds { earlier + batch } else { earlier }
  claim @builder.record_size == old @builder.record_size
  claim @builder.max_error() == (old @builder).max_error()

  // Whatever can fail comes before any change, so a caller may catch a failure and carry on.
  @scratch.make_room(file)
  @builder.add(batch)
  @scratch.add(batch)
  proof if @scratch.records.size <= max_proved_size {
    times_in_both(@scratch.records, earlier, batch, @builder.record_size)
  }
}

// Whether these are the records that were added, and an index that was fitted to them.
pub spec fn Draft.consists_of(self, index: [u8], parked: Scratch) -> Bool {
  all = @scratch.records
  parked.records == all
    and (all.size > max_proved_size
      or is_index_of(index, all, @builder.record_size, @builder.max_error()))
}

// Returns the index, and the records to copy behind it.
pub fn Draft.finish(take self) -> (List<u8>, Scratch) {
  claim (old self).consists_of(result.0, result.1)

  Draft { builder, scratch: parked } = take self
  (builder.finish(), parked)
}

// Replaces the file `name` with the archive. `file` is the scratch file.
pub fn Draft.save(take self, folder: grants.Writable, name: Str, file: grants.File) fails io.Error {
  // The records that it copies are those that were added, behind an index that was fitted to them.
  claim before Scratch.copy_behind(copied, index, _, _) { (old self).consists_of(index, copied) }

  // They're copied once, and only the file of that name is changed.
  claim Scratch.copy_behind.calls.size <= 1 and grants.Writable.save_with.calls.size <= 1
  claim before grants.Writable.save_with(_, saved, _) { saved == name }
  claim never uses files except [files.read, grants.Writable.save_with]

  claim if succeeds {
    Scratch.copy_behind returned _ and grants.Writable.save_with returned _
  }

  (index, parked) = @finish()
  folder.save_with(name, add => parked.copy_behind(index, file, add))
}
