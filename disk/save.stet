// Saves an archive to a file. The proved core is in saving/.

part of disk

import codec

import ../index/indexer { default_max_error }
import ../saving/draft { Draft }
import ../saving/scratch { PieceSize, default_piece_size }

// Saves an archive of the records that `fill` passes to the function that it's given, in time order
// and any number at a time. A call of that function that fails has added nothing. If the name can't
// be saved, this fails without calling `fill`.
//
// The file is replaced all at once, so a failure or a crash never leaves part of an archive. The
// records wait in a scratch file until the index is known, so the folder needs room for them twice.
pub fn save<E>(
  folder: grants.Writable,
  name: Str,
  record_size: RecordSize,
  max_error: u32 = default_max_error,
  fill: fn(fn([u8]) fails BadRecords | io.Error) fails E | BadRecords | io.Error,
) fails E | BadRecords | io.Error uses Random, files {
  save_in_pieces(folder, name, record_size, max_error, default_piece_size, fill)
}

// Writes and copies the records about `piece_size` bytes at a time.
fn save_in_pieces<E>(
  folder: grants.Writable,
  name: Str,
  record_size: RecordSize,
  max_error: u32,
  piece_size: PieceSize,
  fill: fn(fn([u8]) fails BadRecords | io.Error) fails E | BadRecords | io.Error,
) fails E | BadRecords | io.Error {
  with_scratch_file(folder, name, file => {
    var draft = Draft(record_size, max_error, piece_size)
    fill(batch => draft.add(batch, file))
    draft.save(folder, name, file)
  })
}

// Passes `f` an empty file, where it can park the records that are to be saved as `name`.
fn with_scratch_file<T: Owned, E>(
  folder: grants.Writable,
  name: Str,
  f: fn(grants.File) -> T fails E | io.Error,
) -> T fails E | io.Error {
  // The caller may not be able to supply its records again.
  check_can_save(folder, name)

  scratch_name = "strikes-{codec.hex(Random.bytes(16))}.scratch"
  folder.with_open(scratch_name, durable: false, file => {
    // Without a name, its space is freed however the program ends.
    folder.remove(scratch_name, durable: false) catch e {
      // A canceled task can still create a file, but can only remove one as a cleanup.
      as_cleanup(() => folder.remove(scratch_name, durable: false))
      fail e
    }

    f(file)
  })
}

// Begins a save and abandons it, which tries the name and leaves any old file as it was.
fn check_can_save(folder: grants.Writable, name: Str) fails io.Error {
  folder.save_with(name, _ => { fail Abandoned {} }) catch Abandoned(_) {}
}

type Abandoned {}
