// Merges into an archive's file. The proved core is in merging/, and disk/target.stet keeps a merge
// from replacing the wrong archive.

part of disk

import ../merging/merger { Merger, Part, Stored, place_of }
import ../saving/draft { Draft }
import ../saving/scratch { PieceSize, default_piece_size }

// Merges into the archive `name` the records that `fill` passes to the function that it's given, in
// time order and any number at a time. A call of that function that fails has added nothing.
//
// The archive keeps its error, and at a shared moment its own strikes come first. Those in the
// period that it's `replacing` are dropped, and a record outside that period is rejected.
//
// The result is saved as by `save`. `fill` isn't called if the merge fails with `CantMerge`, the
// name can't be saved, or the archive is cut short or has a damaged index.
//
// While one merge has an archive, others fail with `CantMerge.busy`. A `save` takes no turn.
// If that, or anything else, gives the name another meaning, the merge fails with `TargetChanged`.
pub fn merge<E>(
  folder: grants.Writable,
  name: Str,
  record_size: RecordSize,
  replacing: Period? = none,
  fill: fn(
    fn([u8]) fails BadRecords | Damaged | io.Error,
  ) fails E | BadRecords | Damaged | io.Error,
) -> MergeCounts fails E | BadRecords | CantMerge | Damaged | TargetChanged | io.Error
    uses Random, files {
  merge_in_pieces(folder, name, [], record_size, replacing, default_piece_size, fill)
}

// Does the same with other archives' records. At a shared moment, they're in the order listed.
pub fn merge_archives(
  folder: grants.Writable,
  name: Str,
  archives: [Reader],
  replacing: Period? = none,
) -> MergeCounts fails BadRecords | CantMerge | Damaged | TargetChanged | io.Error
    uses Random, files {
  merge_in_pieces(folder, name, archives, none, replacing, default_piece_size, _ => {})
}

// `batch_record_size` is none if there will be no batches. strikes.stet does the same in memory.
fn merge_in_pieces<E>(
  folder: grants.Writable,
  name: Str,
  archives: [Reader],
  batch_record_size: RecordSize?,
  replacing: Period?,
  piece_size: PieceSize,
  fill: fn(
    fn([u8]) fails BadRecords | Damaged | io.Error,
  ) fails E | BadRecords | Damaged | io.Error,
) -> MergeCounts fails E | BadRecords | CantMerge | Damaged | TargetChanged | io.Error {
  with_target(folder, name, target => {
    stored = [Stored(target.index)] + archives.map(archive => Stored(archive.index))
    var merging = Merger(stored, batch_record_size, replacing, piece_size)
    with_scratch_file(folder, name, file => {
      var draft = Draft(target.index.record_size, target.index.max_error(), piece_size)
      fill(batch => {
        merging.add(
          batch,
          part => read_part(target, archives, part),
          piece => draft.add(piece, file),
        )
      })

      counts =
        merging.finish(part => read_part(target, archives, part), piece => draft.add(piece, file))
      target.replace_with(draft, file)
      counts
    })
  })
}

fn read_part(target: Target, archives: [Reader], part: Part) -> List<u8> fails Damaged | io.Error {
  match place_of(part.source) {
    none => target.file.bytes(target.index.offset_of(part.first), target.index.offset_of(part.end))
    some(place) => archives[place].records(part.first, part.end)
  }
}
