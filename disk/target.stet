// Opens a merge's target.

part of disk

import ../merging/turns { Turn, with_turn }

type Target { index: Index, file: ArchiveFile }

// Passes `f` a merge's target. It stays the same file, even if a save gives its name to another.
fn with_target<E>(
  folder: grants.Writable,
  name: Str,
  f: fn(Target, Turn) -> MergeCounts fails E | io.Error,
) -> MergeCounts fails E | CantMerge | Damaged | TargetChanged | io.Error {
  // `with_open` would create a missing file, and follow a link.
  if folder.readable.stat(name)?.kind != :file {
    check_can_save(folder, name)
    fail CantMerge.missing_target
  }

  // The target is only opened in this merge's turn, so it has the strikes of every earlier one.
  with_turn(folder, name, turn => folder.with_open(name, durable: false, file => {
    turn.confirm(folder, name)  // So the file that was opened is the one that was found.
    f(Target { index: read_index(:granted(file)), file: :granted(file) }, turn)
  }))
}
