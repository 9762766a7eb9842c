// A merge's target, and the checks that stop a merge from replacing an archive that it never read.
//
// A turn only keeps out other merges. A save, a rename or a switched link can still give the
// target's name to another file. So a merge notes two files as it begins: the archive, and its lock
// file. That one stands for the folder, since a grant can't say which folder a link leads to. Each
// check fails with `TargetChanged` unless both names still mean those files.
//
//   When                             What it guards against
//   1. The target has been opened    Reading an archive other than the one whose turn it has
//   2. The result is ready           Beginning the new file in another folder, or in none
//   3. The new file has been begun   A switch since check 2, even one that's undone before check 4
//   4. The records have been copied  Replacing whatever took the name during the copy
//
// Nothing can guard the flush and the rename that follow check 4. README.md gives that limit.

part of disk

import ../merging/turns { lock_name, make_lock_file, with_turn }
import ../saving/draft { Draft }
import ../saving/scratch { Scratch }

// The open archive, which stays the same file whatever becomes of its name.
type Target { index: Index, file: ArchiveFile, identity: Identity }

// Where a merge found its target, and the files that were there.
type Identity { folder: read grants.Writable, name: Str, lock: io.Stat, archive: io.Stat }

// Takes the turn of the archive `name`, opens it, and passes it to `f`.
fn with_target<E>(
  folder: grants.Writable,
  name: Str,
  f: fn(Target) -> MergeCounts fails E | io.Error,
) -> MergeCounts fails E | CantMerge | Damaged | TargetChanged | io.Error {
  // `with_open` would create a missing file, and follow a link.
  if folder.readable.stat(name)?.kind != :file {
    check_can_save(folder, name)
    fail CantMerge.missing_target
  }

  // An open file can't be asked which one it is, so both are looked at before they're opened.
  make_lock_file(folder, name)
  lock = look_at(folder, lock_name(name))
  with_turn(folder, name, () => {
    // The archive is only looked at in this merge's turn, so it has every earlier merge's strikes.
    archive = look_at(folder, name)
    if archive.kind != :file { fail TargetChanged {} }

    identity = Identity { folder, name, lock, archive }
    folder.with_open(name, durable: false, file => {
      identity.check()  // 1
      f(Target { index: read_index(:granted(file)), file: :granted(file), identity })
    })
  })
}

// Does what `Draft.save` does, with the checks around it. `file` is the draft's scratch file.
fn Target.replace_with(self, take merged: Draft, file: grants.File) fails TargetChanged | io.Error {
  // The records that it copies are those that were added, behind an index that was fitted to them.
  claim before Scratch.copy_behind(copied, index, _, _) { (old merged).consists_of(index, copied) }

  // They're copied once, and only the file of the target's name is changed.
  claim Scratch.copy_behind.calls.size <= 1 and grants.Writable.save_with.calls.size <= 1
  claim before grants.Writable.save_with(_, saved, _) { saved == @identity.name }
  claim never uses files except [files.read, grants.Writable.save_with]

  claim if succeeds {
    Scratch.copy_behind returned _ and grants.Writable.save_with returned _
  }

  (index, parked) = merged.finish()
  @identity.check()  // 2

  // This opens the folder first and keeps to it, wherever a link or a rename then takes the name.
  @identity.folder.save_with(@identity.name, add => {
    @identity.check()  // 3
    parked.copy_behind(index, file, add)
    @identity.check()  // 4
  })
}

// Fails unless the name still means the same archive, unwritten, beside the same lock file.
fn Identity.check(self) fails TargetChanged | io.Error {
  if not look_at(@folder, lock_name(@name)).is_same_file(@lock)
      or look_at(@folder, @name) != @archive {
    fail TargetChanged {}
  }
}

// The name led to a file before, so it's a change if it now leads nowhere, or out of the grant.
fn look_at(folder: grants.Writable, name: Str) -> io.Stat fails TargetChanged | io.Error {
  found = folder.readable.stat(name) catch io.Error {
    reason: :not_folder | :invalid | :denied,
    ..,
  } {
    none
  }

  found else fail TargetChanged {}
}
