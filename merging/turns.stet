// Lets one merge at a time have a target, among all the tasks and programs on a machine.
//
// A merge's turn is the system's lock on an empty file beside the target, so it ends however the
// program does. The target itself can't carry the lock, since each merge replaces it. The empty
// file is never removed, or one merge could lock the old one while another locked a new one.

import grants
import io

import ./merger { CantMerge }

// With its dot and its ending, a lock file's name then fits in the 255 bytes that disks allow.
// Targets whose names only differ after this many bytes share their turns.
const longest_stem = 249

// A merge's target stopped being the archive that it had found. The merge changed no archive, so
// it's safe to deliver again.
pub data TargetChanged {}

pub TargetChanged is Shown {
  fn text(self) -> Text { "the target changed during the merge, so nothing was merged" }
}

// The files that a merge found as its turn began. A turn only keeps out other merges, so a save, a
// rename or a switched link can still give their names to other files.
pub type Turn { lock: io.Stat, target: io.Stat }

// Runs `f` in the target's turn, or fails with `:busy` if another merge has it.
pub fn with_turn<T: Owned, E>(
  folder: grants.Writable,
  name: Str,
  f: fn(Turn) -> T fails E | io.Error,
) -> T fails E | CantMerge | TargetChanged | io.Error {
  // An open file can't be asked which one it is, so this one is made and looked at beforehand.
  folder.with_open(lock_name(name), durable: false, _ => {})
  lock = look_at(folder, lock_name(name))
  folder.with_open(lock_name(name), durable: false, file => {
    file.lock(:exclusive) catch io.Error { reason: :busy, .. } { fail CantMerge.busy }
    target = look_at(folder, name)
    if target.kind != :file { fail TargetChanged {} }
    f(Turn { lock, target })
  })
}

// Fails unless the name still means the same archive, unwritten, in the same folder. A grant can't
// say which folder a link leads to, so the lock file stands for it.
pub fn Turn.confirm(self, folder: grants.Writable, name: Str) fails TargetChanged | io.Error {
  if not look_at(folder, lock_name(name)).is_same_file(@lock) or look_at(folder, name) != @target {
    fail TargetChanged {}
  }
}

// The name led to a file before, so it's a change if it now leads nowhere, or out of the grant.
fn look_at(folder: grants.Writable, name: Str) -> io.Stat fails TargetChanged | io.Error {
  found = folder.readable.stat(name) catch io.Error {
    reason: :not_folder | :invalid | :denied,
    ..,
  } {
    none
  }

  found else fail TargetChanged {}
}

// Only the last part of the name goes into the lock file's, so every grant leads to the same file.
fn lock_name(name: Str) -> Text {
  start = if name.find_last('/') is some(slash) { slash + 1 } else { 0 }
  "{name[..start]}.{name[start..].first_bytes(longest_stem)}.lock"
}

test lock_name {
  "july.strikes"      => ".july.strikes.lock"
  "2027/july.strikes" => "2027/.july.strikes.lock"
}
