// Lets one merge at a time have a target, among all the tasks and programs on a machine.
//
// A merge's turn is the system's lock on an empty file beside the target, so it ends however the
// program does. The target itself can't carry the lock, since each merge replaces it. The empty
// file is never removed, or one merge could lock the old one while another locked a new one.

import grants
import io

import ./merger { CantMerge }

// With its dot and its ending, a lock file's name then fits in the 255 bytes that disks allow.
// Targets whose names only differ after this many bytes share their turns.
const longest_stem = 249

// Makes the target's lock file, unless it's there already.
pub fn make_lock_file(folder: grants.Writable, name: Str) fails io.Error {
  folder.with_open(lock_name(name), durable: false, _ => {})
}

// Runs `f` in the target's turn, or fails with `:busy` if another merge has it.
pub fn with_turn<T: Owned, E>(
  folder: grants.Writable,
  name: Str,
  f: fn() -> T fails E | io.Error,
) -> T fails E | CantMerge | io.Error {
  folder.with_open(lock_name(name), durable: false, file => {
    file.lock(:exclusive) catch io.Error { reason: :busy, .. } { fail CantMerge.busy }
    f()
  })
}

// Only the last part of the name goes into the lock file's, so every grant leads to the same file.
pub fn lock_name(name: Str) -> Text {
  start = if name.find_last('/') is some(slash) { slash + 1 } else { 0 }
  "{name[..start]}.{name[start..].first_bytes(longest_stem)}.lock"
}

test lock_name {
  "july.strikes"      => ".july.strikes.lock"
  "2027/july.strikes" => "2027/.july.strikes.lock"
}
