// Moves files, folders and links at a chosen point in a merge, for disk/target.tests.

import system { At, Disk, FileAccess, OpenFile, OpenMode, Overwrite }

// Ways to give current/s another meaning, if the link `next` leads to 2027.
pub type Move =
  | swap_links
  | swap_folders
  | swap_archives
  | swap_archives_and_links  // The name leads to the same archive, but in the other folder.
  | take_away_archive
  | take_away_folder
  | take_away_link

table Move.renames(self) -> List<(Path, Path)> {
  :swap_links              => swapping("current", "next")
  :swap_folders            => swapping("2026", "2027")
  :swap_archives           => swapping("2026/s", "2027/s")
  :swap_archives_and_links => swapping("2026/s", "2027/s") + swapping("current", "next")
  :take_away_archive       => [("2026/s", "2026/old")]
  :take_away_folder        => [("2026", "old")]
  :take_away_link          => [("current", "old")]
}

fn swapping(a: Path, b: Path) -> List<(Path, Path)> { [(a, "aside"), (b, a), ("aside", b)] }

pub fn Move.leaves_no_archive(self) -> Bool {
  self is :take_away_archive | :take_away_folder | :take_away_link
}

// Another program, which renames things just before one of this one's calls on files.
pub data Meddler {
  move: Move,
  calls_left: Int,
  // It may undo the move, just before one of the reads that follow.
  reads_left: Int? = none,
}

pub fn Meddler.step(edit self) {
  @calls_left -= 1
  if @calls_left == -1 {
    for (from, to) in @move.renames() { rename_now(from, to) }
  }
}

pub fn Meddler.step_to_read(edit self) {
  if @calls_left < 0 and @reads_left is some(left) {
    if left == 0 {
      for (from, to) in @move.renames().reversed() { rename_now(to, from) }
    }

    @reads_left = left - 1
  }

  @step()
}

pub fn Meddler.came_last(self) -> Bool { @calls_left == -1 }

fn rename_now(from: Path, to: Path) { expect Fs.rename(:path(from), :path(to)) is :done }

pub port Meddling = Meddler { step, step_to_read, came_last }

// A disk that lets the meddler go first. It leaves out a merge's last write, sync and rename, which
// README.md gives as the limit.
pub data Watched {}

pub Watched is Disk {
  fn open(self, at: At, mode: OpenMode, access: FileAccess) -> Disk.open {
    Meddling.step()
    Disk.open(at, mode, access)
  }

  fn open_to_change(self, at: At) -> Disk.open_to_change {
    Meddling.step()
    Disk.open_to_change(at)
  }

  fn draft(self, folder: OpenFile, name: [u8], how: Overwrite, mode: Int?) -> Disk.draft {
    Meddling.step()
    Disk.draft(folder, name, how, mode)
  }

  fn read_at(self, f: OpenFile, at: Int, edit into: [u8]) -> Disk.read_at {
    Meddling.step_to_read()
    Disk.read_at(f, at, edit into)
  }

  forward open_like,
    open_above,
    save_target,
    draft_in_turn,
    draft_like,
    create_to_replace,
    publish,
    copy_range,
    read_at_yielding,
    write_at,
    sync,
    sync_yielding,
    resize,
    reserve,
    truncate_and_reopen,
    size,
    stat_file,
    lock,
    is_locked,
    sync_parent,
    unlink,
    keep_open,
    free_space,
    close,
    real_path
}

pub Watched is FileInfo {
  fn open_parent(self, path: Path, how: OpenMode) -> FileInfo.open_parent {
    Meddling.step()
    FileInfo.open_parent(path, how)
  }

  forward stat,
    stat_of,
    id_of,
    read_folder,
    read_names,
    read_link_in,
    disk_space,
    get_attribute,
    read_attributes,
    check_access,
    has_writer_in,
    real_path_of,
    take_cause,
    forget_causes,
    are_new_files_private
}

pub Watched is Fs {
  fn stat_path(self, at: At) -> Fs.stat_path {
    Meddling.step()
    Fs.stat_path(at)
  }

  forward begin, read, write, list, list_with_stat, prefetch, mkdir, mkdir_above, rename, remove
}
