// Archives in files. Only the index is held in memory, so a file can be of any size.

pub module

import codec
import crc
import grants
import io
import system { Disk }

import ./index/indexer { default_max_error }
import ./index/layout {
  Header, decode_header, header_size, index_size_in, is_archive, part_is_rising, segment_size,
  start_is_enough, starts_rise,
}
import ./index/lookup { window_is_enough }
import ./index/nearest { Nearest, is_right_nearest, nearest_time }
import ./index/records { is_in_order, times_in }
import ./merging/merger { Merger, Part, Stored }
import ./merging/turns { Turn, with_turn }
import ./saving/draft { Draft }
import ./saving/scratch { PieceSize, default_piece_size }
import ./strikes {
  BadRecords, CantMerge, Damaged, Index, MergeCounts, Period, RecordSize, Strike, TargetChanged,
}

// A window of up to this many bytes is read onto the stack. With the default error, that's for
// records of up to 24 bytes.
const small_window = 1600

// An index with more segments than this, which take 6 MiB, is checked in parts before it's loaded.
const segments_in_part = 1 << 18

// An open archive. A lookup makes one read, of its window.
pub type Reader { pub readonly index: Index, file: io.File }

pub spec fn Reader.name(self) -> Str { @file.name }

// Whether every read so far has agreed with `contents`. Another program could write the file, so
// this is the condition of each claim about what was read.
pub spec fn file_holds(name: Str, contents: [u8]) -> Bool {
  io.holds(name, contents) and disk_holds(contents)
}

// The same for reads that go straight to the disk, which `io.holds` leaves out.
spec fn disk_holds(contents: [u8]) -> Bool {
  every Disk.read_at(_, at, into) returned outcome {
    if outcome is :ok(size) {
      0 <= at
        and 0 <= size <= into.size
        and into[..size] == contents[min(at, contents.size)..min(at + into.size, contents.size)]
    }
  }
}

// Reads and checks the index, and none of the records.
pub fn Reader.open(take file: io.File) -> Reader fails Damaged | io.Error uses files.read {
  claim never panics
  claim if succeeds { result.name() == file.name }

  // Unless the disk fails, a file opens exactly when it's a whole archive with a sound index.
  claim every contents: List<u8> {
    if file_holds(file.name, contents) {
      if succeeds {
        is_archive(contents) and result.index.is_stored_in(contents)
      } else {
        fails io.Error or not is_archive(contents)
      }
    }
  }

  index = read_index(:opened(file))
  Reader { index, file }
}

// A caller opens a Reader's file, but a merge has to open its target through the caller's grant.
type ArchiveFile = opened(read io.File) | granted(read grants.File)

// Nothing is claimed about what a granted file holds.
spec fn ArchiveFile.holds(self, contents: [u8]) -> Bool {
  self is :opened(file) and file_holds(file.name, contents)
}

fn ArchiveFile.byte_count(self) -> Size fails io.Error {
  match self {
    :opened(file) => file.size()
    :granted(file) => Size.of(file.size()) else fail file.error(:too_large)
  }
}

fn ArchiveFile.bytes(self, start: Size, end: Size) -> List<u8> fails Damaged | io.Error {
  require start <= end

  match self {
    :opened(file) => read_part(file, start, end)
    :granted(file) => {
      var bytes = List.filled(end - start, u8(0))
      if file.read_at(start, edit bytes) < bytes.size { fail Damaged.truncated }
      bytes
    }
  }
}

fn read_index(file: ArchiveFile) -> Index fails Damaged | io.Error {
  claim every contents: List<u8> {
    if file.holds(contents) {
      if succeeds {
        is_archive(contents) and result.is_stored_in(contents)
      } else {
        fails io.Error or not is_archive(contents)
      }
    }
  } by {
    if header_size <= contents.size { start_is_enough(contents, header_size) }
    if index_size_in(contents) <= contents.size {
      start_is_enough(contents, index_size_in(contents))
    }
  }

  file_size = file.byte_count()
  header = decode_header(file.bytes(0, min(header_size, file_size)), file_size)
  if header.segment_count > segments_in_part { check_in_parts(file, header) }
  Index.decode(file.bytes(0, header.index_size()), file_size)
}

// Refuses segments that have a hole or the wrong checksum, without holding them all. A sparse file
// can claim an index that's larger than any memory, and yet take no room on the disk.
fn check_in_parts(file: ArchiveFile, header: Header) fails Damaged | io.Error {
  require header.index_size() <= Size.largest()
  claim never panics
  claim every contents: List<u8> {
    if file.holds(contents) and header.is_for(contents) { succeeds or fails io.Error }
  }

  var first = 0, checksum: u32 = 0
  while first < header.segment_count {
    // The checksum so far is that of the segments before `first`.
    invariant every contents: List<u8> {
      if file.holds(contents) and header.is_for(contents) {
        checksum == crc.crc32(0, contents[header_size..header_size + first * segment_size])
      }
    }

    end = min(first + segments_in_part, header.segment_count)
    (from, to) = (header_size + first * segment_size, header_size + end * segment_size)
    bytes = file.bytes(from, to)
    prove every contents: List<u8> {
      if file.holds(contents) and header.is_for(contents) {
        starts_rise(bytes) and crc.crc32(checksum, bytes) == crc.crc32(0, contents[header_size..to])
      }
    } by {
      if file.holds(contents) and header.is_for(contents) {
        part_is_rising(contents[header_size..header.index_size()], first, end)

        // A checksum carries on from one part to the next.
        crc.crc32_of_concatenation(0, contents[header_size..from], bytes)
      }
    }

    if not starts_rise(bytes) { fail Damaged.bad_segments }
    checksum = crc.crc32(checksum, bytes)
    first = end
  }

  if checksum != header.segments_checksum { fail Damaged.bad_segments }
}

// Returns the first strike at or after a moment, or none if they're all before it.
pub inline fn Reader.find(self, moment: Int) -> Strike? fails Damaged | io.Error uses files.read {
  spec window_start = @index.offset_of(@index.window(moment).first)
  spec window_end = @index.offset_of(@index.window(moment).end)

  claim never panics

  // Whatever the index says, it never gives the wrong strike, even if the file has been cut short.
  claim every whole: List<u8> {
    every left: List<u8> {
      if succeeds
          and whole.size == @index.file_size
          and left.is_prefix_of(whole)
          and file_holds(@file.name, left) {
        @index.is_right(whole, moment, result)
      }
    }
  } by {
    window_is_enough(@index, whole, moment)
  }

  // If the file is whole and the prediction is within the error, only the disk can make it fail.
  claim every whole: List<u8> {
    if whole.size == @index.file_size
        and file_holds(@file.name, whole)
        and @index.describes(whole, moment) {
      succeeds or fails io.Error
    }
  } by {
    window_is_enough(@index, whole, moment)
  }

  // It reads its window once, and nothing else.
  claim never uses files except [read_part, read_into]
  claim read_part.calls.size + read_into.calls.size <= 1
  claim before read_part(_, from, to) { from == window_start and to == window_end }
  claim before read_into(_, from, into) { from == window_start and from + into.size == window_end }

  window = @index.window(moment)
  (start, end) = (@index.offset_of(window.first), @index.offset_of(window.end))
  if end - start > small_window {
    return @index.search(moment, window, read_part(@file, start, end))
  }

  var buffer = [u8(0); small_window]
  edit bytes = buffer[..end - start]
  read_into(@file, start, edit bytes)
  @index.search(moment, window, bytes)
}

// Returns the strike whose time is closest to a moment, or none if the archive is empty or that
// strike is farther away than `tolerance`. Of several that are as close, it's the first.
pub fn Reader.find_nearest(self, moment: Int, tolerance: u64? = none) -> Nearest?
    fails Damaged | io.Error uses files.read {
  claim never panics

  // Whatever the index says, it never gives the wrong answer, even if the file has been cut short.
  claim every whole: List<u8> {
    every left: List<u8> {
      if succeeds
          and whole.size == @index.file_size
          and is_in_order(times_in(whole[@index.size..], @index.record_size))
          and left.is_prefix_of(whole)
          and file_holds(@file.name, left) {
        is_right_nearest(whole[@index.size..], @index.record_size, moment, tolerance, result)
      }
    }
  } by {
    nearest.window_has_nearest_time(@index, whole, moment, tolerance)
  }

  // If the file is whole and the predictions are within the error, only the disk can make it fail.
  claim every whole: List<u8> {
    if whole.size == @index.file_size
        and file_holds(@file.name, whole)
        and @index.describes_all(whole) {
      succeeds or fails io.Error
    }
  } by {
    nearest.window_has_nearest_time(@index, whole, moment, tolerance)
  }

  // It reads its moment's window once, and makes at most one lookup.
  claim never uses files except [Reader.records, Reader.find]
  claim Reader.records.calls.size <= 1 and Reader.find.calls.size <= 1
  claim before Reader.records(_, first, end) {
    first == @index.window(moment).first and end == @index.window(moment).end
  }

  window = @index.window(moment)
  bytes = @records(window.first, window.end)
  time = try nearest_time(@index, moment, tolerance, window, bytes)

  // The strikes at that time may begin before this window, and then it takes their own.
  first = @index.search(time, window, bytes) catch :wrong_index { @find(time) }
  prove every whole: List<u8> {
    every left: List<u8> {
      if whole.size == @index.file_size
          and is_in_order(times_in(whole[@index.size..], @index.record_size))
          and left.is_prefix_of(whole)
          and file_holds(@file.name, left) {
        Nearest(moment, time, first) returns found
          and is_right_nearest(whole[@index.size..], @index.record_size, moment, tolerance, found)
      }
    }
  } by {
    if whole.size == @index.file_size
        and is_in_order(times_in(whole[@index.size..], @index.record_size))
        and left.is_prefix_of(whole)
        and file_holds(@file.name, left) {
      nearest.window_has_nearest_time(@index, whole, moment, tolerance)
      lookup.any_window_is_safe(@index, whole, time, window)
      nearest.first_at_nearest_time(@index, whole, moment, tolerance, time, first)
    }
  }

  Nearest(moment, time, first)
}

// Reads the records from position `first` up to, but not including, `end`.
pub fn Reader.records(self, first: Size, end: Size) -> List<u8> fails Damaged | io.Error
    uses files.read {
  require first <= end <= @index.record_count()
  spec from = @index.size + first * @index.record_size
  spec to = @index.size + end * @index.record_size

  claim never panics
  claim every contents: List<u8> {
    if file_holds(@file.name, contents) {
      if succeeds {
        is_part(result, contents, from, to)
      } else {
        fails io.Error or to > contents.size
      }
    }
  }

  read_part(@file, @index.offset_of(first), @index.offset_of(end))
}

// Whether these are a file's bytes from `start` up to `end`. An empty part may be past its end.
spec fn is_part(bytes: [u8], contents: [u8], start: Int, end: Int) -> Bool {
  bytes.size == end - start
    and (start == end or (0 <= start and end <= contents.size and bytes == contents[start..end]))
}

// The file may have been cut short since its size was checked.
fn read_part(file: io.File, start: Size, end: Size) -> List<u8> fails Damaged | io.Error {
  require start <= end
  claim if succeeds { result.size == end - start }
  claim every contents: List<u8> {
    if file_holds(file.name, contents) {
      if succeeds {
        is_part(result, contents, start, end)
      } else {
        fails io.Error or end > contents.size
      }
    }
  }

  claim never uses files except [io.File.read_exact]
  claim io.File.read_exact.calls.size <= 1
  claim before io.File.read_exact(_, at, size) { at == start and size == end - start }

  file.read_exact(start, end - start) else fail Damaged.truncated
}

// Does the same into the caller's buffer. Unlike `io.File.read_at`, this never suspends the task,
// so a shared type's method may call it.
inline fn read_into(file: io.File, start: Size, edit bytes: [u8]) fails Damaged | io.Error {
  spec end = start + old bytes.size

  claim every contents: List<u8> {
    if file_holds(file.name, contents) {
      if succeeds {
        is_part(bytes, contents, start, end)
      } else {
        fails io.Error or end > contents.size
      }
    }
  }

  claim never uses files except [Disk.read_at]
  claim Disk.read_at.calls.size <= 1
  claim before Disk.read_at(_, at, into) { at == start and at + into.size == end }

  match Disk.read_at(file.handle, start, edit bytes) {
    :ok(size) => if size < bytes.size { fail Damaged.truncated }
    :failed(reason) => fail file.error(reason)
  }
}

// Saves an archive of the records that `fill` passes to the function that it's given, in time order
// and any number at a time. A call of that function that fails has added nothing. If the name can't
// be saved, this fails without calling `fill`.
//
// The file is replaced all at once, so a failure or a crash never leaves part of an archive. The
// records wait in a scratch file until the index is known, so the folder needs room for them twice.
pub fn save<E>(
  folder: grants.Writable,
  name: Str,
  record_size: RecordSize,
  max_error: u32 = default_max_error,
  fill: fn(fn([u8]) fails BadRecords | io.Error) fails E | BadRecords | io.Error,
) fails E | BadRecords | io.Error uses Random, files {
  save_in_pieces(folder, name, record_size, max_error, default_piece_size, fill)
}

// Writes and copies the records about `piece_size` bytes at a time. `confirm` can stop it from
// replacing the file.
fn save_in_pieces<E>(
  folder: grants.Writable,
  name: Str,
  record_size: RecordSize,
  max_error: u32,
  piece_size: PieceSize,
  confirm: fn() fails E | io.Error = do_nothing,
  fill: fn(fn([u8]) fails BadRecords | io.Error) fails E | BadRecords | io.Error,
) fails E | BadRecords | io.Error {
  // The caller may not be able to supply its records again.
  check_can_save(folder, name)

  scratch_name = "strikes-{codec.hex(Random.bytes(16))}.scratch"
  folder.with_open(scratch_name, durable: false, file => {
    // Without a name, its space is freed however the program ends.
    folder.remove(scratch_name, durable: false) catch e {
      // A canceled task can still create a file, but can only remove one as a cleanup.
      as_cleanup(() => folder.remove(scratch_name, durable: false))
      fail e
    }

    var draft = Draft(record_size, max_error, piece_size)
    fill(batch => draft.add(batch, file))
    draft.save(folder, name, file, confirm)
  })
}

fn do_nothing() {}

// Begins a save and abandons it, which tries the name and leaves any old file as it was.
fn check_can_save(folder: grants.Writable, name: Str) fails io.Error {
  folder.save_with(name, _ => { fail Abandoned {} }) catch Abandoned(_) {}
}

type Abandoned {}

// Merges into the archive `name` the records that `fill` passes to the function that it's given, in
// time order and any number at a time. A call of that function that fails has added nothing.
//
// The archive keeps its error, and at a shared moment its own strikes come first. Those in the
// period that it's `replacing` are dropped, and a record outside that period is rejected.
//
// The result is saved as by `save`. `fill` isn't called if the merge fails with `CantMerge`, the
// name can't be saved, or the archive is cut short or has a damaged index.
//
// While one merge has an archive, others fail with `CantMerge.busy`. A `save` takes no turn.
// If that, or anything else, gives the name another meaning, the merge fails with `TargetChanged`.
pub fn merge<E>(
  folder: grants.Writable,
  name: Str,
  record_size: RecordSize,
  replacing: Period? = none,
  fill: fn(
    fn([u8]) fails BadRecords | Damaged | io.Error,
  ) fails E | BadRecords | Damaged | io.Error,
) -> MergeCounts fails E | BadRecords | CantMerge | Damaged | TargetChanged | io.Error
    uses Random, files {
  merge_in_pieces(folder, name, [], record_size, replacing, default_piece_size, fill)
}

// Does the same with other archives' records. At a shared moment, they're in the order listed.
pub fn merge_archives(
  folder: grants.Writable,
  name: Str,
  archives: [Reader],
  replacing: Period? = none,
) -> MergeCounts fails BadRecords | CantMerge | Damaged | TargetChanged | io.Error
    uses Random, files {
  merge_in_pieces(folder, name, archives, none, replacing, default_piece_size, _ => {})
}

// `record_size` is that of the batches, if there may be any.
fn merge_in_pieces<E>(
  folder: grants.Writable,
  name: Str,
  archives: [Reader],
  record_size: RecordSize?,
  replacing: Period?,
  piece_size: PieceSize,
  fill: fn(
    fn([u8]) fails BadRecords | Damaged | io.Error,
  ) fails E | BadRecords | Damaged | io.Error,
) -> MergeCounts fails E | BadRecords | CantMerge | Damaged | TargetChanged | io.Error {
  with_target(folder, name, (target, turn) => {
    size = target.index.record_size
    stored = [Stored(target.index)] + archives.map(archive => Stored(archive.index))
    var merging = Merger(stored, record_size else size, replacing, piece_size)
    var counts = MergeCounts {}
    save_in_pieces(
      folder,
      name,
      size,
      target.index.max_error(),
      piece_size,
      () => turn.confirm(folder, name),
      write => {
        fill(batch => merging.add(batch, part => read_source(target, archives, part), write))
        counts = merging.finish(part => read_source(target, archives, part), write)
      },
    )

    counts
  })
}

type Target { index: Index, file: ArchiveFile }

fn read_source(target: Target, archives: [Reader], part: Part) -> List<u8>
    fails Damaged | io.Error {
  match part.delivered {
    none => target.file.bytes(target.index.offset_of(part.first), target.index.offset_of(part.end))
    some(place) => archives[place].records(part.first, part.end)
  }
}

// Passes `f` a merge's target. It stays the same file, even if a save gives its name to another.
fn with_target<E>(
  folder: grants.Writable,
  name: Str,
  f: fn(Target, Turn) -> MergeCounts fails E | io.Error,
) -> MergeCounts fails E | CantMerge | Damaged | TargetChanged | io.Error {
  // `with_open` would create a missing file, and follow a link.
  if folder.readable.stat(name)?.kind != :file {
    check_can_save(folder, name)
    fail CantMerge.missing_target
  }

  // The target is only opened in this merge's turn, so it has the strikes of every earlier one.
  with_turn(folder, name, turn => folder.with_open(name, durable: false, file => {
    turn.confirm(folder, name)  // So the file that was opened is the one that was found.
    f(Target { index: read_index(:granted(file)), file: :granted(file) }, turn)
  }))
}
