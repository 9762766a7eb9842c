// A merge, apart from fetching and storing its bytes. Archives in memory and on disk share it.
//
// Each *source* has a lane of the interleaver, in the order that breaks ties: the target, then any
// delivered archives, and last the caller's batches.

import ../index/indexer { BadRecords }
import ../index/layout { Damaged }
import ../index/lookup { Index }
import ../index/records { RecordSize }
import ../saving/scratch { PieceSize }
import ./interleaver { Interleaver }
import ./period { Period, all_time }

// Why a merge didn't begin. It has taken no records.
pub type CantMerge =
  | missing_target
  // Another merge has the target. Unlike a disk's `:busy`, this is always safe to try again.
  | busy
  | backward_period
  | different_record_sizes(RecordSize, RecordSize)  // The target's, and the delivery's.

pub CantMerge is Shown {
  fn text(self) -> Text {
    match self {
      :missing_target => "there's no archive to merge into"
      :busy => "another merge has the target"
      :backward_period => "the period ends before it starts"
      :different_record_sizes(expected, delivered) =>
        "the target's records have {expected} bytes, and the delivery's have {delivered}"
    }
  }
}

// How many of the target's records were kept and dropped, and how many were added.
pub data MergeCounts { kept: Size = 0, dropped: Size = 0, added: Size = 0 }

// What a merge has to know about an archive.
pub data Stored { record_size: RecordSize, record_count: Size }

pub fn Stored.new(index: Index) -> Stored {
  Stored { record_size: index.record_size, record_count: index.record_count() }
}

// The records from `first` up to `end` of the archive at a place in the delivery, or of the target.
pub data Part { delivered: Size?, first: Size, end: Size }

// How far a source has been taken. `start` is the position in the delivery of its first record.
data Progress { start: Size, taken: Size = 0, latest: Int = Int.min_value() }

const target = 0

// However many archives there are, their buffers come to about this many pieces.
const pieces_in_buffers = 32

pub type Merger {
  stored: List<Stored>,
  replacing: Period?,
  piece_size: PieceSize,
  lanes: Interleaver,
  progress: List<Progress>,
  piece: List<u8> = [],  // Merged records that are waiting to be written.
  counts: MergeCounts = MergeCounts {},
}

// `stored` has the target and then any delivered archives, and `record_size` is the batches'.
pub fn Merger.new(
  take stored: List<Stored>,
  record_size: RecordSize,
  replacing: Period?,
  piece_size: PieceSize,
) -> Merger fails CantMerge {
  require stored.size > 0

  if replacing is some(period) and period.last < period.first { fail :backward_period }
  for size in stored.map(archive => archive.record_size) + [record_size] {
    if size != stored[target].record_size {
      fail :different_record_sizes(stored[target].record_size, size)
    }
  }

  var progress: List<Progress> = [Progress { start: 0 }], start = 0
  for archive in stored[1..] {
    progress.push(Progress { start })
    start += archive.record_count
  }

  progress.push(Progress { start })
  lanes = Interleaver(record_size, progress.size)
  Merger { stored, replacing, piece_size, lanes, progress }
}

// Takes one of the caller's batches, or else fails and takes none of it.
//
// `read` returns part of an archive, and `write` is passed the merged records, a piece at a time.
pub fn Merger.add<E>(
  edit self,
  batch: [u8],
  read: fn(Part) -> List<u8> fails E,
  write: fn([u8]) fails E,
) fails E | BadRecords | Damaged {
  // A batch waits for the next call, since merging it now could fail with part of it written.
  @catch_up(read, write)
  @deliver(batch)
}

// Writes all that's left, once there are no more batches.
pub fn Merger.finish<E>(
  take self,
  read: fn(Part) -> List<u8> fails E,
  write: fn([u8]) fails E,
) -> MergeCounts fails E | BadRecords | Damaged {
  @catch_up(read, write)
  @lanes.end_lane()
  @catch_up(read, write)
  write(@piece)
  @counts
}

// Merges until it needs the caller's next batch, or has finished. If a read or a write fails,
// nothing is lost, and the next call tries it again.
fn Merger.catch_up<E>(edit self, read: fn(Part) -> List<u8> fails E, write: fn([u8]) fails E)
    fails E | BadRecords | Damaged {
  loop {
    @lanes.copy_to(edit @piece, @piece_size)
    if @piece.size >= @piece_size {
      write(@piece)
      @piece.clear()
      continue
    }

    source = @lanes.empty_lane() else return
    archive = @stored.get(source) else return
    first = @progress[source].taken
    end = min(first + @records_in_read(), archive.record_count)
    if first == end {
      @lanes.end_lane()
    } else if source == target {
      batch = read(Part { delivered: none, first, end })
      @keep(batch) catch BadRecords(_) { fail Damaged.unsorted_target }
    } else {
      place = source - 1
      batch = read(Part { delivered: place, first, end })
      @deliver(batch) catch BadRecords.out_of_order(_) { fail Damaged.unsorted_delivery(place) }
    }
  }
}

fn Merger.records_in_read(self) -> Size {
  share = min(@piece_size, pieces_in_buffers * @piece_size / @stored.size)
  max(share / @lanes.record_size, 1)
}

// Takes the target's next records, apart from those that are being replaced.
fn Merger.keep(edit self, take batch: List<u8>) fails BadRecords {
  size = @lanes.record_size
  count = batch.size / size
  if @replacing is some(period) { period.drop_from(edit batch, size) }

  edit progress = @progress[target]
  progress.latest = all_time.check(batch, size, progress.latest, @counts.kept)
  progress.taken += count
  @counts.kept += batch.size / size
  @counts.dropped += count - batch.size / size
  @lanes.refill(batch)
}

// Takes the next records of the delivered source whose lane is empty, or else none of them.
fn Merger.deliver(edit self, take batch: List<u8>) fails BadRecords {
  size = @lanes.record_size
  edit progress = @progress[@lanes.empty_lane() else panic("a lane is empty")]
  period = @replacing else all_time
  progress.latest = period.check(batch, size, progress.latest, progress.start + progress.taken)
  progress.taken += batch.size / size
  @counts.added += batch.size / size
  @lanes.refill(batch)
}
