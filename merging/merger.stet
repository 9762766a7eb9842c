// A merge, apart from fetching and storing its bytes. Archives in memory and on disk share it.

import ../index/indexer { BadRecords }
import ../index/layout { Damaged }
import ../index/lookup { Index }
import ../index/records { RecordSize }
import ../saving/scratch { PieceSize }
import ./interleaver { Interleaver }
import ./order { bytes_of, is_merge_of, latest_in }
import ./period { Period, all_time }

// Why a merge didn't begin. It has taken no records.
pub type CantMerge =
  | missing_target
  // Another merge has the target. Unlike a disk's `:busy`, this is always safe to try again.
  | busy
  | backward_period
  | different_record_sizes(RecordSize, RecordSize)  // The target's, and the delivery's.

pub CantMerge is Shown {
  fn text(self) -> Text {
    match self {
      :missing_target => "there's no archive to merge into"
      :busy => "another merge has the target"
      :backward_period => "the period ends before it starts"
      :different_record_sizes(expected, delivered) =>
        "the target's records have {expected} bytes, and the delivery's have {delivered}"
    }
  }
}

// A merge's target stopped being the archive that it had found. The merge changed no archive, so
// it's safe to deliver again.
pub data TargetChanged {}

pub TargetChanged is Shown {
  fn text(self) -> Text { "the target changed during the merge, so nothing was merged" }
}

// How many of the target's records were kept and dropped, and how many were added.
pub data MergeCounts { kept: Size = 0, dropped: Size = 0, added: Size = 0 }

// What a merge has to know about an archive.
pub data Stored { record_size: RecordSize, record_count: Size }

pub fn Stored.new(index: Index) -> Stored {
  Stored { record_size: index.record_size, record_count: index.record_count() }
}

// Where records come from. Sources are numbered in the order that breaks ties: the target, then any
// delivered archives, and last the caller's batches. Each has the interleaver's lane of its number.
pub type Source = Size

const target: Source = 0

// A stored source's place in the caller's list of archives, or none if it's the target.
pub fn place_of(source: Source) -> Size? {
  claim match result {
    none => source == 0
    some(place) => source == 1 + place
  }

  if source == target { none } else { source - 1 }
}

// A stored source's records, from `first` up to `end`.
pub data Part { source: Source, first: Size, end: Size }

// How far a source has been taken. `start` is the position in the delivery of its first record.
type Progress { start: Size, taken: Size = 0, received: ProofOnly<List<u8>> = proof_only([]) }

// However many archives there are, their buffers come to about this many pieces.
const pieces_in_buffers = 32

pub type Merger {
  stored: List<Stored>,
  replacing: Period?,
  piece_size: PieceSize,
  lanes: Interleaver,
  progress: List<Progress>,
  piece: List<u8> = [],  // Merged records that are waiting to be written.
  counts: MergeCounts = MergeCounts {},
  written: ProofOnly<List<u8>> = proof_only([]),
}
  claim @stored.size > 0 and @progress.size == @stored.size + 1 == @lanes.lane_count()
  claim @written + @piece == bytes_of(@lanes.sent)
  claim every progress in @progress {
    progress.received.size == progress.taken * @lanes.record_size
  }
  claim @lanes.given(target) == kept_of(@progress[target].received, @lanes.record_size, @replacing)
  claim every i in 1..@progress.size { @lanes.given(i) == @progress[i].received }
  claim every i in 0..@stored.size {
    not @lanes.has_ended(i) or @progress[i].taken == @stored[i].record_count
  }
  claim @counts.kept * @lanes.record_size == @lanes.given(target).size
  claim @counts.kept + @counts.dropped == @progress[target].taken
  claim @counts.added + @progress[target].taken == @progress.sum(progress => progress.taken)

fn Merger.batch_source(self) -> Source { @stored.size }

// The target's records, apart from those in any period that's being replaced.
spec fn kept_of(all: [u8], record_size: RecordSize, replacing: Period?) -> [u8] {
  period = replacing else return all
  period.outside(all, record_size, all.size / record_size)
}

// The bytes of the batches that have been accepted.
spec fn Merger.batches(self) -> [u8] { @progress[@batch_source()].received }

// Whether what it has taken from each archive is the start of that one's `records`.
spec fn Merger.has_read(self, records: [List<u8>]) -> Bool {
  records.size == @stored.size
    and every i in 0..@stored.size { @progress[i].received.is_prefix_of(records[i]) }
}

// Whether each read so far has returned the part of the archives' `records` that it asked for.
spec fn reads_agree(records: [List<u8>], record_size: RecordSize) -> Bool {
  every fetch(part, _) returned bytes {
    part.source < records.size and appears_at(records[part.source], bytes, part.first * record_size)
  }
}

// Whether it's the same merge, and is just as ready to take batches.
spec fn Merger.is_like(self, before: Merger) -> Bool {
  @stored == before.stored
    and @replacing == before.replacing
    and @lanes.record_size == before.lanes.record_size
    and @lanes.has_ended(@batch_source()) == before.lanes.has_ended(@batch_source())
}

// `stored` has the target and then any delivered archives, and `batch_record_size` is none if there
// will be no batches.
pub fn Merger.new(
  take stored: List<Stored>,
  batch_record_size: RecordSize?,
  replacing: Period?,
  piece_size: PieceSize,
) -> Merger fails CantMerge {
  require stored.size > 0
  claim succeeds
    == ((replacing else all_time).first <= (replacing else all_time).last
      and every archive in old stored {
        archive.record_size == (batch_record_size else (old stored)[target].record_size)
      })

  claim if succeeds {
    result.stored == old stored
      and result.replacing == replacing
      and every progress in result.progress { progress.received.size == 0 }
  }

  if replacing is some(period) and period.last < period.first { fail :backward_period }

  record_size = stored[target].record_size
  for size in stored.map(archive => archive.record_size) + [batch_record_size else record_size] {
    if size != record_size { fail :different_record_sizes(record_size, size) }
  }

  var progress: List<Progress> = [Progress { start: 0 }], start = 0
  for archive in stored[1..] {
    progress.push(Progress { start })
    start += archive.record_count
  }

  progress.push(Progress { start })
  lanes = Interleaver(record_size, progress.size)
  Merger { stored, replacing, piece_size, lanes, progress }
}

// Takes one of the caller's batches, or else fails and takes none of it.
//
// `read` returns part of an archive, and `write` is passed the merged records, a piece at a time.
pub fn Merger.add<E>(
  edit self,
  batch: [u8],
  read: fn(Part) -> List<u8> fails E,
  write: fn([u8]) fails E,
) fails E | BadRecords | Damaged {
  claim @is_like(old self)
  claim @batches() == if succeeds { (old self).batches() + batch } else { (old self).batches() }
  claim every records: List<List<u8>> {
    if (old self).has_read(records) and reads_agree(records, @lanes.record_size) {
      @has_read(records)
    }
  }

  claim if Merger.catch_up returned _ {
    latest = latest_in((old self).batches(), @lanes.record_size)
    succeeds == (@replacing else all_time).admits(batch, @lanes.record_size, latest)
  }

  // A batch waits for the next call, since merging it now could fail with part of it written.
  @catch_up(read, write)
  @deliver(@batch_source(), batch)
}

// Writes all that's left, once there are no more batches.
pub fn Merger.finish<E>(
  edit self,
  read: fn(Part) -> List<u8> fails E,
  write: fn([u8]) fails E,
) -> MergeCounts fails E | BadRecords | Damaged {
  spec size = old @lanes.record_size

  // What's written is the target's records outside the period, and all that were delivered.
  claim every records: List<List<u8>> {
    if succeeds
        and (old self).has_read(records)
        and reads_agree(records, size)
        and every i in 0..records.size { records[i].size == (old @stored)[i].record_count * size } {
      kept = kept_of(records[target], size, old @replacing)
      sources = [kept] + records[1..] + [(old self).batches()]
      is_merge_of(@lanes.sent, sources, size)
        and @written == bytes_of(@lanes.sent)
        and result.kept * size == kept.size
        and (result.kept + result.dropped) * size == records[target].size
    }
  }

  claim if succeeds {
    result.added == @progress[1..].sum(progress => progress.taken)
  }

  @catch_up(read, write)
  @lanes.end_lane(@batch_source())
  @catch_up(read, write)
  proof @lanes.all_is_sent()
  @flush(write)
  @counts
}

// Merges until it needs the caller's next batch, or has finished. If a read or a write fails,
// nothing is lost, and the next call tries it again.
fn Merger.catch_up<E>(edit self, read: fn(Part) -> List<u8> fails E, write: fn([u8]) fails E)
    fails E | BadRecords | Damaged {
  claim @is_like(old self) and @batches() == (old self).batches()
  claim if succeeds {
    @lanes.leader is none or @lanes.empty_lane() == @batch_source()
  }

  claim every records: List<List<u8>> {
    if (old self).has_read(records) and reads_agree(records, @lanes.record_size) {
      @has_read(records)
    }
  }

  loop {
    invariant every records: List<List<u8>> {
      if (old self).has_read(records) and reads_agree(records, @lanes.record_size) {
        @has_read(records)
      }
    }

    @lanes.copy_to(edit @piece, @piece_size)
    if @piece.size >= @piece_size {
      @flush(write)
    } else if @lanes.empty_lane() is some(source) and source < @batch_source() {
      @read_on(source, read)
    } else {
      return
    }
  }
}

fn Merger.flush<E>(edit self, write: fn([u8]) fails E) fails E {
  // Bytes only count as written once `write` has taken them.
  claim pass_piece.calls.size <= 1
  claim before pass_piece(piece, _) { piece == old @piece }
  claim succeeds == (pass_piece returned _)
  claim @written == if succeeds { old @written + old @piece } else { old @written }
  claim identical(self, Merger { ..old self, piece: @piece, written: @written })
  claim fails or @piece.size == 0

  pass_piece(@piece, write)
  @written = proof_only(@written + @piece)
  @piece.clear()
}

// Refills or ends a stored source's lane.
fn Merger.read_on<E>(edit self, source: Source, read: fn(Part) -> List<u8> fails E)
    fails E | BadRecords | Damaged {
  proved require @lanes.empty_lane() == source, source < @batch_source()
  claim @is_like(old self) and @batches() == (old self).batches()
  claim every records: List<List<u8>> {
    if (old self).has_read(records) and reads_agree(records, @lanes.record_size) {
      @has_read(records)
    }
  }

  part = @part_from(source, @progress[source].taken)
  if part.first == part.end {
    @lanes.end_lane(source)
  } else if source == target {
    batch = fetch(part, read)
    @keep(batch) catch BadRecords(_) { fail unsorted(source) }
  } else {
    batch = fetch(part, read)
    @deliver(source, batch) catch problem { @refuse(source, problem, read) }
  }
}

// As many of a stored source's records, from `first` on, as one read takes.
fn Merger.part_from(self, source: Source, first: Size) -> Part {
  Part { source, first, end: min(first + @records_in_read(), @stored[source].record_count) }
}

fn Merger.records_in_read(self) -> Size {
  share = min(@piece_size, pieces_in_buffers * @piece_size / @stored.size)
  max(share / @lanes.record_size, 1)
}

// Fails the merge for the `problem` that a delivered archive has, or for one that comes before it.
fn Merger.refuse<E>(self, source: Source, problem: BadRecords, read: fn(Part) -> List<u8> fails E)
    fails E | BadRecords | Damaged {
  if problem is :out_of_order(_) { fail unsorted(source) }

  // The first record outside the period is the one to name. Archives are read side by side, so
  // that may be among the unread records of one that's listed earlier.
  for earlier in target + 1..source { @check_unread(earlier, read) }
  fail problem
}

// Fails at the first record outside the period that's still to be taken from a delivered archive.
fn Merger.check_unread<E>(self, source: Source, read: fn(Part) -> List<u8> fails E)
    fails E | BadRecords | Damaged {
  (progress, period) = (@progress[source], @replacing else all_time)

  // These records will never be merged, so a part needn't carry on from the one before it.
  latest = all_time.first
  for first in progress.taken..@stored[source].record_count by @records_in_read() {
    batch = fetch(@part_from(source, first), read)
    period.check(batch, @lanes.record_size, latest, progress.start + first) catch :out_of_order(_) {
      fail unsorted(source)
    }
  }
}

// Records that are out of order in a stored source are damage, and not the caller's mistake.
fn unsorted(source: Source) -> Damaged {
  if place_of(source) is some(place) { :unsorted_delivery(place) } else { :unsorted_target }
}

// A claim can't ask about the calls of a parameter, so they all go through these.
inline fn fetch<E>(part: Part, read: fn(Part) -> List<u8> fails E) -> List<u8> fails E {
  read(part)
}

inline fn pass_piece<E>(piece: [u8], write: fn([u8]) fails E) fails E { write(piece) }

// Takes the target's next records, apart from those that are being replaced.
fn Merger.keep(edit self, take batch: List<u8>) fails BadRecords {
  require @lanes.empty_lane() == target, batch.size % @lanes.record_size == 0
  claim if succeeds { @has_taken(old self, target, old batch) } else { identical(self, old self) }

  size = @lanes.record_size
  count = batch.size / size
  if @replacing is some(period) {
    proof period.outside_both(@progress[target].received, batch, size)
    period.drop_from(edit batch, size)
  }

  all_time.check(batch, size, @lanes.latest(target), @counts.kept)
  @progress[target].taken += count
  @progress[target].received = proof_only(@progress[target].received + old batch)
  @counts.kept += batch.size / size
  @counts.dropped += count - batch.size / size
  @lanes.refill(target, batch)
}

// Takes the next records of a delivered source, or else none of them.
fn Merger.deliver(edit self, source: Source, take batch: List<u8>) fails BadRecords {
  require @lanes.empty_lane() == source, source != target
  claim succeeds == (old @replacing else all_time).admits(
    old batch,
    @lanes.record_size,
    (old @lanes).latest(source),
  )
  claim if succeeds { @has_taken(old self, source, old batch) } else { identical(self, old self) }

  size = @lanes.record_size
  edit progress = @progress[source]
  period = @replacing else all_time
  period.check(batch, size, @lanes.latest(source), progress.start + progress.taken)
  progress.taken += batch.size / size
  progress.received = proof_only(progress.received + batch)
  @counts.added += batch.size / size
  @lanes.refill(source, batch)
}

// Whether it's as it was `before`, except that it has received this batch from a source.
spec fn Merger.has_taken(self, before: Merger, source: Int, batch: [u8]) -> Bool {
  @is_like(before) and every i in 0..@progress.size {
    @progress[i].received == before.progress[i].received + if i == source { batch } else { [] }
  }
}
