// The file's layout. Every number is little-endian.
//
//   header     7 bytes   "STRIKES"
//              1         the version, which is 1
//              4         the size of a record, at least 8
//              4         the largest error of a prediction
//              8         the number of records
//              8         the number of segments, at least 1
//              4         the CRC-32 of the segments
//              4         the CRC-32 of the header up to here
//   segments   8 each    start: a signed moment. They rise, and the first is -2^63
//              8         position: at most the number of records. They never fall
//              8         slope: under 2^63, in units of 2^-48 records per tick
//   records    8 each    a signed timestamp. They never fall
//              the rest  whatever the caller likes
//
// The header and the segments together are the *index*. The header has a checksum of its own, so
// that a damaged count is told apart from a truncated file.

must not panic

import crc

import ./model { Model, Segment, Slope, covers_all_time, is_rising }
import ./records { RecordSize }

pub const header_size = 40
pub const segment_size = 24
const magic = "STRIKES"
const version = 1

// Why a file was refused.
pub type Damaged =
  | not_an_archive
  | unknown_version(u8)
  | truncated
  | trailing_bytes
  | bad_header
  | bad_segments
  | wrong_index              // A lookup found that the index doesn't describe the records.
  | unsorted_target          // A merge found that its target's records are out of order.
  | unsorted_delivery(Size)  // Or that those of the archive at this place in its list are.

pub Damaged is Shown {
  fn text(self) -> Text {
    match self {
      :not_an_archive => "this isn't an archive of strikes"
      :unknown_version(found) => "the archive has version {found}, and only {version} is known"
      :truncated => "the archive is cut short"
      :trailing_bytes => "there's more data after the archive's last record"
      :bad_header => "the archive's header is damaged"
      :bad_segments => "the archive's segments are damaged"
      :wrong_index => "the archive's index doesn't match its records"
      :unsorted_target => "the target's records are out of order"
      :unsorted_delivery(place) => "the records of delivered archive {place} are out of order"
    }
  }
}

pub data Header {
  record_size: RecordSize,
  max_error: u32,
  record_count: Size,
  segment_count: Size,
  segments_checksum: u32,
} where segment_count > 0

pub fn Header.index_size(self) -> Int { header_size + @segment_count * segment_size }

pub fn encode_index(model: Model, record_size: RecordSize) -> List<u8> {
  claim result.size == header_size + model.segments.size * segment_size
  claim segments_in(result[header_size..]) == model.segments
  claim is_index(result, record_size, model.max_error, model.record_count)

  var segments = List<u8>()
  for done, segment in model.segments {
    invariant segments.size == done * segment_size
    invariant every i in 0..done { segment_in(segments, i) == model.segments[i] }
    invariant every i in 0..done { is_possible(segments, i, model.record_count) }

    segments.put_le64(u64.wrap(segment.start))
    segments.put_le64(u64(segment.position))
    segments.put_le64(u64(segment.slope))
  }

  var header = copy magic.bytes
  header.push(version)
  header.put_le32(u32(record_size))
  header.put_le32(model.max_error)
  header.put_le64(u64(model.record_count))
  header.put_le64(u64(model.segments.size))
  header.put_le32(crc.crc32(0, segments))
  header.put_le32(crc.crc32(0, header))
  header + segments
}

// Reads the header from a file's first bytes, and checks its counts against the file's size.
pub fn decode_header(bytes: [u8], file_size: Size) -> Header fails Damaged {
  claim succeeds == (has_header(bytes) and file_size == file_size_in(bytes))
  claim if succeeds {
    result.record_size == bytes.load_le32(8)
      and result.max_error == bytes.load_le32(12)
      and result.record_count == bytes.load_le64(16)
      and result.segment_count == bytes.load_le64(24)
      and result.segments_checksum == bytes.load_le32(32)
  }

  if not magic.bytes.starts_with(bytes.first_items(magic.size)) { fail :not_an_archive }
  if bytes.size < header_size { fail :truncated }
  if bytes[7] != version { fail :unknown_version(bytes[7]) }
  if bytes.load_le32(36) != crc.crc32(0, bytes[..36]) { fail :bad_header }

  record_size = RecordSize.of(bytes.load_le32(8)) else fail :bad_header
  record_count = Size.of(bytes.load_le64(16)) else fail :bad_header
  segment_count = Size.of(bytes.load_le64(24)) else fail :bad_header
  if segment_count == 0 { fail :bad_header }
  header = Header {
    record_size,
    max_error: bytes.load_le32(12),
    record_count,
    segment_count,
    segments_checksum: bytes.load_le32(32),
  }

  full_size = i128(record_count) * record_size + header.index_size()
  if file_size < full_size { fail :truncated }
  if file_size > full_size { fail :trailing_bytes }
  header
}

// Reads the bytes between the header and the records.
pub fn decode_model(header: Header, bytes: [u8]) -> Model fails Damaged {
  require header_size + bytes.size == header.index_size()
  claim if succeeds {
    result.record_count == header.record_count and result.max_error == header.max_error
  }

  claim if succeeds { result.segments == segments_in(bytes) }
  claim succeeds
    == (crc.crc32(0, bytes) == header.segments_checksum
      and are_possible(bytes, header.record_count))

  if crc.crc32(0, bytes) != header.segments_checksum { fail :bad_segments }

  var segments = List<Segment>()
  segments.reserve(header.segment_count)
  for i in 0..header.segment_count {
    invariant segments.size == i
    invariant every j in 0..i { segments[j] == segment_in(bytes, j) }

    invariant every j in 0..i { is_possible(bytes, j, header.record_count) }
    invariant is_rising(segments)

    at = i * segment_size
    prove segments_in(bytes)[i] == segment_in(bytes, i)
    segment = Segment {
      start: Int.wrap(bytes.load_le64(at)),
      position: Size.of(bytes.load_le64(at + 8)) else fail :bad_segments,
      slope: Slope.of(bytes.load_le64(at + 16)) else fail :bad_segments,
    }

    if segment.position > header.record_count { fail :bad_segments }
    if segments.last() is some(previous) and not follows(segment, previous) { fail :bad_segments }
    segments.push(segment)
  }

  if segments[0].start != Int.min_value() { fail :bad_segments }
  Model(segments, header.record_count, header.max_error)
}

fn follows(segment: Segment, previous: Segment) -> Bool {
  segment.start > previous.start and segment.position >= previous.position
}

// Whether each of these segments starts after the one before it, which no run of zeros does.
pub fn starts_rise(bytes: [u8]) -> Bool {
  claim if is_rising(segments_in(bytes)) { result }

  for i in 1..bytes.size / segment_size {
    at = i * segment_size
    prove segments_in(bytes)[i].start == Int.wrap(bytes.load_le64(at))
    prove segments_in(bytes)[i - 1].start == Int.wrap(bytes.load_le64(at - segment_size))
    if Int.wrap(bytes.load_le64(at)) <= Int.wrap(bytes.load_le64(at - segment_size)) {
      return false
    }
  }

  true
}

// Whether the bytes are a sound index, and then exactly as many records as it says.
pub spec fn is_archive(bytes: [u8]) -> Bool {
  has_header(bytes) and has_segments(bytes) and bytes.size == file_size_in(bytes)
}

// Whether the bytes are an archive, with the segments that this header counts and sums.
pub spec fn Header.is_for(self, bytes: [u8]) -> Bool {
  is_archive(bytes)
    and @segment_count == bytes.load_le64(24)
    and @segments_checksum == bytes.load_le32(32)
}

// Whether the bytes are exactly a sound index, with these numbers in its header.
pub spec fn is_index(bytes: [u8], record_size: Int, max_error: Int, record_count: Int) -> Bool {
  has_header(bytes)
    and bytes.size == index_size_in(bytes)
    and bytes.load_le32(8) == record_size
    and bytes.load_le32(12) == max_error
    and bytes.load_le64(16) == record_count
    and has_segments(bytes)
}

// Whether the bytes start with a possible header that matches its checksum.
pub spec fn has_header(bytes: [u8]) -> Bool {
  bytes.size >= 40
    and bytes[..7] == magic.bytes
    and bytes[7] == version
    and bytes.load_le32(36) == crc.crc32(0, bytes[..36])
    and bytes.load_le32(8) >= 8
    and bytes.load_le64(16) <= 1 << 56
    and 1 <= bytes.load_le64(24) <= 1 << 56
}

// Whether the header is followed by possible segments that match their checksum.
pub spec fn has_segments(bytes: [u8]) -> Bool {
  end = index_size_in(bytes)
  40 <= end <= bytes.size
    and bytes.load_le32(32) == crc.crc32(0, bytes[40..end])
    and are_possible(bytes[40..end], bytes.load_le64(16))
}

pub spec fn index_size_in(bytes: [u8]) -> Int { 40 + 24 * Int(bytes.le64(24) else 0) }

pub spec fn file_size_in(bytes: [u8]) -> Int {
  index_size_in(bytes) + Int(bytes.le64(16) else 0) * Int(bytes.le32(8) else 0)
}

spec fn are_possible(bytes: [u8], record_count: Int) -> Bool {
  covers_all_time(segments_in(bytes))
    and every i in 0..bytes.size / 24 { is_possible(bytes, i, record_count) }
}

spec fn is_possible(bytes: [u8], i: Int, record_count: Int) -> Bool {
  (bytes.le64(24 * i + 8) else 0) <= record_count and (bytes.le64(24 * i + 16) else 0) < 1 << 63
}

// The segments that these bytes store. A number that's out of range, which no sound index has,
// counts as 0.
pub spec fn segments_in(bytes: [u8]) -> [Segment] {
  range_list(0, bytes.size / segment_size).map(i => segment_in(bytes, i))
}

spec fn segment_in(bytes: [u8], i: Int) -> Segment {
  Segment {
    start: Int.wrap(bytes.le64(24 * i) else 0),
    position: Size.of(bytes.le64(24 * i + 8) else 0) else 0,
    slope: Slope.of(bytes.le64(24 * i + 16) else 0) else 0,
  }
}

// A file's first bytes say all that the whole file does about the part of the index that they hold.
pub proof fn start_is_enough(file: [u8], size: Int) {
  require header_size <= size <= file.size

  spec start = file[..size]

  claim has_header(start) == has_header(file)
  claim index_size_in(start) == index_size_in(file) and file_size_in(start) == file_size_in(file)
  claim start.le32(8) == file.le32(8) and start.le32(12) == file.le32(12)
  claim if size == index_size_in(file) { has_segments(start) == has_segments(file) }
}

// An index reads the same with its records behind it.
pub proof fn index_starts_file(file: [u8], index: [u8], all: [u8]) {
  require file == index + all, index.size == index_size_in(index)
  claim index_size_in(file) == index.size and file_size_in(file) == file_size_in(index)
  claim has_header(file) == has_header(index) and has_segments(file) == has_segments(index)
  claim file.le32(8) == index.le32(8) and file.le32(12) == index.le32(12)
  claim file[header_size..index.size] == index[header_size..] and file[index.size..] == all

  // With this step, the lemma below is about `index` itself.
  prove file[..index.size] == index

  start_is_enough(file, index.size)  // The index is the file's start.
}

pub proof fn part_is_rising(bytes: [u8], first: Int, end: Int) {
  require 0 <= first <= end, end * segment_size <= bytes.size, is_rising(segments_in(bytes))

  spec part = bytes[first * segment_size..end * segment_size]

  claim is_rising(segments_in(part))

  prove segments_in(part) == segments_in(bytes)[first..end]
}
