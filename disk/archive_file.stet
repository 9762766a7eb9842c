// Reads an archive's file and checks its index, for a `Reader` or for a merge's `Target`.

part of disk

import crc

import ../index/layout {
  Header, decode_header, header_size, index_size_in, is_archive, part_is_rising, segment_size,
  start_is_enough, starts_rise,
}

// An index with more segments than this, which take 6 MiB, is checked in parts before it's loaded.
const segments_in_part = 1 << 18

// A caller opens a Reader's file, but a merge has to open its target through the caller's grant,
// which gives another type of file.
type ArchiveFile = opened(read io.File) | granted(read grants.File)

// Nothing is claimed about what a granted file holds.
spec fn ArchiveFile.holds(self, contents: [u8]) -> Bool {
  self is :opened(file) and file_holds(file.name, contents)
}

fn ArchiveFile.byte_count(self) -> Size fails io.Error {
  match self {
    :opened(file) => file.size()
    :granted(file) => Size.of(file.size()) else fail file.error(:too_large)
  }
}

fn ArchiveFile.bytes(self, start: Size, end: Size) -> List<u8> fails Damaged | io.Error {
  require start <= end

  match self {
    :opened(file) => read_range(file, start, end)
    :granted(file) => {
      var bytes = List.filled(end - start, u8(0))
      if file.read_at(start, edit bytes) < bytes.size { fail Damaged.truncated }
      bytes
    }
  }
}

// Reads and checks the index, and none of the records.
fn read_index(file: ArchiveFile) -> Index fails Damaged | io.Error {
  claim every contents: List<u8> {
    if file.holds(contents) {
      if succeeds {
        is_archive(contents) and result.is_stored_in(contents)
      } else {
        fails io.Error or not is_archive(contents)
      }
    }
  } by {
    if header_size <= contents.size { start_is_enough(contents, header_size) }
    if index_size_in(contents) <= contents.size {
      start_is_enough(contents, index_size_in(contents))
    }
  }

  file_size = file.byte_count()
  header = decode_header(file.bytes(0, min(header_size, file_size)), file_size)
  if header.segment_count > segments_in_part { check_in_parts(file, header) }
  Index.decode(file.bytes(0, header.index_size()), file_size)
}

// Refuses segments that have a hole or the wrong checksum, without holding them all. A sparse file
// can claim an index that's larger than any memory, and yet take no room on the disk.
fn check_in_parts(file: ArchiveFile, header: Header) fails Damaged | io.Error {
  require header.index_size() <= Size.largest()
  claim never panics
  claim every contents: List<u8> {
    if file.holds(contents) and header.is_for(contents) { succeeds or fails io.Error }
  }

  var first = 0, checksum: u32 = 0
  while first < header.segment_count {
    // The checksum so far is that of the segments before `first`.
    invariant every contents: List<u8> {
      if file.holds(contents) and header.is_for(contents) {
        checksum == crc.crc32(0, contents[header_size..header_size + first * segment_size])
      }
    }

    end = min(first + segments_in_part, header.segment_count)
    (from, to) = (header_size + first * segment_size, header_size + end * segment_size)
    bytes = file.bytes(from, to)
    prove every contents: List<u8> {
      if file.holds(contents) and header.is_for(contents) {
        starts_rise(bytes) and crc.crc32(checksum, bytes) == crc.crc32(0, contents[header_size..to])
      }
    } by {
      if file.holds(contents) and header.is_for(contents) {
        part_is_rising(contents[header_size..header.index_size()], first, end)

        // A checksum carries on from one part to the next.
        crc.crc32_of_concatenation(0, contents[header_size..from], bytes)
      }
    }

    if not starts_rise(bytes) { fail Damaged.bad_segments }
    checksum = crc.crc32(checksum, bytes)
    first = end
  }

  if checksum != header.segments_checksum { fail Damaged.bad_segments }
}
