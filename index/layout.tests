import codec

// An index for a billion records of 16 bytes.
fn sample() -> Model {
  segments: List<Segment> = [
    Segment { start: Int.min_value(), position: 0, slope: 0 },
    Segment { start: -2, position: 999_999_000, slope: 1 << 47 },
  ]

  Model(segments, 1_000_000_000, 32)
}

const sample_size = 40 + 2 * 24 + 16_000_000_000

fn decode(index: [u8], file_size: Size = sample_size) -> Model {
  decode_model(decode_header(index, file_size), index[header_size..])
}

// Changes a number in the sample, and mends the checksums, as a faulty writer would.
fn forged(at: Int, number: u64) -> List<u8> {
  var index = encode_index(sample(), 16)
  index.store_le64(at, number)
  index.store_le32(32, crc.crc32(0, index[40..]))
  index.store_le32(36, crc.crc32(0, index[..36]))
  index
}

// These bytes come from Python's struct and zlib.
test "the layout, written by another program" {
  expected = "535452494b455301100000002000000000ca9a3b000000000200000000000000e0f3626033983162"
    + "000000000000008000000000000000000000000000000000"
    + "feffffffffffffff18c69a3b000000000000000000800000"
  expect codec.hex(encode_index(sample(), 16)) == expected
}

test "an index reads back exactly" { expect decode(encode_index(sample(), 16)) == sample() }

test "a file of any other size is refused" {
  index = encode_index(sample(), 16)
  expect decode(index, sample_size - 1) fails :truncated
  expect decode(index, sample_size - (1 << 32)) fails :truncated
  expect decode(index, sample_size + 1) fails :trailing_bytes
  for size in 0..header_size { expect decode_header(index[..size], size) fails :truncated }
}

test "any flipped bit in the index is refused" {
  index = encode_index(sample(), 16)
  for at in 0..index.size {
    for bit in 0..8 {
      var damaged = copy index
      damaged[at] ^= u8(1) << bit
      match at {
        0..=6 => expect decode(damaged) fails :not_an_archive
        7 => expect decode(damaged) fails :unknown_version(_)
        8..=39 => expect decode(damaged) fails :bad_header
        else => expect decode(damaged) fails :bad_segments
      }
    }
  }
}

test "an impossible header is refused, even with good checksums" {
  expect decode(forged(8, 7)) fails :bad_header
  expect decode(forged(16, u64.max_value())) fails :bad_header
  expect decode(forged(24, 0)) fails :bad_header
  expect decode(forged(24, 1 << 61)) fails :bad_header
  expect decode(forged(24, 1 << 56)) fails :truncated
}

test "impossible segments are refused, even with good checksums" {
  expect decode(forged(40, u64.wrap(-3))) fails :bad_segments   // The earliest moments have none.
  expect decode(forged(64, 1 << 63)) fails :bad_segments        // Two have the same start.
  expect decode(forged(48, 999_999_001)) fails :bad_segments    // The positions fall.
  expect decode(forged(72, 1_000_000_001)) fails :bad_segments  // One is past the records.
  expect decode(forged(80, 1 << 63)) fails :bad_segments        // A slope is too steep.
}
