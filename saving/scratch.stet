// Parks a save's records in a scratch file, and copies them out behind their index.

import grants
import io

pub type PieceSize = Size where it > 0

// A piece stays in the processor's cache between its read and its write.
pub const default_piece_size = 1 << 18

// The `records` so far: `written` bytes in a scratch file, and then those that are `pending`.
pub type Scratch {
  piece_size: PieceSize,
  written: Size = 0,
  pending: List<u8> = [],
  pub readonly records: ProofOnly<List<u8>> = proof_only([]),
}
  claim @records.size == @written + @pending.size and @records[@written..] == @pending

pub fn Scratch.new(piece_size: PieceSize) -> Scratch { Scratch { piece_size } }

pub fn Scratch.add(edit self, batch: [u8]) {
  claim @records == old @records + batch and @written == old @written

  @pending.extend(batch)
  @records = proof_only(@records + batch)
}

// Writes what's pending, if that's a piece or more.
pub fn Scratch.make_room(edit self, file: grants.File) fails io.Error {
  claim @records == old @records
  claim if succeeds { @pending.size < @piece_size }

  // A byte is only ever written at its own offset, and doesn't count until its write has succeeded.
  claim never uses files except [grants.File.write_at]
  claim before grants.File.write_at(_, at, bytes) { appears_at(old @records, bytes, at) }
  claim @written == old @written or any grants.File.write_at(_, at, bytes) returned _ {
    at == old @written and at + bytes.size == @written
  }

  if @pending.size < @piece_size { return }
  file.write_at(@written, @pending)
  @written += @pending.size
  @pending.clear()
}

// Whether each read of the scratch file so far gave back what was written there. It may be short.
spec fn Scratch.reads_back(self) -> Bool {
  every grants.File.read_at(_, at, into) returned size {
    if 0 <= at and 0 <= size <= into.size and at + size <= @written {
      into[..size] == @records[at..at + size]
    }
  }
}

// Passes `add` the index and then the records, in pieces that start at multiples of the piece size.
// The system can then cache each piece as one block, which it finds far sooner for a lookup than it
// would one of many small ones.
pub fn Scratch.copy_behind(self, index: [u8], file: grants.File, add: fn([u8]) fails io.Error)
    fails io.Error {
  spec whole = index + @records

  // Each piece is the next part of the whole, so no byte is changed, skipped or repeated.
  claim before pass_piece(piece, _) {
    start = pass_piece.calls.size * @piece_size
    start < whole.size
      and if @reads_back() { piece == whole[start..min(start + @piece_size, whole.size)] }
  }

  // It only succeeds once every piece has been taken.
  claim if succeeds {
    pass_piece.calls.size * @piece_size >= whole.size and pass_piece never failed
  }

  total = index.size + @written + @pending.size
  var buffer = List.filled(min(@piece_size, total), u8(0)), at = 0
  while at < total {
    invariant at == pass_piece.calls.size * @piece_size and pass_piece never failed

    edit piece = buffer[..min(@piece_size, total - at)]
    @splice(index, file, at, edit piece)
    pass_piece(piece, add)
    at += @piece_size
  }
}

// A claim can't ask about the calls of a parameter, so they all go through here.
inline fn pass_piece(piece: [u8], add: fn([u8]) fails io.Error) fails io.Error { add(piece) }

// Fills a piece with the archive's bytes from offset `at`.
fn Scratch.splice(self, index: [u8], file: grants.File, at: Int, edit piece: [u8]) fails io.Error {
  require 0 <= at, at + piece.size <= index.size + @written + @pending.size
  claim never panics
  claim if succeeds and @reads_back() { piece == (index + @records)[at..at + piece.size] }

  // The piece has some of the index, then of the scratch file, and then of what's pending.
  pending_at = index.size + @written
  first = (index.size - at).clamp(0, piece.size)
  end = (pending_at - at).clamp(first, piece.size)
  if first > 0 { piece[..first].copy_from(index[at..at + first]) }
  if first < end and file.read_at(at + first - index.size, edit piece[first..end]) < end - first {
    fail file.error(:changed)
  }

  if end < piece.size {
    piece[end..].copy_from(@pending[at + end - pending_at..][..piece.size - end])
  }
}
