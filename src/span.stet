// A run of bytes in an open file: all of it, or a member of an archive.
import io
import tasks

const piece_bytes = 65_536

pub type Span { file: read io.File, start: Size, pub readonly size: Size }
  where start + size <= Size.largest()

pub fn Span.of(file: io.File) -> Span { Span { file, start: 0, size: file.size() } }

// Returns none unless all of those bytes are in this span.
pub fn Span.part(self, at: Int, size: Int) -> Span? {
  claim (result is not none) == (at >= 0 and size >= 0 and at + size <= @size)
  claim if result is some(part) { part.size == size }

  if at < 0 or size < 0 or size > @size - at { return none }
  Span { file: @file, start: @start + at, size }
}

// Returns fewer than `size` bytes only if the span ends first.
pub fn Span.read_up_to(self, at: Size, size: Size) -> List<u8> {
  require at <= @size
  claim if succeeds { result.size == min(size, @size - at) }

  // A large archive takes many reads, and Ctrl-C shouldn't have to wait for them all.
  if not tasks.yield_now() { fail @file.error(:canceled) }
  @file.read_exact(@start + at, min(size, @size - at)) else fail @file.error(:changed)
}

// Returns the piece at `at` and moves past it, or returns none at the end.
pub fn Span.next_at(self, edit at: Size) -> List<u8>? {
  if at >= @size { return none }
  piece = @read_up_to(at, piece_bytes)
  at += piece.size
  piece
}

pub fn Span.read_with<E>(self, add: fn([u8]) fails E | io.Error) {
  var at: Size = 0
  while @next_at(edit at) is some(piece) { add(piece) }
}
