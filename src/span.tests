import system { FakeDisk }

with Fs, Disk, FileInfo, FileControl = FakeDisk.new()

test "a part has just its own bytes, and can't reach past the span that it's in" {
  io.save("file", "0123456789")
  file = io.open("file")
  middle = Span.of(file).part(2, 6) else panic("it fits")
  inner = middle.part(1, 3) else panic("it fits")
  expect inner.read_up_to(0, 99) == "345".bytes and inner.read_up_to(3, 1) == []
  expect middle.part(6, 0) is not none

  (at, size) = each((1, 6), (7, 0), (-1, 1), (1, -1), (Int.max_value(), Int.max_value()))
  expect middle.part(at, size) is none
}

test "a span is read in pieces, to its end and no further" {
  size = each(0, 1, piece_bytes, piece_bytes + 1)
  io.save("file", "<{"x".repeat(size)}>")
  file = io.open("file")
  var got = List<u8>()
  (Span.of(file).part(1, size) else panic("it fits")).read_with(piece => got.extend(piece))
  expect got == "x".repeat(size).bytes
}
