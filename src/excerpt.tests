import io
import system { FakeDisk }

with Fs, Disk, FileInfo, FileControl = FakeDisk.new()

fn described(was: [u8], now: [u8]) -> List<Text> {
  io.save("was", was)
  io.save("now", now)
  describe(Span.of(io.open("was")), Span.of(io.open("now")))
}

test "text is shown by its first differing line" {
  expect described("a\nin /b\nc\n", "a\nin /c\nd\n")
    == ["contents differ from line 2", `- "in /b\n"`, `+ "in /c\n"`]
  expect described("é", "é\r\n") == [
    "contents differ from line 1, and the size goes from 2 to 4",
    `- "\xc3\xa9"`,
    `+ "\xc3\xa9\x0d\n"`,
  ]
}

test "anything else is shown in hex" {
  expect described([0, 1, 'A'], [0, 2, 'A']) == [
    "contents differ from offset 1",
    "- 00000000  00 01 41                                         |..A|",
    "+ 00000000  00 02 41                                         |..A|",
  ]
}

test "a name is quoted only as far as it needs to be" {
  expect ["lib/a.c", "a b", "it's\n"].map(name => quote_name(name))
    == ["lib/a.c", "'a b'", `$'it\'s\n'`]
}

test "finds a difference at the edge of a block" {
  size = each(65_535, 65_536, 65_537, 131_072)
  same = "\n".repeat(size)
  expect described(same, same + "x")[0].starts_with("contents differ from line {size + 1},")
}

test "no lines are shown of files that are the same" (contents: List<u8>) {
  expect described(contents, contents).size == 1
}

test "the two lines always show a difference" (start: List<u8>, a: List<u8>, b: List<u8>) {
  if a == b { return }
  lines = described(start + a, start + b)
  expect lines[1][1..] != lines[2][1..]
}
