// Shows where two files or members first differ, without reading either into memory.
import shlex
import system
import ./span { Span }

const block_bytes = 65_536

// How much of a line is shown before the first differing byte, and from it on.
const bytes_before = 50
const bytes_after = 50

const hex_row_bytes = 16

// Returns a heading, and then a line from each file unless they have become the same.
pub fn describe(was: Span, now: Span) -> List<Text> {
  (offset, line) = first_mismatch(was, now)

  // A later build can write to the first one's output through a hard link, as to a cache.
  if offset == was.size and offset == now.size {
    return ["contents differed, but one of the files has changed since"]
  }

  sizes = if was.size == now.size {
    ""
  } else {
    ", and the size goes from {was.size} to {now.size}"
  }

  start = max(offset - bytes_before, 0)
  old_text = was.read_up_to(start, offset - start + bytes_after)
  new_text = now.read_up_to(start, offset - start + bytes_after)
  if is_text(old_text) and is_text(new_text) {
    return [
      "contents differ from line {line}{sizes}",
      "- {line_at(old_text, offset - start)}",
      "+ {line_at(new_text, offset - start)}",
    ]
  }

  row = offset - offset % hex_row_bytes
  ["contents differ from offset {offset}{sizes}", "- {hex_row(was, row)}", "+ {hex_row(now, row)}"]
}

// Returns the number of bytes that both files start with, and the line on which those end.
fn first_mismatch(a: Span, b: Span) -> (Int, Int) {
  var offset = 0, line = 1
  loop {
    left = a.read_up_to(offset, block_bytes)
    right = b.read_up_to(offset, block_bytes)
    var same = 0
    while same < left.size and same < right.size and left[same] == right[same] { same += 1 }
    offset += same
    line += left[..same].count(byte => byte == '\n')
    if same < block_bytes { return (offset, line) }
  }
}

fn is_text(bytes: [u8]) -> Bool { bytes.all(byte => byte >= ' ' or byte is '\t' | '\n' | '\r') }

// Quotes the line that has position `at`, with its line break, so that any difference is visible.
fn line_at(bytes: [u8], at: Int) -> Text {
  start = if bytes[..at].find_last('\n') is some(previous) { previous + 1 } else { 0 }
  end = if bytes[at..].find('\n') is some(next) { at + next + 1 } else { bytes.size }
  "\"{escape(bytes[start..end])}\""
}

// Quotes a file's name or a link's target as bash would read it, so that each of its bytes shows.
pub fn quote_name(name: Str) -> Text {
  if not name.chars.any(char => char.is_unsafe_to_print()) { return shlex.quote(name) }
  "$'{escape(system.raw_name_bytes(name)).replace("'", "\\'")}'"
}

fn escape(bytes: [u8]) -> Text {
  var shown = ""
  for byte in bytes {
    shown += match byte {
      '\n' => "\\n"
      '\t' => "\\t"
      '\\' => "\\\\"
      ' '..='~' => "{Char(byte)}"
      else => "\\x{Int(byte).hex(2)}"
    }
  }

  shown
}

fn hex_row(file: Span, start: Int) -> Text {
  bytes = file.read_up_to(start, hex_row_bytes)
  digits = bytes.map(byte => Int(byte).hex(2)).join(" ")
  letters = bytes.map(byte => if byte is ' '..='~' { "{Char(byte)}" } else { "." }).join("")
  "{start.hex(8)}  {digits.pad_end(3 * hex_row_bytes)} |{letters}|"
}
