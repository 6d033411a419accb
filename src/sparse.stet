// Reads the map that tar --sparse stores in place of a file's holes.
must not panic

import ./packed { Run, Sparse, Unreadable }
import ./span { Span }
import ./tar { block_bytes }

const max_numbers = packed.max_header_bytes / 8

// A map has an offset and then a size for each run of data.
pub fn add_number(edit map: List<Int>, number: Int) {
  if map.size >= max_numbers { fail Unreadable {} }
  map.push(number)
}

// In the newest format, a member's data starts with a line that has the number of runs, and a line
// for each number of the map. Returns the map and the rest of the data.
pub fn split_off_map(data: Span) -> (List<Int>, Span) {
  var lines = List<Int>(), line = List<u8>()
  for at in 0..min(data.size, packed.max_header_bytes) by block_bytes {
    for byte in packed.bytes_at(data, at, block_bytes) {
      if byte != '\n' {
        line.push(byte)
        continue
      }

      add_number(edit lines, packed.number(line))
      line.clear()
      if lines.size % 2 == 1 and lines.size / 2 == lines[0] {
        return (lines[1..], packed.part(data, at + block_bytes, data.size - at - block_bytes))
      }
    }
  }

  fail Unreadable {}
}

// Checks that `map` lays out `stored` bytes, in order, in a file of `real_size`.
pub fn layout(map: [Int], stored: Size, real_size: Int) -> Sparse {
  size = Size.of(real_size) else fail Unreadable {}
  var runs = List<Run>(), end = 0, left = stored
  for pair in map.chunks(2) {
    [offset, count] = pair else fail Unreadable {}
    if count == 0 { continue }

    // Only the last can end within a block, so there are never millions of tiny ones to write.
    is_whole = count % block_bytes == 0 or count == left
    if not (is_whole and 0 < count <= left and end <= offset <= size and count <= size - offset) {
      fail Unreadable {}
    }

    runs.push(Run { hole: offset - end, size: count })
    end = offset + count
    left -= count
  }

  if left != 0 or size < end { fail Unreadable {} }
  Sparse { runs: runs + [Run { hole: size - end, size: 0 }], size }
}
