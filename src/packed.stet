// What the readers of the archive formats have in common. They only say where each member's data
// is, and src/unpack.stet does the rest.
must not panic

import ./header { Header }
import ./span { Span }

// The archive is damaged, encrypted or packed by an unknown method.
pub data Unreadable {}

// The most that a reader holds in memory of one table of names or one long header.
pub const max_header_bytes = 16 << 20

// How a member's data is turned into its contents.
pub type Method = stored | gzipped | zipped(Zipped) | sparse(Sparse)

pub fn Method.is_stored(self) -> Bool {
  self is :stored | :zipped(Zipped { is_deflated: false, .. })
}

// The size and the checksum are those of the contents. A link's contents are its target.
pub data Zipped { is_deflated: Bool, size: Int, checksum: u32 }

// Each run is some zeros, and then some of the data. `size` is that of them all.
pub data Sparse { runs: List<Run>, size: Size }
pub data Run { hole: Size, size: Size }

pub data Packed { name: List<u8>, header: Header, data: Span, method: Method = :stored }

pub fn part(archive: Span, at: Int, size: Int) -> Span {
  claim if succeeds {
    result.size == size and at >= 0 and at + size <= archive.size
  }

  archive.part(at, size) else fail Unreadable {}
}

pub fn bytes_at(archive: Span, at: Int, size: Int) -> List<u8> {
  claim if succeeds {
    result.size == size and at >= 0 and at + size <= archive.size
  }

  if size > max_header_bytes { fail Unreadable {} }
  bytes = part(archive, at, size)
  bytes.read_up_to(0, bytes.size)
}

pub fn number(digits: [u8], radix: Int = 10) -> Int {
  require radix is 8 | 10
  claim if succeeds { result >= 0 }

  digits.parse_digits(radix) else fail Unreadable {}
}

pub fn before_nul(bytes: [u8]) -> [u8] { bytes[..bytes.find_or_end(0)] }
