// Opens an archive, and those that are inside it, within limits that no archive can get past.
import sha256 { Sha256 }
import ./ar
import ./location { Step }
import ./members { Archive, Contents, Format, Member }
import ./packed { Packed, Unreadable }
import ./span { Span }
import ./tar

// An archive that's inside this many others isn't opened.
const max_depth = 8

// How much more one compared file may hold, with all that's nested in it. The members and their
// names are kept in memory, and each name counts with those of the archives that it's in.
pub data Allowance {
  bytes: Size = 4 << 30,
  members: Size = 1_000_000,
  name_bytes: Size = 100_000_000,
}

// This passes through the nested archives, since they count toward the one that they're in.
data TooLarge {}

fn spend(edit left: Size, amount: Int) { left = Size.of(left - amount) else fail TooLarge {} }

// Tells the kind of an archive from how it starts.
pub fn format_of(bytes: Span) -> Format? {
  start = bytes.read_up_to(0, tar.block_bytes)

  // A tar starts with a name, which could look like one of the others.
  if tar.is_start(start) { return :tar }
  if start.starts_with(ar.magic) { :ar } else { none }
}

type Reader = tar(tar.Reader) | ar(ar.Reader)

fn Reader.new(format: Format, archive: Span) -> Reader {
  if format == :tar { :tar(tar.Reader.new(archive)) } else { :ar(ar.Reader.new(archive)) }
}

fn Reader.next(edit self) -> Packed? {
  match edit self {
    :tar(reader) => reader.next()
    :ar(reader) => reader.next()
  }
}

pub fn open(file: Span, allowance: Allowance = Allowance {}) -> Contents {
  var left = copy allowance
  read_contents(file, Nesting {}, edit left) catch TooLarge(_) { plain_contents(file) }
}

// How many archives something is inside, and the size of the names that lead to it.
data Nesting { depth: Int = 0, name_bytes: Int = 0 }

fn read_contents(bytes: Span, nesting: Nesting, edit left: Allowance) -> Contents {
  var contents = plain_contents(bytes)
  if nesting.depth < max_depth and format_of(bytes) is some(format) {
    contents.archive = some(read_archive(bytes, format, nesting, edit left)) catch Unreadable(_) {
      none
    }
  }

  contents
}

fn plain_contents(bytes: Span) -> Contents {
  var hash = Sha256.new()
  bytes.read_with(piece => hash.add(piece))
  Contents { bytes, digest: hash.digest() }
}

fn read_archive(bytes: Span, format: Format, nesting: Nesting, edit left: Allowance) -> Archive {
  var members = Map<Step, Member>(), uses = Map<List<u8>, Int>()
  var reader = Reader.new(format, bytes)
  while reader.next() is some(found) {
    name = without_final_slashes(found.name)
    uses.increment(name)

    inner = Nesting { depth: nesting.depth + 1, name_bytes: nesting.name_bytes + found.name.size }
    spend(edit left.members, 1)
    spend(edit left.name_bytes, inner.name_bytes + found.header.target.size)

    // Further in, these bytes are a part of a member that has been counted.
    if nesting.depth == 0 { spend(edit left.bytes, found.data.size) }
    contents = read_contents(found.data, inner, edit left)
    members[:named(name, uses[name])] = Member { header: found.header, contents }
  }

  Archive { format, members }
}

fn without_final_slashes(name: [u8]) -> [u8] {
  name[..(name.find_last_where(byte => byte != '/') else -1) + 1]
}
