// Opens an archive, and those that are inside it, within limits that no archive can get past.
must only panic explicitly

import crc
import gzip
import system { FileTime }
import ./ar
import ./header { Header }
import ./location { Step }
import ./members { Archive, Contents, Format, Member }
import ./packed { Method, Packed, Sparse, Unreadable, Zipped }
import ./scratch { Spool }
import ./span { Span }
import ./tar
import ./tree
import ./zip

// An archive that's inside this many others isn't opened.
const max_depth = 8

// How much more one compared file may hold, with all that's nested in it. The members and their
// names are kept in memory, and each name counts with those of the archives that it's in.
pub data Allowance {
  bytes: Size = 4 << 30,
  members: Size = 1_000_000,
  name_bytes: Size = 100_000_000,
}

// This passes through the nested archives, since they count toward the one that they're in.
data TooLarge {}

fn spend(edit left: Size, amount: Size) { left = Size.of(left - amount) else fail TooLarge {} }

// Tells the kind of an archive from how it starts.
pub fn format_of(bytes: Span) -> Format? {
  start = bytes.read_up_to(0, tar.block_bytes)

  // A tar starts with a name, which could look like one of the others.
  if tar.is_start(start) { return :tar }
  if start.starts_with([0x1f, 0x8b]) { return :gzip }
  if zip.is_start(start) { return :zip }
  if start.starts_with(ar.magic) { :ar } else { none }
}

// What has to be decompressed goes in `spool`.
pub fn open(file: Span, spool: Spool, allowance: Allowance = Allowance {}) -> Contents {
  // Nothing is written anywhere else, whatever the members are named.
  claim never uses files except [files.read, Spool.add, Spool.add_zeros]

  var left = copy allowance
  read_contents(file, spool, Nesting {}, edit left) catch TooLarge(_) { plain_contents(file) }
}

// How many archives something is inside, and the size of the names that lead to it.
data Nesting { depth: Size = 0, name_bytes: Size = 0 }

fn read_contents(bytes: Span, spool: Spool, nesting: Nesting, edit left: Allowance) -> Contents {
  from bytes, spool

  var contents = plain_contents(bytes)
  if nesting.depth < max_depth and format_of(bytes) is some(format) {
    {
      members = read_members(Reader.new(format, bytes), spool, nesting, edit left)
      contents.archive = Archive { format, members }
    } catch Unreadable(_) {}
  }

  contents
}

fn plain_contents(bytes: Span) -> Contents {
  Contents { bytes, digest: tree.digest_of(add => bytes.read_with(add)) }
}

type Reader = gzip(Span?) | tar(tar.Reader) | zip(zip.Reader) | ar(ar.Reader)

fn Reader.new(format: Format, archive: Span) -> Reader {
  match format {
    :gzip => :gzip(archive)
    :tar => :tar(tar.Reader.new(archive))
    :zip => :zip(zip.Reader.new(archive))
    :ar => :ar(ar.Reader.new(archive))
  }
}

fn Reader.next(edit self) -> Packed? {
  match edit self {
    :gzip(unread) => gzip_member(try unread.take())
    :tar(reader) => reader.next()
    :zip(reader) => reader.next()
    :ar(reader) => reader.next()
  }
}

// Several gzips end to end are one member, with the time of the first.
fn gzip_member(archive: Span) -> Packed {
  seconds = packed.bytes_at(archive, 4, 4).load_le32(0)
  header = Header { time: :utc(FileTime.from_seconds(seconds)) }
  Packed { name: [], header, data: archive, method: :gzipped }
}

fn read_members(
  take reader: Reader,
  spool: Spool,
  nesting: Nesting,
  edit left: Allowance,
) -> Map<Step, Member> {
  from reader, spool
  require nesting.depth < max_depth

  var members = Map<Step, Member>(), uses = Map<List<u8>, Int>()
  while take reader.next() is some(found) {
    name = without_final_slashes(found.name)
    uses.increment(name)
    step: Step = if reader is :gzip(_) { :unpacked } else { :named(name, uses[name]) }

    spend(edit left.members, 1)
    name_bytes = Size.of(nesting.name_bytes + found.name.size) else fail TooLarge {}
    spend(edit left.name_bytes, name_bytes)
    inner = Nesting { depth: nesting.depth + 1, name_bytes }
    members[step] = read_member(found, spool, inner, edit left)
  }

  members
}

fn read_member(take found: Packed, spool: Spool, nesting: Nesting, edit left: Allowance) -> Member {
  from found, spool

  // Further in, stored bytes are a part of a member that has been counted.
  if nesting.depth == 1 and found.method.is_stored() { spend(edit left.bytes, found.data.size) }
  var header = copy found.header, bytes = unpacked(found.data, found.method, spool, edit left.bytes)
  if found.method is :zipped(_) and header.kind == :plain(:link) {
    header.target = system.decode_file_name(packed.bytes_at(bytes, 0, bytes.size))
    bytes = packed.part(bytes, 0, 0)
  }

  spend(edit left.name_bytes, header.target.size)
  Member { header, contents: read_contents(bytes, spool, nesting, edit left) }
}

fn without_final_slashes(name: [u8]) -> [u8] {
  name[..(name.find_last_where(byte => byte != '/') else -1) + 1]
}

fn unpacked(data: Span, method: Method, spool: Spool, edit bytes_left: Size) -> Span {
  from data, spool

  match method {
    :stored => data
    :gzipped => decompressed(data, :gzip, spool, edit bytes_left)
    :zipped(Zipped { is_deflated, size, checksum }) => {
      bytes = if is_deflated { decompressed(data, :raw, spool, edit bytes_left) } else { data }
      var sum = u32(0)
      bytes.read_with(piece => sum = crc.crc32(sum, piece))
      if bytes.size != size or sum != checksum { fail Unreadable {} }
      bytes
    }
    :sparse(layout) => {
      spend(edit bytes_left, layout.size)
      with_holes(data, layout, spool)
    }
  }
}

fn with_holes(data: Span, layout: Sparse, spool: Spool) -> Span {
  from spool

  start = spool.size()
  var at = 0
  for run in layout.runs {
    spool.add_zeros(run.hole)
    packed.part(data, at, run.size).read_with(piece => spool.add(piece))
    at += run.size
  }

  spool.since(start)
}

fn decompressed(data: Span, format: gzip.Format, spool: Spool, edit bytes_left: Size) -> Span {
  from spool

  start = spool.size()
  var decompressor = gzip.Decompressor.new(format, Size.largest()), at: Size = 0
  loop {
    next = decompressor.next(() => data.next_at(edit at)) catch gzip.Error(_) { fail Unreadable {} }
    piece = next else return spool.since(start)
    spend(edit bytes_left, piece.size)
    spool.add(piece)
  }
}
