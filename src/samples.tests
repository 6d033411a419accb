// Writes small archives, and says what opening one finds.
import crc
import gzip
import io
import system
import ./location { Location, Step }
import ./members { Contents }
import ./scratch { Spool }
import ./span { Span }
import ./unpack { Allowance }

pub fn ar_member(label: Str, data: [u8], time: Str = "0", mode: Str = "644") -> List<u8> {
  size = "{data.size}".pad_end(10)
  fields = "{label.pad_end(16)}{time.pad_end(12)}0     0     {mode.pad_end(8)}{size}`\n"
  concat([fields, data, "\n".repeat(data.size % 2)])
}

pub fn ar_of(members: [List<u8>]) -> List<u8> { concat(["!<arch>\n", members.join([])]) }

pub fn compressed(data: [u8], format: gzip.Format = :gzip) -> List<u8> {
  var bytes = List<u8>()
  gzip.Compressor.new(format).compress_to(piece => bytes.extend(piece), add => add(data))
  bytes
}

// Returns a line for each member, with those of a nested archive in place of its own.
pub fn opened(archive: [u8], allowance: Allowance = Allowance {}) -> List<Text>? {
  with_contents(archive, allowance, contents => {
    if contents.archive is none { none } else { some(lines_for(contents, [])) }
  })
}

// Returns what the archive says about each of its own members.
pub fn headers(archive: [u8]) -> List<Text> {
  with_contents(archive, Allowance {}, contents => {
    (contents.archive else panic("it should open")).members.map((_, member) => {
      header = member.header
      kind = if header.kind is :plain(plain) { plain.name } else { "hard_link" }
      Text("{kind} {header.mode.to_radix(8, 4)} {header.time.describe()} {header.target}".trim())
    })
  })
}

fn with_contents<T: Owned>(
  archive: [u8],
  allowance: Allowance,
  use: fn(Contents) -> T fails io.Error,
) -> T {
  io.save("archive", archive)
  file = io.open("archive")
  spool = Spool.new(io.Folder.open_or_create("scratch"))
  use(unpack.open(Span.of(file), spool, allowance))
}

fn lines_for(contents: Contents, steps: List<Step>) -> List<Text> {
  archive = contents.archive else {
    data = system.decode_file_name(contents.bytes.read_up_to(0, contents.bytes.size))
    return ["{Location { path: "", steps }.step_names().join(" > ")}={data}"]
  }

  var lines = List<Text>()
  for step, member in archive.members { lines += lines_for(member.contents, steps + [step]) }
  lines
}

// `fields` are written over the usual ones, each at its offset.
pub fn tar_member(
  name: [u8],
  data: [u8] = [],
  flag: u8 = '0',
  fields: [(Int, List<u8>)] = [],
) -> List<u8> {
  usual: List<(Int, List<u8>)> = [
    (0, name),
    (100, "0000644".bytes),
    (124, data.size.to_radix(8, 11).bytes),
    (136, "00000000000".bytes),
    (148, " ".repeat(8).bytes),
    (156, [flag]),
    (257, "ustar\000".bytes),
  ]

  var block = List.filled(512, u8(0))
  for (at, bytes) in usual + fields { block[at..at + bytes.size].copy_from(bytes) }
  sum = block.sum(byte => Int(byte))
  block[148..155].copy_from("{sum.to_radix(8, 6)}\0")
  block + data + List.filled(data.size.round_up(512) - data.size, u8(0))
}

// Each record is like "path=a".
pub fn pax_header(records: [Text], flag: u8 = 'x') -> List<u8> {
  lines = records.map(record => "{(record.size + 6).zero_pad(4)} {record}\n")
  tar_member("pax", lines.join(""), flag)
}

pub fn tar_of(members: [List<u8>]) -> List<u8> { members.join([]) + List.filled(1024, u8(0)) }

// With no `mode`, it's made as on MS-DOS.
pub data ZipMember { name: Text, data: List<u8> = [], is_deflated: Bool = false, mode: u16? = none }

// Each is a value and its size in bytes.
fn numbers(fields: [(Int, Int)]) -> List<u8> {
  fields.flat_map(((value, size)) => copy u64(value).le_bytes()[..size])
}

// All of its members are dated 2020-01-01.
pub fn zip_of(members: [ZipMember], is_zip64: Bool = false, comment: [u8] = []) -> List<u8> {
  var body = List<u8>(), directory = List<u8>()
  for member in members {
    data = if member.is_deflated { compressed(member.data, :raw) } else { copy member.data }
    real = [member.data.size, data.size, body.size]
    [size, packed_size, at] = if is_zip64 { [0xffff_ffff; 3] } else { real }
    extras = if is_zip64 { numbers([(9, 4), (1, 2), (24, 2)] + real.map(n => (n, 8))) } else { [] }
    method = if member.is_deflated { 8 } else { 0 }
    common = numbers([(20, 2), (0, 2), (method, 2), (0, 2), (0x5021, 2)]) + numbers([
      (Int(crc.crc32(0, member.data)), 4),
      (packed_size, 4),
      (size, 4),
      (member.name.size, 2),
    ])
    maker = numbers([(20, 1), (if member.mode is none { 0 } else { 3 }, 1)])
    rest = numbers([(extras.size, 2), (0, 8), (Int(member.mode else 0x7777), 2), (at, 4)])
    directory += concat(["PK\u{1}\u{2}", maker, common, rest, member.name, extras])
    body += concat(["PK\u{3}\u{4}", common, "\0\0", member.name, data])
  }

  count = members.size
  var end = List<u8>()
  var place = numbers([(count, 2), (count, 2), (directory.size, 4), (body.size, 4)])
  if is_zip64 {
    sizes = numbers([
      (44, 8),
      (45, 4),
      (0, 8),
      (count, 8),
      (count, 8),
      (directory.size, 8),
      (body.size, 8),
    ])
    locator = numbers([(0, 4), (body.size + directory.size, 8), (1, 4)])
    end = concat(["PK\u{6}\u{6}", sizes, "PK\u{6}\u{7}", locator])
    place.fill(0xff)
  }

  concat([
    body,
    directory,
    end,
    "PK\u{5}\u{6}\0\0\0\0",
    place,
    numbers([(comment.size, 2)]),
    comment,
  ])
}
