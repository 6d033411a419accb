// Writes small archives, and says what opening one finds.
import gzip
import io
import system
import ./location { Location, Step }
import ./members { Contents }
import ./scratch { Spool }
import ./span { Span }
import ./unpack { Allowance }

pub fn ar_member(label: Str, data: [u8], time: Str = "0", mode: Str = "644") -> List<u8> {
  size = "{data.size}".pad_end(10)
  fields = "{label.pad_end(16)}{time.pad_end(12)}0     0     {mode.pad_end(8)}{size}`\n"
  concat([fields, data, "\n".repeat(data.size % 2)])
}

pub fn ar_of(members: [List<u8>]) -> List<u8> { concat(["!<arch>\n", members.join([])]) }

pub fn compressed(data: [u8], format: gzip.Format = :gzip) -> List<u8> {
  var bytes = List<u8>()
  gzip.Compressor.new(format).compress_to(piece => bytes.extend(piece), add => add(data))
  bytes
}

// Returns a line for each member, with those of a nested archive in place of its own.
pub fn opened(archive: [u8], allowance: Allowance = Allowance {}) -> List<Text>? {
  with_contents(archive, allowance, contents => {
    if contents.archive is none { none } else { some(lines_for(contents, [])) }
  })
}

// Returns what the archive says about each of its own members.
pub fn headers(archive: [u8]) -> List<Text> {
  with_contents(archive, Allowance {}, contents => {
    (contents.archive else panic("it should open")).members.map((_, member) => {
      header = member.header
      kind = if header.kind is :plain(plain) { plain.name } else { "hard_link" }
      Text("{kind} {header.mode.to_radix(8, 4)} {header.time.describe()} {header.target}".trim())
    })
  })
}

fn with_contents<T: Owned>(
  archive: [u8],
  allowance: Allowance,
  use: fn(Contents) -> T fails io.Error,
) -> T {
  io.save("archive", archive)
  file = io.open("archive")
  spool = Spool.new(io.Folder.open_or_create("scratch"))
  use(unpack.open(Span.of(file), spool, allowance))
}

fn lines_for(contents: Contents, steps: List<Step>) -> List<Text> {
  archive = contents.archive else {
    data = system.decode_file_name(contents.bytes.read_up_to(0, contents.bytes.size))
    return ["{Location { path: "", steps }.step_names().join(" > ")}={data}"]
  }

  var lines = List<Text>()
  for step, member in archive.members { lines += lines_for(member.contents, steps + [step]) }
  lines
}

// `fields` are written over the usual ones, each at its offset.
pub fn tar_member(
  name: [u8],
  data: [u8] = [],
  flag: u8 = '0',
  fields: [(Int, List<u8>)] = [],
) -> List<u8> {
  usual: List<(Int, List<u8>)> = [
    (0, name),
    (100, "0000644".bytes),
    (124, data.size.to_radix(8, 11).bytes),
    (136, "00000000000".bytes),
    (148, " ".repeat(8).bytes),
    (156, [flag]),
    (257, "ustar\000".bytes),
  ]

  var block = List.filled(512, u8(0))
  for (at, bytes) in usual + fields { block[at..at + bytes.size].copy_from(bytes) }
  sum = block.sum(byte => Int(byte))
  block[148..155].copy_from("{sum.to_radix(8, 6)}\0")
  block + data + List.filled(data.size.round_up(512) - data.size, u8(0))
}

// Each record is like "path=a".
pub fn pax_header(records: [Text], flag: u8 = 'x') -> List<u8> {
  lines = records.map(record => "{(record.size + 6).zero_pad(4)} {record}\n")
  tar_member("pax", lines.join(""), flag)
}

pub fn tar_of(members: [List<u8>]) -> List<u8> { members.join([]) + List.filled(1024, u8(0)) }
