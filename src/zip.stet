// Reads zip archives, including zip64, by the directory at their end.
must not panic

import cursor
import system { FileKind }
import ./header { Header }
import ./packed { Packed, Unreadable, Zipped }
import ./span { Span }

const local_magic = "PK\u{3}\u{4}"
const entry_magic = "PK\u{1}\u{2}"
const end_magic = "PK\u{5}\u{6}"
const end64_magic = "PK\u{6}\u{6}"
const locator_magic = "PK\u{6}\u{7}"

// The sizes of those records, without the parts that vary.
const local_bytes = 30
const entry_bytes = 46
const end_bytes = 22
const end64_bytes = 56
const locator_bytes = 20

const max_comment_bytes = 65_535

// A field with this value is given in the zip64 extra field instead.
const in_zip64 = 0xffff_ffff

pub fn is_start(bytes: [u8]) -> Bool {
  bytes.starts_with(local_magic) or bytes.starts_with(end_magic)
}

// `body` is all that comes before the directory, and `unused` is how much of it no member has had.
pub type Reader { body: Span, directory: Span, at: Int = 0, unused: Size }

pub fn Reader.new(archive: Span) -> Reader {
  var end_at = find_end(archive)
  end = packed.bytes_at(archive, end_at, end_bytes)
  var disk = Int(end.load_le16(4)), size = Int(end.load_le32(12)), start = Int(end.load_le32(16))

  locator_at = end_at - locator_bytes
  if locator_at >= 0 and packed.bytes_at(archive, locator_at, 4) == locator_magic.bytes {
    end_at = wide_number(packed.bytes_at(archive, locator_at, locator_bytes), 8)
    end64 = read_record(archive, end_at, end64_magic, end64_bytes)
    disk = end64.load_le32(16)
    size = wide_number(end64, 40)
    start = wide_number(end64, 48)
  }

  body = packed.part(archive, 0, start)
  directory = packed.part(archive, start, size)
  if disk != 0 or start + size != end_at { fail Unreadable {} }
  Reader { body, directory, unused: body.size }
}

// The last record is followed by a comment, which could look like it, and sometimes by padding.
fn find_end(archive: Span) -> Int {
  start = max(archive.size - end_bytes - max_comment_bytes, 0)
  tail = packed.bytes_at(archive, start, archive.size - start)
  var padded: Int? = none
  for at in reverse 0..tail.size - end_bytes + 1 {
    if not tail[at..].starts_with(end_magic) { continue }
    comment_end = at + end_bytes + tail.load_le16(at + 20)
    if comment_end == tail.size { return start + at }
    if comment_end < tail.size and padded is none { padded = start + at }
  }

  padded else fail Unreadable {}
}

pub fn Reader.next(edit self) -> Packed? {
  if @at >= @directory.size { return none }
  entry = read_record(@directory, @at, entry_magic, entry_bytes)
  name = packed.bytes_at(@directory, @at + entry_bytes, entry.load_le16(28))
  extras = packed.bytes_at(@directory, @at + entry_bytes + name.size, entry.load_le16(30))
  comment =
    packed.part(@directory, @at + entry_bytes + name.size + extras.size, entry.load_le16(32))
  @at += entry_bytes + name.size + extras.size + comment.size

  is_encrypted = (entry.load_le16(8) & 1) != 0
  method = entry.load_le16(10)
  if is_encrypted or method is not 0 | 8 { fail Unreadable {} }

  var wide = cursor.new(zip64_numbers(extras))
  size = widened(entry.load_le32(24), edit wide)
  packed_size = widened(entry.load_le32(20), edit wide)
  data = @find_data(widened(entry.load_le32(42), edit wide), name, packed_size)

  mode = unix_mode(entry)
  header = Header {
    kind: :plain(kind_of(name, mode)),
    mode: mode & 0o7777,
    time: :zip(entry.load_le16(14), entry.load_le16(12)),
  }

  zipped = Zipped {
    is_deflated: method == 8 and data.size > 0,
    size,
    checksum: entry.load_le32(16),
  }

  Packed { name, header, data, method: :zipped(zipped) }
}

fn Reader.find_data(edit self, at: Int, name: [u8], size: Int) -> Span {
  from self

  local = read_record(@body, at, local_magic, local_bytes)
  if packed.bytes_at(@body, at + local_bytes, local.load_le16(26)) != name { fail Unreadable {} }
  data = packed.part(@body, at + local_bytes + name.size + local.load_le16(28), size)

  // Members that shared their data could have it decompressed over and over.
  @unused = Size.of(@unused - local_bytes - data.size) else fail Unreadable {}
  data
}

fn read_record(archive: Span, at: Int, magic: Str, size: Int) -> List<u8> {
  claim if succeeds {
    result.size == size and at >= 0 and at + size <= archive.size
  }

  record = packed.bytes_at(archive, at, size)
  if not record.starts_with(magic) { fail Unreadable {} }
  record
}

// Each extra field has a tag and a size. Some programs pad them with bytes that have neither.
fn zip64_numbers(extras: [u8]) -> [u8] {
  var rest = extras
  while rest.size >= 4 {
    field = rest.slice(4, 4 + Int(rest.load_le16(2))) else break
    if rest.load_le16(0) == 1 { return field }
    rest = rest[4 + field.size..]
  }

  []
}

// Takes the next of the zip64 numbers, if `narrow` stands for it.
fn widened(narrow: u32, edit wide: cursor.Cursor) -> Int {
  if narrow != in_zip64 { return narrow }
  wide_number(wide.bytes(8) catch _ { fail Unreadable {} }, 0)
}

fn wide_number(bytes: [u8], at: Int) -> Int {
  Int.of(bytes.le64(at) else fail Unreadable {}) else fail Unreadable {}
}

// Other systems leave these bits clear, or use them for something else.
fn unix_mode(entry: [u8]) -> Int {
  require entry.size == entry_bytes

  is_from_unix = entry[5] is 3 | 19
  if is_from_unix { entry.load_le16(40) } else { 0 }
}

// Any other mode is unpacked as a file, as when zip has read a member from a pipe.
fn kind_of(name: [u8], mode: Int) -> FileKind {
  if name.ends_with("/") { :folder } else if (mode & 0o170000) == 0o120000 { :link } else { :file }
}
