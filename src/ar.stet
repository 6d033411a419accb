// Reads static libraries and .deb files, with GNU's long names or BSD's.
must not panic

import system { FileTime }
import ./header { Header }
import ./packed { Packed, Unreadable }
import ./span { Span }

pub const magic = "!<arch>\n"

const header_bytes = 60

// Windows has the most. They aren't members, so nothing else would limit how many are read.
const max_tables = 4

pub type Reader { archive: Span, at: Int = magic.size, long_names: List<u8> = [], tables: Int = 0 }

pub fn Reader.new(archive: Span) -> Reader { Reader { archive } }

pub fn Reader.next(edit self) -> Packed? {
  while @at < @archive.size {
    fields = packed.bytes_at(@archive, @at, header_bytes)
    if fields[58..] != "`\n".bytes { fail Unreadable {} }
    body = packed.part(@archive, @at + header_bytes, packed.number(fields[48..58].trim()))
    @at += header_bytes + body.size + body.size % 2

    (name, data) = split_name(fields[..16].trim_end(), body, @long_names)
    if not is_table(name) { return Packed { name, header: read_header(fields), data } }
    if @tables >= max_tables { fail Unreadable {} }
    @tables += 1
    if name == "//".bytes { @long_names = packed.bytes_at(data, 0, data.size) }
  }

  none
}

// Returns a member's name and its data.
fn split_name(label: [u8], body: Span, long_names: [u8]) -> (List<u8>, Span) {
  from body

  if label.strip_prefix("#1/")?.parse_digits(10) is some(size) {
    name = packed.bytes_at(body, 0, size)
    return (packed.before_nul(name), packed.part(body, size, body.size - size))
  }

  if label.strip_prefix("/")?.parse_digits(10) is some(start) {
    rest = long_names.slice(start, long_names.size) else fail Unreadable {}
    end = rest.find_where(byte => byte is '\n' | 0) else fail Unreadable {}
    return (rest[..end], body)
  }

  (label, body)
}

// A member's name has a final slash in GNU's format, so it can't be taken for one of BSD's tables.
fn is_table(name: [u8]) -> Bool {
  name.utf8() is some(
    "/" | "//" | "/SYM64/" | "/<ECSYMBOLS>/" | "__.SYMDEF" | "__.SYMDEF SORTED" | "__.SYMDEF_64"
      | "__.SYMDEF_64 SORTED"
  )
}

fn read_header(fields: [u8]) -> Header {
  require fields.size == header_bytes

  // Some programs leave these blank.
  time = fields[16..28].trim()
  mode = fields[40..48].trim()
  seconds = if time.is_empty() { 0 } else { time.to_int() else fail Unreadable {} }
  Header {
    mode: if mode.is_empty() { 0 } else { packed.number(mode, 8) & 0o7777 },
    time: :utc(FileTime.from_seconds(seconds)),
  }
}
