// Reads the records in which a pax archive gives what doesn't fit in a tar header.
must not panic

import system { FileTime }
import ./packed { Unreadable }
import ./sparse

// Each of these takes the place of a field in the header.
pub data Overrides {
  name: List<u8>? = none,
  target: List<u8>? = none,
  size: Int? = none,
  time: FileTime? = none,
  // These are for a sparse member, whose other name and size are made up.
  real_name: List<u8>? = none,
  real_size: Int? = none,
  map: List<Int> = [],
  is_map_in_data: Bool = false,
}

// A record is like "16 path=lib/a.o\n", and starts with its own size.
pub fn Overrides.read(edit self, records: [u8]) {
  var rest = records
  while not rest.is_empty() {
    (digits, _) = rest.cut(' ')
    size = packed.number(digits)
    line = rest.slice(digits.size + 1, size)?.strip_suffix("\n") else fail Unreadable {}
    (key, some(value)) = line.cut('=') else fail Unreadable {}
    @set(key.utf8() else "", value)
    rest = rest[size..]
  }
}

// An empty value undoes an earlier one.
fn Overrides.set(edit self, key: Str, value: [u8]) {
  is_empty = value.is_empty()
  match key {
    "path" => @name = if is_empty { none } else { some(copy value) }
    "linkpath" => @target = if is_empty { none } else { some(copy value) }
    "size" => @size = if is_empty { none } else { some(packed.number(value)) }
    "mtime" => @time = if is_empty { none } else { some(read_time(value)) }
    "GNU.sparse.name" => @real_name = some(copy value)
    "GNU.sparse.size" | "GNU.sparse.realsize" => @real_size = packed.number(value)
    "GNU.sparse.major" => @is_map_in_data = packed.number(value) > 0
    "GNU.sparse.map" | "GNU.sparse.offset" | "GNU.sparse.numbytes" => {
      for digits in value.split(',') { sparse.add_number(edit @map, packed.number(digits)) }
    }
    else => {}
  }
}

const nanos_per_second = 1_000_000_000

// Reads seconds such as 1577836800.25 or -1.5, to the nanosecond.
fn read_time(text: [u8]) -> FileTime {
  (whole, after) = (text.strip_prefix("-") else text).cut('.')
  fraction = after else []
  if not fraction.all(byte => byte.is_digit()) { fail Unreadable {} }
  seconds = packed.number(whole)
  nanos = packed.number(concat([fraction.first_items(9), "000000000"])[..9])

  if not text.starts_with("-") { return FileTime.from_seconds(seconds, nanos) }
  if nanos == 0 { return FileTime.from_seconds(-seconds) }
  FileTime.from_seconds(-seconds - 1, nanos_per_second - nanos)
}
