// Reads tar archives in the ustar, GNU and pax formats.
must not panic

import system { FileTime }
import ./header { Header, Kind }
import ./packed { Packed, Unreadable }
import ./pax { Overrides }
import ./span { Span }
import ./sparse

pub const block_bytes = 512

// GNU tar leaves the magic word out of a volume's label.
pub fn is_start(bytes: [u8]) -> Bool {
  bytes.size == block_bytes
    and (bytes[257..].starts_with("ustar") or bytes[156] == 'V')
    and has_right_checksum(bytes)
}

// `global` applies to every later member.
pub type Reader { archive: Span, at: Int = 0, global: Overrides = Overrides {} }

pub fn Reader.new(archive: Span) -> Reader { Reader { archive } }

pub fn Reader.next(edit self) -> Packed? {
  var local = Overrides {}
  loop {
    block = @read_bytes(block_bytes)
    if block.all(byte => byte == 0) {
      if @read_bytes(block_bytes) != block { fail Unreadable {} }
      return none
    }

    if not has_right_checksum(block) { fail Unreadable {} }
    match block[156] {
      'L' => local.name = packed.before_nul(@read_bytes(number(block[124..136])))
      'K' => local.target = packed.before_nul(@read_bytes(number(block[124..136])))
      'x' | 'X' => local.read(@read_bytes(number(block[124..136])))
      'g' => @global.read(@read_bytes(number(block[124..136])))
      'V' => _ = @read_part(number(block[124..136]))
      'M' => fail Unreadable {}  // the rest of a file from another volume
      'S' => {
        local.real_size = number(block[483..495])
        local.map = @read_map(block)
        return @read_member(block, local)
      }
      else => return @read_member(block, local)
    }
  }
}

fn Reader.read_member(edit self, block: [u8], local: Overrides) -> Packed {
  from self
  require block.size == block_bytes

  flag = block[156]
  name: List<u8> = local.real_name else local.name else @global.name else short_name(block)
  kind = if flag is '0' | 0 and name.ends_with("/") { :plain(:folder) } else { kind_of(flag) }
  target: List<u8> = if flag is '1' | '2' {
    local.target else @global.target else packed.before_nul(block[157..257])
  } else {
    []
  }

  time = local.time else @global.time else FileTime.from_seconds(number(block[136..148]))
  header = Header {
    kind,
    mode: number(block[100..108]) & 0o7777,
    time: :utc(time),
    target: system.decode_file_name(target),
  }

  // No data follows these kinds, whatever their size says.
  size = if flag is '1'..='6' {
    0
  } else {
    local.size else @global.size else number(block[124..136])
  }

  data = @read_part(size)
  if kind != :plain(:file) {
    return Packed { name, header, data: packed.part(data, 0, 0) }
  }

  real_size = local.real_size else return Packed { name, header, data }
  (map, runs) = if local.is_map_in_data {
    sparse.split_off_map(data)
  } else {
    (copy local.map, data)
  }

  Packed { name, header, data: runs, method: :sparse(sparse.layout(map, runs.size, real_size)) }
}

// In GNU's format, a sparse member's map starts in its header, and may go on in further blocks.
fn Reader.read_map(edit self, block: [u8]) -> List<Int> {
  require block.size == block_bytes

  var map = List<Int>(), fields = copy block[386..482], has_more = block[482] != 0
  loop {
    for field in fields.chunks(12) { sparse.add_number(edit map, number(field)) }
    if not has_more { return map }
    next = @read_bytes(block_bytes)
    fields = next[..504]
    has_more = next[504] != 0
  }
}

// POSIX says that an unknown flag means a file.
table kind_of(flag: u8) -> Kind {
  '1'        => :hard_link
  '2'        => :plain(:link)
  '3'        => :plain(:char_device)
  '4'        => :plain(:block_device)
  '5' or 'D' => :plain(:folder)
  '6'        => :plain(:pipe)
  else       => :plain(:file)
}

// GNU's format has other fields where ustar has the start of the name.
fn short_name(block: [u8]) -> List<u8> {
  require block.size == block_bytes

  name = packed.before_nul(block[..100])
  prefix = packed.before_nul(block[345..500])
  if block[257..263] == "ustar\0".bytes and not prefix.is_empty() {
    concat([prefix, "/", name])
  } else {
    name
  }
}

// Returns the next `size` bytes, and moves on to the block after them.
fn Reader.read_part(edit self, size: Int) -> Span {
  part = packed.part(@archive, @at, size)
  @at += size.round_up(block_bytes)
  part
}

fn Reader.read_bytes(edit self, size: Int) -> List<u8> {
  packed.bytes_at(@read_part(size), 0, size)
}

// The sum counts its own field as spaces. Some old programs added up signed bytes.
fn has_right_checksum(block: [u8]) -> Bool {
  require block.size == block_bytes

  stored = number(block[148..156]) catch _ { return false }
  others = block[..148] + block[156..]
  unsigned = others.sum(byte => Int(byte)) + 8 * ' '
  stored == unsigned or stored == unsigned - 256 * others.count(byte => byte >= 0x80)
}

// A field is in octal, or else in two's complement if its top bit is set.
fn number(field: [u8]) -> Int {
  if field.first() is not some(0x80 | 0xff) {
    digits = packed.before_nul(field).trim()
    return if digits.is_empty() { 0 } else { packed.number(digits, 8) }
  }

  var value = if field[0] == 0xff { -1 } else { 0 }
  for byte in field[1..] {
    value = value.checked_mul(256)?.checked_add(byte) else fail Unreadable {}
  }

  value
}
