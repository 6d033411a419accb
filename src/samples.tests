// Writes small archives, and says what opening one finds.
import io
import system
import ./location { Location, Step }
import ./members { Contents }
import ./span { Span }
import ./unpack { Allowance }

pub fn ar_member(label: Str, data: [u8], time: Str = "0", mode: Str = "644") -> List<u8> {
  size = "{data.size}".pad_end(10)
  fields = "{label.pad_end(16)}{time.pad_end(12)}0     0     {mode.pad_end(8)}{size}`\n"
  concat([fields, data, "\n".repeat(data.size % 2)])
}

pub fn ar_of(members: [List<u8>]) -> List<u8> { concat(["!<arch>\n", members.join([])]) }

// Returns a line for each member, with those of a nested archive in place of its own.
pub fn opened(archive: [u8], allowance: Allowance = Allowance {}) -> List<Text>? {
  with_contents(archive, allowance, contents => {
    if contents.archive is none { none } else { some(lines_for(contents, [])) }
  })
}

// Returns what the archive says about each of its own members.
pub fn headers(archive: [u8]) -> List<Text> {
  with_contents(archive, Allowance {}, contents => {
    (contents.archive else panic("it should open")).members.map((_, member) => {
      header = member.header
      kind = if header.kind is :plain(plain) { plain.name } else { "hard_link" }
      Text("{kind} {header.mode.to_radix(8, 4)} {header.time.describe()} {header.target}".trim())
    })
  })
}

fn with_contents<T: Owned>(
  archive: [u8],
  allowance: Allowance,
  use: fn(Contents) -> T fails io.Error,
) -> T {
  io.save("archive", archive)
  file = io.open("archive")
  use(unpack.open(Span.of(file), allowance))
}

fn lines_for(contents: Contents, steps: List<Step>) -> List<Text> {
  archive = contents.archive else {
    data = system.decode_file_name(contents.bytes.read_up_to(0, contents.bytes.size))
    return ["{Location { path: "", steps }.step_names().join(" > ")}={data}"]
  }

  var lines = List<Text>()
  for step, member in archive.members { lines += lines_for(member.contents, steps + [step]) }
  lines
}
