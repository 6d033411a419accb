// Names a compared file, or a member that's some way inside it.
import system
import ./excerpt

pub type Step =
  | unpacked              // a gzip's one member
  | named(List<u8>, Int)  // The number tells members with one name apart, and starts at 1.

// With no steps, it's the file itself.
pub data Location { path: Text, steps: List<Step> = [] }

// Whether this is `other`, or is inside it.
pub spec fn Location.is_within(self, other: Location) -> Bool {
  @path == other.path
    and other.steps.size <= @steps.size
    and @steps[..other.steps.size] == other.steps
}

// Returns what the report shows for each step, after the file's own name.
pub fn Location.step_names(self) -> List<Text> {
  var names = List<Text>()
  for at, step in @steps {
    match step {
      :unpacked => if @steps.get(at + 1) is not some(:named(_, _)) { names.push("(unpacked)") }
      :named(name, number) => {
        quoted = excerpt.quote_name(system.decode_file_name(name))
        names.push(if number == 1 { quoted } else { "{quoted} ({number})" })
      }
    }
  }

  names
}

// Sorts one file's members by the bytes of their names, step by step.
pub fn Location.sort_key(self) -> List<(List<u8>, Int)> {
  @steps.map(step => match step {
    :unpacked => (List<u8>(), 0)
    :named(name, number) => (copy name, number)
  })
}
