// Names a compared file, or a member that's some way inside it.

pub type Step =
  | unpacked              // a gzip's one member
  | named(List<u8>, Int)  // The number tells members with one name apart, and starts at 1.

// With no steps, it's the file itself.
pub data Location { path: Text, steps: List<Step> = [] }

// Whether this is `other`, or is inside it.
pub spec fn Location.is_within(self, other: Location) -> Bool {
  @path == other.path
    and other.steps.size <= @steps.size
    and @steps[..other.steps.size] == other.steps
}
