// Compares what's inside two archives.
import ./excerpt
import ./header { Header }
import ./location { Step }
import ./outputs { Aspect }
import ./span { Span }
import ./tree { Digest }

pub type Format = gzip | tar | zip | ar

// Those of a file or a member. `archive` is none unless they could be opened as one.
pub data Contents { bytes: Span, digest: Digest, archive: Archive? = none }

// The members are in the order that they're stored.
pub data Archive { format: Format, members: Map<Step, Member> }

pub data Member { header: Header, contents: Contents }

// A difference, and the steps that lead to it from what was compared.
pub data Found { steps: List<Step> = [], aspect: Aspect }

pub fn compare(was: Contents, now: Contents) -> List<Found> {
  if was.digest == now.digest { return [] }
  a = was.archive else return [Found { aspect: :contents }]
  b = now.archive else return [Found { aspect: :contents }]
  if a.format != b.format { return [Found { aspect: :contents }] }

  var found = List<Found>()
  for step in a.members.keys() + b.members.keys().filter(step => not a.members.has(step)) {
    below = compare_members(a.members.get(step), b.members.get(step))
    found += below.map(one => Found { steps: [step] + one.steps, aspect: one.aspect })
  }

  if a.order_of_shared(b) != b.order_of_shared(a) { found.push(Found { aspect: :order }) }
  if found.is_empty() { [Found { aspect: :packing }] } else { found }
}

fn compare_members(was: read Member?, now: read Member?) -> List<Found> {
  if was is none and now is none { return [] }
  a = was else return [Found { aspect: :kind }]
  b = now else return [Found { aspect: :kind }]
  if a.header.kind != b.header.kind { return [Found { aspect: :kind }] }

  var found = compare(a.contents, b.contents)
  if a.header.mode != b.header.mode { found.push(Found { aspect: :mode }) }
  if a.header.target != b.header.target { found.push(Found { aspect: :target }) }
  if a.header.time != b.header.time { found.push(Found { aspect: :time }) }
  found
}

fn Archive.order_of_shared(self, other: Archive) -> List<Step> {
  @members.keys().filter(step => other.members.has(step))
}

// Describes a difference that `compare` found.
pub fn describe(was: Contents, now: Contents, steps: [Step], aspect: Aspect) -> List<Text> {
  step = steps.first() else return match aspect {
    :order => ["members are in another order"]
    :packing => [Text("packed differently")] + excerpt.describe(was.bytes, now.bytes)[1..]
    else => excerpt.describe(was.bytes, now.bytes)
  }

  old_member = was.member(step)
  new_member = now.member(step)
  if steps.size == 1 and aspect == :kind {
    return outputs.describe_kinds(kind_name(old_member), kind_name(new_member))
  }

  a = old_member else panic("any other difference is in a member that both have")
  b = new_member else panic("any other difference is in a member that both have")
  match aspect {
    :mode if steps.size == 1 => outputs.describe_modes(a.header.mode, b.header.mode)
    :target if steps.size == 1 => outputs.describe_targets(a.header.target, b.header.target)
    :time if steps.size == 1 => [
      "time was {a.header.time.describe()}, is {b.header.time.describe()}",
    ]
    else => describe(a.contents, b.contents, steps[1..], aspect)
  }
}

fn Contents.member(self, step: Step) -> read Member? { (try @archive).members.get(step) }

fn kind_name(member: read Member?) -> Str {
  match member?.header.kind {
    none => outputs.kind_name(none)
    some(:plain(kind)) => outputs.kind_name(kind)
    some(:hard_link) => "a hard link"
  }
}
