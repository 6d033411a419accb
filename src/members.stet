// Compares what's inside two archives.
import ./aspects { Aspect }
import ./details
import ./excerpt
import ./header { Header }
import ./location { Step }
import ./span { Span }
import ./tree { Digest }

pub type Format = gzip | tar | zip | ar

// Those of a file or a member. `archive` is none unless they could be opened as one.
pub data Contents { bytes: Span, digest: Digest, archive: Archive? = none }

// The members are in the order that they're stored.
pub data Archive { format: Format, members: Map<Step, Member> }

pub data Member { header: Header, contents: Contents }

// A difference, and the steps that lead to it from what was compared.
pub data Found { steps: List<Step> = [], aspect: Aspect }

// Whether there's a difference in `aspect`, at the end of `steps` from these contents.
spec fn differs(was: Contents, now: Contents, steps: [Step], aspect: Aspect) -> Bool {
  decreases (steps.size, 1)

  if was.digest == now.digest { return false }
  if was.archive is some(a) and now.archive is some(b) and a.format == b.format {
    archives_differ(a, b, steps, aspect)
  } else {
    steps.is_empty() and aspect == :contents
  }
}

spec fn archives_differ(a: Archive, b: Archive, steps: [Step], aspect: Aspect) -> Bool {
  decreases (steps.size, 0)

  if not steps.is_empty() {
    return member_differs(a.members.get(steps[0]), b.members.get(steps[0]), steps[1..], aspect)
  }

  is_reordered = a.members.keys().filter(step => b.members.has(step))
    != b.members.keys().filter(step => a.members.has(step))
  match aspect {
    :order => is_reordered
    :packing => not is_reordered
      and every step: Step { is_same(a.members.get(step), b.members.get(step)) }
    else => false
  }
}

spec fn member_differs(
  was: read Member?,
  now: read Member?,
  steps: [Step],
  aspect: Aspect,
) -> Bool {
  decreases (steps.size, 2)

  if was is some(a) and now is some(b) and a.header.kind == b.header.kind {
    differs(a.contents, b.contents, steps, aspect)
      or (steps.is_empty() and match aspect {
        :mode => a.header.mode != b.header.mode
        :target => a.header.target != b.header.target
        :time => a.header.time != b.header.time
        else => false
      })
  } else {
    steps.is_empty() and aspect == :kind and (was is not none or now is not none)
  }
}

spec fn is_same(was: read Member?, now: read Member?) -> Bool {
  if was is some(a) and now is some(b) {
    a.header == b.header and a.contents.digest == b.contents.digest
  } else {
    was is none and now is none
  }
}

pub fn compare(was: Contents, now: Contents) -> List<Found> {
  claim every one: Found { result.has(one) == differs(was, now, one.steps, one.aspect) }

  // Looking inside never changes whether they differ.
  claim result.is_empty() == (was.digest == now.digest)

  // What's said of the whole is only ever about its bytes.
  claim every one in result {
    if one.steps.is_empty() { one.aspect is :contents | :order | :packing }
  }

  if was.digest == now.digest { return [] }
  a = was.archive else return [Found { aspect: :contents }]
  b = now.archive else return [Found { aspect: :contents }]
  if a.format != b.format { return [Found { aspect: :contents }] }

  var found = compare_each(a, b)
  if a.order_of_shared(b) != b.order_of_shared(a) { found.push(Found { aspect: :order }) }
  if found.is_empty() { [Found { aspect: :packing }] } else { found }
}

fn compare_each(was: Archive, now: Archive) -> List<Found> {
  claim every one: Found { result.has(one) == differs_below(was, now, one) }
  claim result.is_empty()
    == every step: Step { is_same(was.members.get(step), now.members.get(step)) }

  steps = was.members.keys() + now.members.keys().filter(step => not was.members.has(step))
  var found = List<Found>()
  for at, step in steps {
    invariant every one: Found {
      found.has(one) == (differs_below(was, now, one) and steps[..at].has(one.steps[0]))
    }

    invariant found.is_empty()
      == every done in steps[..at] { is_same(was.members.get(done), now.members.get(done)) }

    found += behind(step, compare_members(was.members.get(step), now.members.get(step)))
  }

  found
}

spec fn differs_below(was: Archive, now: Archive, one: Found) -> Bool {
  not one.steps.is_empty()
    and member_differs(
      was.members.get(one.steps[0]),
      now.members.get(one.steps[0]),
      one.steps[1..],
      one.aspect,
    )
}

// Puts `step` at the start of each.
fn behind(step: Step, found: [Found]) -> List<Found> {
  claim result.size == found.size
  claim every one: Found {
    result.has(one)
      == (not one.steps.is_empty()
        and one.steps[0] == step
        and found.has(Found { steps: one.steps[1..], aspect: one.aspect }))
  }

  found.map(one => Found { steps: [step] + one.steps, aspect: one.aspect })
}

fn compare_members(was: read Member?, now: read Member?) -> List<Found> {
  claim every one: Found {
    result.has(one) == member_differs(was, now, one.steps, one.aspect)
  }

  claim result.is_empty() == is_same(was, now)

  if was is none and now is none { return [] }
  a = was else return [Found { aspect: :kind }]
  b = now else return [Found { aspect: :kind }]
  if a.header.kind != b.header.kind { return [Found { aspect: :kind }] }

  var found = compare(a.contents, b.contents)
  if a.header.mode != b.header.mode { found.push(Found { aspect: :mode }) }
  if a.header.target != b.header.target { found.push(Found { aspect: :target }) }
  if a.header.time != b.header.time { found.push(Found { aspect: :time }) }
  found
}

fn Archive.order_of_shared(self, other: Archive) -> List<Step> {
  @members.keys().filter(step => other.members.has(step))
}

// Describes a difference that `compare` found.
pub fn describe(was: Contents, now: Contents, steps: [Step], aspect: Aspect) -> List<Text> {
  step = steps.first() else return match aspect {
    :order => ["members are in another order"]
    :packing => [Text("packed differently")] + excerpt.describe(was.bytes, now.bytes)[1..]
    else => excerpt.describe(was.bytes, now.bytes)
  }

  old_member = was.member(step)
  new_member = now.member(step)
  if steps.size == 1 and aspect == :kind {
    return details.describe_kinds(kind_name(old_member), kind_name(new_member))
  }

  a = old_member else panic("any other difference is in a member that both have")
  b = new_member else panic("any other difference is in a member that both have")
  match aspect {
    :mode if steps.size == 1 => details.describe_modes(a.header.mode, b.header.mode)
    :target if steps.size == 1 => details.describe_targets(a.header.target, b.header.target)
    :time if steps.size == 1 => [
      "time was {a.header.time.describe()}, is {b.header.time.describe()}",
    ]
    else => describe(a.contents, b.contents, steps[1..], aspect)
  }
}

fn Contents.member(self, step: Step) -> read Member? { (try @archive).members.get(step) }

fn kind_name(member: read Member?) -> Str {
  match member?.header.kind {
    none => details.kind_name(none)
    some(:plain(kind)) => details.kind_name(kind)
    some(:hard_link) => "a hard link"
  }
}
