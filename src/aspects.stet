// The ways in which a file or a member can differ between two builds.
import ./tree { Entry }

// Each is judged separately, so a file's mode can be traced even if its contents never repeat.
pub type Aspect =
  | kind
  | contents
  | mode
  | target
  | time     // only of an archive's member
  | order    // of the members that an archive has in both builds
  | packing  // an archive's bytes, when nothing in it differs

// Whether one path differs between two builds in `aspect`. It's none in a build that doesn't have
// it.
pub spec fn differs_in(aspect: Aspect, was: read Entry?, now: read Entry?) -> Bool {
  if was is some(a) and now is some(b) and a.kind == b.kind {
    match aspect {
      :kind | :time | :order | :packing => false
      :contents => a.digest != b.digest
      :mode => a.mode != b.mode
      :target => a.target != b.target
    }
  } else {
    aspect == :kind and (was is not none or now is not none)
  }
}

pub fn differing_aspects(was: read Entry?, now: read Entry?) -> List<Aspect> {
  claim every aspect: Aspect { result.has(aspect) == differs_in(aspect, was, now) }

  if was is none and now is none { return [] }
  a = was else return [:kind]
  b = now else return [:kind]
  if a.kind != b.kind { return [:kind] }

  var aspects = List<Aspect>()
  if a.digest != b.digest { aspects.push(:contents) }
  if a.mode != b.mode { aspects.push(:mode) }
  if a.target != b.target { aspects.push(:target) }
  aspects
}

pub fn differs(was: read Entry?, now: read Entry?) -> Bool {
  claim result == any aspect: Aspect { differs_in(aspect, was, now) }

  not differing_aspects(was, now).is_empty()
}
