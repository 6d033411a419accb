// Made-up builds, for testing the search and the report without running anything.
import ./aspects { Aspect }
import ./blame { Rounds }
import ./conditions { Changes, Factor, baseline }
import ./history { Difference, History, Subject, Trial }
import ./hold { Extent }
import ./location { Location, Step }
import ./search

// Takes the initials of the factors.
pub fn changed(initials: Str) -> Changes {
  Changes.of(Factor.all.filter(factor => initials.has(factor.name[0])))
}

pub fn contents_of(path: Str) -> Subject { :output(Location { path }, :contents) }

pub fn kind_of(path: Str) -> Subject { :output(Location { path }, :kind) }

// Reads a location such as "x.tar.gz>>lib.a>a.o", in which an empty name is a gzip's member.
pub fn inside(names: Str, aspect: Aspect) -> Subject {
  parts = names.split('>').list()
  steps = parts[1..].map(name => if name == "" { Step.unpacked } else { :named(name.bytes, 1) })
  :output(Location { path: parts[0], steps }, aspect)
}

// `differs` gets a build's changes and its position, and says how it differs from the first. The
// factors in `stuck` never take hold.
pub fn investigated(
  stuck: Str = "",
  rounds: Rounds = 3,
  differs: fn(Changes, Int) -> List<Subject>,
) -> History {
  var position = 0
  search.investigate(rounds, trial_with(baseline, stuck, []), changes => {
    position += 1
    trial_with(changes, stuck, differs(changes, position))
  })
}

fn trial_with(changes: Changes, stuck: Str, subjects: [Subject]) -> Trial {
  extents = Map.of(Factor.all, factor => {
    has_moved = changes.has(factor) and not changed(stuck).has(factor)
    (factor, if has_moved { Extent.everywhere } else { Extent.nowhere })
  })

  differences = subjects.map(subject => Difference { subject, detail: ["differs"] })
  Trial { changes, extents, differences }
}
