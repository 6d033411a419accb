// Made-up builds, for testing the search and the report without running anything.
import ./blame { Rounds }
import ./conditions { Changes, Factor }
import ./history { Difference, History, Subject, Trial }
import ./hold { Extent }
import ./search

// Takes the initials of the factors.
pub fn changed(initials: Str) -> Changes {
  Changes.of(Factor.all.filter(factor => initials.has(factor.name[0])))
}

pub fn contents_of(path: Str) -> Subject { :output(path, :contents) }

// `differs` gets a build's changes and its position, and says how it differs from the first. The
// factors in `stuck` never take hold.
pub fn investigated(
  stuck: Str = "",
  rounds: Rounds = 3,
  differs: fn(Changes, Int) -> List<Subject>,
) -> History {
  var position = -1
  search.investigate(rounds, changes => {
    position += 1
    extents = Map.of(Factor.all, factor => {
      has_moved = changes.has(factor) and not changed(stuck).has(factor)
      (factor, if has_moved { Extent.everywhere } else { Extent.nowhere })
    })

    subjects = if position == 0 { List<Subject>() } else { differs(changes, position) }
    Trial {
      changes,
      extents,
      differences: subjects.map(subject => Difference { subject, detail: ["differs"] }),
    }
  })
}
