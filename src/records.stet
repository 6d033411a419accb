// Turns what comparing two builds found into the differences that are recorded, each with the lines
// that show it. If a file is an archive, those are the differences inside it.
import io
import ./aspects { Aspect }
import ./details
import ./excerpt
import ./history { Difference, Subject }
import ./location { Location }
import ./members
import ./scratch { Built, NoRoom, Scratch }
import ./selection { Selection }
import ./span { Span }
import ./unpack

// Archives are unpacked in `scratch`.
pub fn of(
  found: [(Text, Aspect)],
  was: Built,
  now: Built,
  scratch: Scratch,
  selection: Selection,
) -> List<Difference> {
  claim if succeeds { is_record_of(result, found) }

  var differences = List<Difference>()
  for (path, aspect) in found {
    differences += explain(path, aspect, was, now, scratch, selection)
  }

  differences
}

// Nothing that was found is lost, and nothing is made up.
pub spec fn is_record_of(differences: [Difference], found: [(Text, Aspect)]) -> Bool {
  (every one in found {
    any kept in differences { stands_for(kept.subject, one.0, one.1) }
  })
    and every kept in differences {
      any one in found { stands_for(kept.subject, one.0, one.1) }
    }
}

// Whether `subject` is that difference, or is inside a file that differs in its contents.
spec fn stands_for(subject: Subject, path: Text, aspect: Aspect) -> Bool {
  subject == :output(Location { path }, aspect)
    or (aspect == :contents and subject.is_inside(Location { path }))
}

// Returns what's recorded for one difference that comparing the files found.
fn explain(
  path: Text,
  aspect: Aspect,
  was: Built,
  now: Built,
  scratch: Scratch,
  selection: Selection,
) -> List<Difference> {
  claim if succeeds {
    not result.is_empty() and every one in result { stands_for(one.subject, path, aspect) }
  }

  if aspect == :contents {
    inside = look_inside(path, was, now, scratch) catch NoRoom(_) {
      name = excerpt.quote_name(selection.display(path))
      io.print_error("whydiffer: no room to unpack {name}, so it's compared as a plain file")
      []
    }

    if not inside.is_empty() { return inside }
  }

  detail = details.describe(was, now, path, aspect)
  [Difference { subject: :output(Location { path }, aspect), detail }]
}

// Returns nothing if the files are to be compared as plain ones.
fn look_inside(path: Text, was: Built, now: Built, scratch: Scratch) -> List<Difference> {
  claim if succeeds {
    every one in result { stands_for(one.subject, path, :contents) }
  }

  // All that comparing the two archives finds is recorded.
  claim if succeeds and not result.is_empty() {
    any members.compare returned found {
      result.size == found.size and every at, one in found {
        result[at].subject == :output(Location { path, steps: one.steps }, one.aspect)
      }
    }
  }

  old_file = was.folder.open(path)
  new_file = now.folder.open(path)
  format = unpack.format_of(Span.of(old_file))
  if format is none or format != unpack.format_of(Span.of(new_file)) { return [] }

  spool = scratch.new_spool()

  // A later build may have written to the first one's output, through a hard link.
  a = unpack.open(Span.of(old_file), spool)
  if a.archive is none or a.digest != was.entries[path].digest { return [] }

  b = unpack.open(Span.of(new_file), spool)
  members.compare(a, b).map(found => Difference {
    subject: :output(Location { path, steps: found.steps }, found.aspect),
    detail: members.describe(a, b, found.steps, found.aspect),
  })
}
