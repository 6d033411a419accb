import ./blame { Label, Verdict }
import ./history { Subject }
import ./models { changed, contents_of, inside, investigated, kind_of }

fn verdicts(seen: History, subject: Subject = contents_of("a")) -> List<(Label, Changes)> {
  blame.judge(seen.samples(subject), seen.in_effect(), 3).map(one => (one.label, one.changes))
}

fn a_if(condition: Bool) -> List<Subject> {
  if condition { [contents_of("a")] } else { [] }
}

test "a build that never differs takes seven builds" {
  seen = investigated((_, _) => [])
  expect seen.size() == 7 and seen.subjects() == []
}

// A file differs when all the factors of any one of its causes are changed.
fn check_causes(files: [List<Changes>]) {
  seen = investigated((changes, _) => {
    var subjects = List<Subject>()
    for at, causes in files {
      if causes.any(cause => changes.includes(cause)) { subjects.push(contents_of("{at}")) }
    }

    subjects
  })

  for at, causes in files {
    smallest =
      causes.filter(cause => causes.all(other => other == cause or not cause.includes(other)))
    expect Set.of(verdicts(seen, contents_of("{at}")))
      == Set.of(smallest.map(cause => (Label.caused, cause)))
  }
}

test "any two causes of a file's difference are both found" {
  for a in all_variations() {
    for b in all_variations() { check_causes([[a, b]]) }
  }
}

test "a cause is confirmed in as many rounds as were asked for, and no more" {
  rounds = each(1..=5)
  cause = each(all_variations())
  seen = investigated(rounds: rounds, (changes, _) => a_if(changes.includes(cause)))
  samples = seen.samples(contents_of("a"))
  expect blame.judge(samples, seen.in_effect(), rounds)
    == [Verdict { label: :caused, changes: cause }]
  expect blame.judge(samples, seen.in_effect(), rounds + 1)
    == [Verdict { label: :unexplained, changes: cause }]
}

test "each of several files gets exactly its own causes" (files: [[Changes; 3]; 3]) {
  check_causes(files.map(causes => causes.filter(cause => cause != baseline)))
}

test "a file that follows the clock isn't blamed on whatever was varied when it ticked" {
  tick = each(1..7)
  expect verdicts(investigated((_, position) => a_if(position >= tick)))
    == [(:varies_on_its_own, baseline)]
}

test "a difference that shows only once or twice is never blamed" {
  for once in 2..7 {
    expect verdicts(investigated((_, position) => a_if(position == once))).map(one => one.0)
      == [:unexplained]
    for again in once..20 {
      seen = investigated((_, position) => a_if(position == once or position == again))
      expect not verdicts(seen).any(one => one.0 == :caused)
    }
  }
}

test "a file that varies on its own doesn't hide another's cause" {
  seen = investigated((changes, _) => a_if(changes.umask) + [contents_of("random")])
  expect verdicts(seen) == [(:caused, changed("u"))]
  expect verdicts(seen, contents_of("random")) == [(:varies_on_its_own, baseline)]
}

test "a factor that breaks the build is blamed for that, and the others are still combined" {
  seen = investigated((changes, _) => {
    if changes.path { [Subject.ending] } else { a_if(changes.order and changes.umask) }
  })

  expect verdicts(seen, :ending) == [(:caused, changed("p"))]
  expect verdicts(seen) == [(:caused, changed("ou"))]
}

test "a baseline build that fails, or lacks the file, doesn't count as removing a difference" {
  absence = each(Subject.ending, kind_of("a"))
  seen = investigated((changes, position) => {
    if position > 1 and changes == baseline { [absence] } else { a_if(changes.umask) }
  })

  expect verdicts(seen) == [(:unexplained, changed("u"))]
}

test "a factor that never took hold is neither blamed nor combined" {
  seen = investigated(stuck: "o", (changes, _) => a_if(changes.order))
  expect verdicts(seen) == [(:unexplained, changed("o"))]
  expect seen.has_built(changed("tup")) and not seen.has_built(changed("otup"))
}

// Returns the verdicts on `subject`, which umask causes, if later baseline builds show `other`.
fn beside(subject: Subject, other: Subject) -> List<(Label, Changes)> {
  seen = investigated((changes, _) => if changes.umask { [subject] } else { [other] })
  verdicts(seen, subject)
}

test "a build that lacks a member, or couldn't open an archive around it, removes nothing" {
  subject = each(
    inside("x>lib>a", :mode),
    inside("x>lib>a", :time),
    inside("x>lib>a", :kind),
    inside("x>lib", :order),
    inside("x>lib", :packing),
  )
  other = each(kind_of("x"), contents_of("x"), inside("x>lib", :kind), inside("x>lib", :contents))
  expect beside(subject, other) == [(:unexplained, changed("u"))]
  expect beside(inside("x>a", :time), inside("x>a", :kind)) == [(:unexplained, changed("u"))]
}

test "a build in which something inside differed doesn't remove a difference in the whole" {
  whole = inside("x>lib", each(:packing, :contents))
  other = each(inside("x>lib>a", :time), inside("x>lib>>b", :kind), inside("x>lib", :order))
  expect beside(whole, other) == [(:unexplained, changed("u"))]
  expect beside(contents_of("x"), inside("x", :packing)) == [(:unexplained, changed("u"))]
}

test "what varies on its own in an archive doesn't hide another cause there" {
  subject = each(inside("x>lib>a", :mode), inside("x>lib", :order), inside("x>lib", :time))
  other = each(
    inside("x>lib>a", :contents),
    inside("x>lib>b", :kind),
    inside("x>lib", :packing),
    inside("x>lib", :mode),
    inside("x>library", :contents),
    inside("x", :order),
    inside("y>lib", :kind),
  )
  expect beside(subject, other) == [(:caused, changed("u"))]
  expect beside(inside("x>lib", :packing), inside("x>lib", :time)) == [(:caused, changed("u"))]
}

test "packing that needs two causes is found, though a third hides it" {
  seen = investigated((changes, _) => {
    if changes.path { return [inside("x>a", :contents)] }
    if changes.order and changes.umask { [inside("x", :packing)] } else { [] }
  })

  expect verdicts(seen, inside("x", :packing)) == [(:caused, changed("ou"))]
}
