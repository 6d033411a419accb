import ./blame { Label, Verdict }
import ./history { Subject }
import ./models { changed, contents_of, investigated }

fn verdicts(seen: History, subject: Subject = contents_of("a")) -> List<(Label, Changes)> {
  blame.judge(seen.samples(subject), seen.in_effect(), 3).map(one => (one.label, one.changes))
}

fn a_if(condition: Bool) -> List<Subject> {
  if condition { [contents_of("a")] } else { [] }
}

test "a build that never differs takes seven builds" {
  seen = investigated((_, _) => [])
  expect seen.size() == 7 and seen.subjects() == []
}

// A file differs when all the factors of any one of its causes are changed.
fn check_causes(files: [List<Changes>]) {
  seen = investigated((changes, _) => {
    var subjects = List<Subject>()
    for at, causes in files {
      if causes.any(cause => changes.includes(cause)) { subjects.push(contents_of("{at}")) }
    }

    subjects
  })

  for at, causes in files {
    smallest =
      causes.filter(cause => causes.all(other => other == cause or not cause.includes(other)))
    expect Set.of(verdicts(seen, contents_of("{at}")))
      == Set.of(smallest.map(cause => (Label.caused, cause)))
  }
}

test "any two causes of a file's difference are both found" {
  for a in all_variations() {
    for b in all_variations() { check_causes([[a, b]]) }
  }
}

test "a cause is confirmed in as many rounds as were asked for, and no more" {
  rounds = each(1..=5)
  cause = each(all_variations())
  seen = investigated(rounds: rounds, (changes, _) => a_if(changes.includes(cause)))
  samples = seen.samples(contents_of("a"))
  expect blame.judge(samples, seen.in_effect(), rounds)
    == [Verdict { label: :caused, changes: cause }]
  expect blame.judge(samples, seen.in_effect(), rounds + 1)
    == [Verdict { label: :unexplained, changes: cause }]
}

test "each of several files gets exactly its own causes" (files: [[Changes; 3]; 3]) {
  check_causes(files.map(causes => causes.filter(cause => cause != baseline)))
}

test "a file that follows the clock isn't blamed on whatever was varied when it ticked" {
  tick = each(1..7)
  expect verdicts(investigated((_, position) => a_if(position >= tick)))
    == [(:varies_on_its_own, baseline)]
}

test "a difference that shows only once or twice is never blamed" {
  for once in 2..7 {
    expect verdicts(investigated((_, position) => a_if(position == once))).map(one => one.0)
      == [:unexplained]
    for again in once..20 {
      seen = investigated((_, position) => a_if(position == once or position == again))
      expect not verdicts(seen).any(one => one.0 == :caused)
    }
  }
}

test "a file that varies on its own doesn't hide another's cause" {
  seen = investigated((changes, _) => a_if(changes.umask) + [contents_of("random")])
  expect verdicts(seen) == [(:caused, changed("u"))]
  expect verdicts(seen, contents_of("random")) == [(:varies_on_its_own, baseline)]
}

test "a factor that breaks the build is blamed for that, and the others are still combined" {
  seen = investigated((changes, _) => {
    if changes.path { [Subject.ending] } else { a_if(changes.order and changes.umask) }
  })

  expect verdicts(seen, :ending) == [(:caused, changed("p"))]
  expect verdicts(seen) == [(:caused, changed("ou"))]
}

test "a baseline build that fails, or lacks the file, doesn't count as removing a difference" {
  absence = each(Subject.ending, Subject.output("a", :kind))
  seen = investigated((changes, position) => {
    if position > 1 and changes == baseline { [absence] } else { a_if(changes.umask) }
  })

  expect verdicts(seen) == [(:unexplained, changed("u"))]
}

test "a factor that never took hold is neither blamed nor combined" {
  seen = investigated(stuck: "o", (changes, _) => a_if(changes.order))
  expect verdicts(seen) == [(:unexplained, changed("o"))]
  expect seen.has_built(changed("tup")) and not seen.has_built(changed("otup"))
}
