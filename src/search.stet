// Chooses which builds to run. It only gathers evidence, and src/blame.stet draws the conclusions.
import ./blame { Rounds, Sample }
import ./conditions { Changes, Factor, all_variations, baseline }
import ./history { History, Trial }

// `first` is a baseline build. `build` runs another in a fresh copy, and compares it with that.
pub fn investigate<E>(
  rounds: Rounds,
  take first: Trial,
  build: fn(Changes) -> Trial fails E,
) -> History {
  var seen = History.new()
  seen.record(first)
  seen.record(build(baseline))

  for factor in Factor.all {
    changes = Changes.of([factor])
    seen.record(build(changes))
    confirm(edit seen, changes, rounds, build)
  }

  // Largest first, since a combination that makes no difference excuses the smaller ones in it.
  variations = all_variations()
  for _, changes in reverse variations {
    if is_worth_trying(seen, changes) { seen.record(build(changes)) }
  }

  // Confirming one combination can turn up a smaller one, so each pass starts from the smallest.
  var unconfirmed = variations.filter(changes => changes.factors().size > 1)
  while unconfirmed.find_where(changes => is_suspected(seen, changes)) is some(at) {
    confirm(edit seen, unconfirmed.remove(at), rounds, build)
  }

  seen
}

// Tries `suspect` without each of its factors, and then goes back and forth between it and the
// baseline. It stops as soon as there's nothing left to blame on it.
fn confirm<E>(
  edit seen: History,
  suspect: Changes,
  rounds: Rounds,
  build: fn(Changes) -> Trial fails E,
) {
  for factor in suspect.factors() {
    rest = suspect.without(factor)
    if not seen.has_built(rest) and is_suspected(seen, suspect) { seen.record(build(rest)) }
  }

  for _ in 0..seen.rounds_for_names(rounds) {
    if not is_suspected(seen, suspect) { return }
    if seen.last_changes() != suspect { seen.record(build(suspect)) }
    seen.record(build(baseline))
  }
}

fn is_suspected(seen: History, changes: Changes) -> Bool {
  seen.patterns.any(samples => blame.is_suspect(samples, changes))
}

fn is_worth_trying(seen: History, changes: Changes) -> Bool {
  not seen.has_built(changes)
    and seen.in_effect().includes(changes)
    and not differed_within(
      seen.samples(:ending).filter(sample => sample.changes != baseline),
      changes,
    )
    and seen.patterns.any(samples => {
      not differed_within(samples, changes) and not is_excused(samples, changes)
    })
}

// Whether a part of `changes` is already known to make the difference.
fn differed_within(samples: [Sample], changes: Changes) -> Bool {
  samples.any(sample => sample.reading == :different and changes.includes(sample.changes))
}

// Whether a build that had all of `changes` made no difference.
fn is_excused(samples: [Sample], changes: Changes) -> Bool {
  samples.any(sample => sample.reading == :same and sample.changes.includes(changes))
}
