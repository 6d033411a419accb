// Draws the conclusions of a whole run.
import ./blame { Rounds, Verdict }
import ./conditions { Factor, baseline }
import ./history { History, Subject, Trial }
import ./hold { Hold }

// Groups everything that differed by its verdict. A subject with two causes is in two groups.
pub fn group(seen: History, rounds: Rounds) -> Map<Verdict, List<Subject>> {
  in_effect = seen.in_effect()
  var groups = Map<Verdict, List<Subject>>()
  for subject in seen.subjects() {
    for verdict in blame.judge(seen.samples(subject), in_effect, rounds) {
      groups.get_or_insert(verdict, []).push(subject)
    }
  }

  groups
}

// What a run says about one factor.
pub type Standing =
  | blamed
  | blamed_with_others
  | untested  // It didn't fully take hold.
  | unclear   // A difference that has no known cause showed while it was changed.
  | masked    // It can't be ruled out for what varies on its own.
  | passed

pub fn standing(factor: Factor, hold: Hold, verdicts: [Verdict]) -> Standing {
  claim (result == :passed)
    == (hold == :full and every verdict in verdicts {
      not verdict.changes.has(factor) and verdict.changes != baseline
    })

  claim (result is :blamed | :blamed_with_others)
    == any verdict in verdicts { verdict.label == :caused and verdict.changes.has(factor) }

  if verdicts.any(one => one.label == :caused and one.changes.has(factor)) {
    is_enough = verdicts.any(one => {
      one.label == :caused and one.changes.has(factor) and one.changes.without(factor) == baseline
    })

    return if is_enough { :blamed } else { :blamed_with_others }
  }

  if hold != :full { return :untested }
  if verdicts.any(one => one.changes.has(factor)) { return :unclear }
  if verdicts.any(one => one.changes == baseline) { :masked } else { :passed }
}

pub table Outcome | exit_code: u8 {
  reproducible    | 0
  differs         | 1
  inconclusive    | 3
}

pub fn outcome(seen: History) -> Outcome {
  claim (result == :differs) == (seen.subjects().size > 0)
  claim (result == :reproducible)
    == (seen.subjects().size == 0 and every factor: Factor { seen.hold(factor) == :full })

  if seen.subjects().size > 0 { return :differs }
  if Factor.all.all(factor => seen.hold(factor) == :full) { :reproducible } else { :inconclusive }
}

// A replay is one build, so at best it says that this build matched the first.
pub fn replay_outcome(trial: Trial) -> Outcome {
  claim if result == :reproducible {
    trial.differences.is_empty() and every factor: Factor {
      if trial.changes.has(factor) { trial.extents.get(factor) == :everywhere }
    }
  }

  if not trial.differences.is_empty() { return :differs }
  if Factor.all.any(factor => fell_short(trial, factor)) { :inconclusive } else { :reproducible }
}

// Whether `factor` was to be changed in this build, and didn't fully take hold.
pub fn fell_short(trial: Trial, factor: Factor) -> Bool {
  trial.changes.has(factor) and trial.extents[factor] != :everywhere
}
