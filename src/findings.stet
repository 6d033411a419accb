// Draws the conclusions of a whole run.
import ./blame { Rounds, Verdict, bears_out }
import ./conditions { Changes, Factor, baseline }
import ./history {
  History, Subject, Trial, names_vary, samples_in, took_hold, took_hold_everywhere, was_compared,
}

// Groups everything that differed by its verdict. A subject with two causes is in two groups.
pub fn group(seen: History, rounds: Rounds) -> Map<Verdict, List<Subject>> {
  // Each difference that any build showed is listed, under that build's changes or a part of them.
  claim every trial in seen.trials {
    every difference in trial.differences { is_listed(result, difference.subject, trial.changes) }
  }

  claim all_earned(result, seen.trials, rounds)

  in_effect = seen.in_effect()
  subjects = seen.subjects()
  var groups = Map<Verdict, List<Subject>>()
  for at, subject in subjects {
    // All that is listed so far was earned, and no subject so far was left out.
    invariant all_earned(groups, seen.trials, rounds)
    invariant every done in subjects[..at] {
      every trial in seen.trials {
        if trial.shows(done) { is_listed(groups, done, trial.changes) }
      }
    }

    add(edit groups, subject, verdicts_on(subject, seen, in_effect, rounds))
  }

  groups
}

fn add(edit groups: Map<Verdict, List<Subject>>, subject: Subject, verdicts: [Verdict]) {
  claim every verdict: Verdict {
    groups.has(verdict) == ((old groups).has(verdict) or verdicts.has(verdict))
  }

  claim every verdict: Verdict {
    every other: Subject {
      is_under(groups, verdict, other)
        == (is_under(old groups, verdict, other) or (other == subject and verdicts.has(verdict)))
    }
  }

  for at, added in verdicts {
    invariant every verdict: Verdict {
      groups.has(verdict) == ((old groups).has(verdict) or verdicts[..at].has(verdict))
    }

    invariant every verdict: Verdict {
      every other: Subject {
        is_under(groups, verdict, other)
          == (is_under(old groups, verdict, other)
            or (other == subject and verdicts[..at].has(verdict)))
      }
    }

    groups.get_or_insert(added, []).push(subject)
  }
}

fn verdicts_on(
  subject: Subject,
  seen: History,
  in_effect: Changes,
  rounds: Rounds,
) -> List<Verdict> {
  proved require every factor: Factor { in_effect.has(factor) == took_hold(seen.trials, factor) }
  claim every verdict in result { is_earned(verdict, subject, seen.trials, rounds) }
  claim every trial in seen.trials {
    if trial.shows(subject) {
      any verdict in result { trial.changes.includes(verdict.changes) }
    }
  }

  needed = if subject is :output(_, :kind) { seen.rounds_for_names(rounds) } else { rounds }
  blame.judge(seen.samples(subject), in_effect, needed)
}

spec fn is_under(groups: Map<Verdict, List<Subject>>, verdict: Verdict, subject: Subject) -> Bool {
  groups.get(verdict) is some(subjects) and subjects.has(subject)
}

spec fn is_listed(groups: Map<Verdict, List<Subject>>, subject: Subject, changes: Changes) -> Bool {
  any verdict: Verdict {
    is_under(groups, verdict, subject) and changes.includes(verdict.changes)
  }
}

spec fn all_earned(groups: Map<Verdict, List<Subject>>, trials: [Trial], rounds: Int) -> Bool {
  every verdict: Verdict {
    (if groups.has(verdict) {
      any subject: Subject { is_under(groups, verdict, subject) }
    })
      and every subject: Subject {
        if is_under(groups, verdict, subject) { is_earned(verdict, subject, trials, rounds) }
      }
  }
}

// Whether the builds justify listing `subject` under `verdict`.
spec fn is_earned(verdict: Verdict, subject: Subject, trials: [Trial], rounds: Int) -> Bool {
  varies = any trial in trials { trial.changes == baseline and trial.shows(subject) }
  may_be_new_each_time = subject is :output(_, :kind) and names_vary(trials)
  needed = if may_be_new_each_time { max(rounds, 2) } else { rounds }
  is_confirmed = bears_out(samples_in(trials, subject), verdict.changes, needed)
    and every factor: Factor {
      if verdict.changes.has(factor) { took_hold(trials, factor) }
    }

  (any trial in trials { trial.changes == verdict.changes and trial.shows(subject) })
    and match verdict.label {
      :varies_on_its_own => varies and verdict.changes == baseline
      :caused => not varies and is_confirmed
      :unexplained => not varies and not is_confirmed
    }
}

// What a run says about one factor.
pub type Standing =
  | blamed
  | blamed_with_others
  | untested  // It didn't fully take hold.
  | unclear   // A difference that has no known cause showed while it was changed.
  | unbuilt   // Every build with it failed, as builds also do on their own.
  | masked    // It can't be ruled out for what varies on its own.
  | passed

pub fn standing(factor: Factor, seen: History, verdicts: [Verdict]) -> Standing {
  // It's cleared, wholly or for the outputs that hold still, only if it was really put to the test.
  claim (result is :passed | :masked)
    == (took_hold_everywhere(seen.trials, factor)
      and was_compared(seen.trials, factor)
      and every verdict in verdicts { not verdict.changes.has(factor) })

  claim if result is :passed | :masked {
    (result == :passed) == every verdict in verdicts { verdict.changes != baseline }
  }

  claim (result is :blamed | :blamed_with_others)
    == any verdict in verdicts { verdict.label == :caused and verdict.changes.has(factor) }

  if verdicts.any(one => one.label == :caused and one.changes.has(factor)) {
    is_enough = verdicts.any(one => {
      one.label == :caused and one.changes.has(factor) and one.changes.without(factor) == baseline
    })

    return if is_enough { :blamed } else { :blamed_with_others }
  }

  if seen.hold(factor) != :full { return :untested }
  if verdicts.any(one => one.changes.has(factor)) { return :unclear }
  if not seen.has_compared(factor) { return :unbuilt }
  if verdicts.any(one => one.changes == baseline) { :masked } else { :passed }
}

pub table Outcome | exit_code: u8 {
  reproducible    | 0
  differs         | 1
  inconclusive    | 3
}

pub fn outcome(seen: History) -> Outcome {
  claim (result == :differs) == any trial in seen.trials { not trial.differences.is_empty() }
  claim (result == :reproducible)
    == ((every trial in seen.trials { trial.differences.is_empty() })
      and every factor: Factor { took_hold_everywhere(seen.trials, factor) })

  if seen.subjects().size > 0 { return :differs }
  if Factor.all.all(factor => seen.hold(factor) == :full) { :reproducible } else { :inconclusive }
}

// A replay is one build, so at best it says that this build matched the first.
pub fn replay_outcome(trial: Trial) -> Outcome {
  claim (result == :differs) == not trial.differences.is_empty()
  claim (result == :reproducible)
    == (trial.differences.is_empty() and every factor: Factor {
      if trial.changes.has(factor) { trial.extents.get(factor) == :everywhere }
    })

  if not trial.differences.is_empty() { return :differs }
  if Factor.all.any(factor => fell_short(trial, factor)) { :inconclusive } else { :reproducible }
}

// Whether `factor` was to be changed in this build, and didn't fully take hold.
pub fn fell_short(trial: Trial, factor: Factor) -> Bool {
  trial.changes.has(factor) and trial.extents[factor] != :everywhere
}
