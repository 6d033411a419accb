// Decides what the builds so far say about one thing that can differ, such as one file's mode.
import ./conditions { Changes, Factor, baseline }

// How one build compares with the first. It's `:unknown` if there was nothing to compare, as when
// the build failed.
pub type Reading = same | different | unknown

// One build. A list of them is in the order that they ran.
pub data Sample { changes: Changes, reading: Reading }

// How many times a difference has to come and go before its cause is blamed.
pub type Rounds = Int where it >= 1

pub fn saw(samples: [Sample], changes: Changes, reading: Reading) -> Bool {
  samples.has(Sample { changes, reading })
}

pub fn varies_on_its_own(samples: [Sample]) -> Bool { saw(samples, baseline, :different) }

// Whether the same conditions gave both answers. Chance is then at work, and it can imitate a
// cause.
pub fn is_erratic(samples: [Sample]) -> Bool {
  samples.any(sample => sample.reading == :different and saw(samples, sample.changes, :same))
}

// Counts the times that `suspect` produced the difference and the very next build, with everything
// changed back, didn't have it.
pub fn reversals(samples: [Sample], suspect: Changes) -> Int {
  claim result == reversal_count(samples, suspect)

  var count = 0
  for at in 1..samples.size {
    if samples[at - 1] == (Sample { changes: suspect, reading: :different })
        and samples[at] == (Sample { changes: baseline, reading: :same }) {
      count += 1
    }
  }

  count
}

spec fn is_reversal(samples: [Sample], at: Int, suspect: Changes) -> Bool {
  1 <= at < samples.size
    and samples[at - 1].changes == suspect
    and samples[at - 1].reading == :different
    and samples[at].changes == baseline
    and samples[at].reading == :same
}

spec fn reversal_count(samples: [Sample], suspect: Changes) -> Int {
  range_list(0, samples.size).count(at => is_reversal(samples, at, suspect))
}

// Whether `suspect` showed the difference, and no build so far rules it out as the cause.
pub fn is_suspect(samples: [Sample], suspect: Changes) -> Bool {
  saw(samples, suspect, :different) and not is_erratic(samples) and samples.all(sample => {
    if sample.changes == suspect {
      sample.reading == :different
    } else {
      sample.reading != :different or not suspect.includes(sample.changes)
    }
  })
}

// The evidence that it takes to blame a difference on changing all of `suspect` at once.
pub spec fn bears_out(samples: [Sample], suspect: Changes, rounds: Int) -> Bool {
  // Changing it produced the difference and changing it back removed it, once for each round.
  reversal_count(samples, suspect) >= rounds
    // Every build with it differed, and none with only a part of it did.
    and (every sample in samples {
      if suspect.includes(sample.changes) {
        (sample.reading == :different) == (sample.changes == suspect)
      }
    })
    // No conditions gave both answers.
    and (every one in samples {
      every other in samples {
        if one.changes == other.changes and one.reading == :different { other.reading != :same }
      }
    })
    // Without any one of its factors, the difference was gone.
    and every factor: Factor {
      if suspect.has(factor) {
        any sample in samples {
          sample.changes == suspect.without(factor) and sample.reading == :same
        }
      }
    }
}

// Whether the difference is blamed on changing all of `suspect` at once.
pub fn is_cause(samples: [Sample], suspect: Changes, rounds: Rounds) -> Bool {
  claim result == bears_out(samples, suspect, rounds)

  // What varies on its own is never blamed on anything. No part of `bears_out` says so, and it only
  // follows from two of them together, so this stays to catch a slip in either.
  claim if result {
    every sample in samples {
      if sample.changes == baseline { sample.reading != :different }
    }
  }

  is_suspect(samples, suspect)
    and reversals(samples, suspect) >= rounds
    and Factor.all.all(factor => {
      not suspect.has(factor) or saw(samples, suspect.without(factor), :same)
    })
}

pub type Label =
  | varies_on_its_own
  | caused  // by one factor, or by several together
  | unexplained

// A label, and the conditions under which the difference shows.
pub data Verdict { label: Label, changes: Changes }

// Returns a verdict for each cause of the difference, and for each build that none accounts for.
// `in_effect` has the factors that took hold, since no other can be a cause.
pub fn judge(samples: [Sample], in_effect: Changes, rounds: Rounds) -> List<Verdict> {
  claim every verdict in result {
    if verdict.label == :caused {
      bears_out(samples, verdict.changes, rounds) and in_effect.includes(verdict.changes)
    }
  }

  // No difference goes unreported, and none is made up.
  claim every sample in samples {
    if sample.reading == :different {
      any verdict in result { sample.changes.includes(verdict.changes) }
    }
  }

  claim every verdict in result {
    any sample in samples {
      sample.changes == verdict.changes and sample.reading == :different
    }
  }

  // A cause that the builds bear out is blamed, and isn't left unexplained.
  claim every verdict in result {
    if verdict.label == :unexplained {
      not (in_effect.includes(verdict.changes) and bears_out(samples, verdict.changes, rounds))
    }
  }

  claim (any verdict in result { verdict.label == :varies_on_its_own })
    == any sample in samples { sample.changes == baseline and sample.reading == :different }

  // What varies on its own gets that verdict alone, and nothing else is put down to the baseline.
  claim every verdict in result {
    (verdict.label == :varies_on_its_own) == (verdict.changes == baseline)
      and (verdict.changes != baseline or result.size == 1)
  }

  if varies_on_its_own(samples) {
    return [Verdict { label: :varies_on_its_own, changes: baseline }]
  }

  var verdicts = List<Verdict>()
  for sample in samples {
    if sample.reading != :different { continue }
    changes = fewest_changes(samples, sample.changes)
    is_blamed = in_effect.includes(changes) and is_cause(samples, changes, rounds)
    verdicts.push_unique(Verdict { label: if is_blamed { :caused } else { :unexplained }, changes })
  }

  verdicts
}

// Narrows `changes`, which showed the difference, to a smallest part of them that did too.
fn fewest_changes(samples: [Sample], changes: Changes) -> Changes {
  claim changes.includes(result)
  claim result == changes or saw(samples, result, :different)
  claim every sample in samples {
    if sample.reading == :different and result.includes(sample.changes) { sample.changes == result }
  }

  var fewest = changes
  for sample in samples {
    if sample.reading == :different and fewest.includes(sample.changes) { fewest = sample.changes }
  }

  fewest
}
