// Keeps the first build, and compares each later one with it.
import ./builder { Build, Builder }
import ./comparison
import ./conditions { Changes, Factor, baseline }
import ./details
import ./history { Difference, Trial }
import ./hold { Extent, Observed }
import ./outputs { Outputs }
import ./problem { Problem }
import ./records { is_record_of }
import ./scratch { Built }
import ./tree { Tree }
import ./written { Tally }

type Reference { observed: Observed, built: Built, compared: Outputs }
  claim is_hashed(@built.entries, @compared)

// Two files without digests would look the same, whatever was in them.
spec fn is_hashed(entries: Tree, compared: Outputs) -> Bool {
  every path, entry in entries {
    if entry.kind == :file and (compared.covers(path) or compared.protects(path)) {
      entry.digest is not none
    }
  }
}

pub type Lab {
  builder: Builder,
  first: Reference,
  pub readonly first_trial: Trial,
  pub readonly tally: Tally,
  hidden: Problem? = none,  // why the run can't pass, even if no build has a difference
}

// Runs the first build, which has to succeed and to write something to compare.
pub fn Lab.start(take builder: Builder) -> Lab {
  from builder

  // It's a baseline build, and is what later builds are measured against.
  claim if succeeds {
    any Builder.build(_, changes) returned (build, _) {
      changes == baseline
        and build.run.ending == :succeeded
        and identical(result.first.observed, build.observed)
        and is_trial_of(result.first_trial, build, build.observed)
    }
  }

  claim if succeeds {
    any written.check(_, chosen, _, _) returned _ { identical(chosen, result.first.compared) }
  }

  (build, copied) = builder.build(baseline)
  if build.run.ending != :succeeded {
    fail Problem { message: "the first build {details.describe_failure(build.run).join("\n")}" }
  }

  scratch = builder.scratch
  selection = builder.plan.selection
  var built = scratch.list_built(baseline)
  compared = Outputs.settle(selection, scratch.holder_path(baseline), built.entries)
  written.check(selection, compared, copied, built.entries)
  tally = written.tally(selection, compared, copied, built.entries)
  built.read_digests(path => compared.needs_digest(path))
  scratch.keep_as(baseline, "first")

  first_trial = trial_of(build, build.observed, [])
  Lab {
    builder,
    first: Reference { observed: build.observed, built, compared },
    first_trial,
    tally,
  }
}

// Runs a later build.
pub fn Lab.build(edit self, changes: Changes) -> Trial {
  claim identical(@first, old @first)
  claim if succeeds { result.changes == changes }

  // One that succeeds is compared with the first, and all that's found is recorded.
  claim before Lab.compare(_, built_with) { built_with == changes and Builder.build returned _ }
  claim if succeeds {
    any Builder.build(_, built_with) returned (build, _) {
      built_with == changes
        and is_trial_of(result, build, @first.observed)
        and if build.run.ending == :succeeded {
          any Lab.compare returned found { result.differences == found }
        } else {
          result.differences.size == 1 and result.differences[0].subject == :ending
        }
    }
  }

  // A difference that ignoring hid is never forgotten.
  claim if old @hidden is not none { @hidden is not none }
  claim if succeeds {
    every comparison.compare returned made { made.hidden is none or @hidden is not none }
  }

  (build, _) = take @builder.build(changes)
  differences = if build.run.ending == :succeeded {
    @compare(changes)
  } else {
    [Difference { subject: :ending, detail: details.describe_failure(build.run) }]
  }

  trial_of(build, @first.observed, differences)
}

// Compares what the last build left with the first build's outputs.
fn Lab.compare(edit self, changes: Changes) -> List<Difference> {
  claim before comparison.compare(compared, was, now, _) {
    identical(compared, old @first.compared)
      and identical(was, old @first.built.entries)
      and (any Built.read_digests(built, _) returned _ { identical(now, built.entries) })
      and is_hashed(was, compared)
      and is_hashed(now, compared)
  }

  claim if succeeds {
    any comparison.compare returned made { is_record_of(result, made.found) }
  }

  scratch = @builder.scratch
  var built = scratch.list_built(changes)
  built.read_digests(path => @first.compared.needs_digest(path))
  holder = scratch.holder_path(changes)
  made = comparison.compare(@first.compared, @first.built.entries, built.entries, holder)
  if @hidden is none { @hidden = made.hidden }
  records.of(made.found, @first.built, built, scratch, @builder.plan.selection)
}

fn trial_of(build: Build, first: Observed, take differences: List<Difference>) -> Trial {
  claim is_trial_of(result, build, first) and result.differences == old differences

  var extents = Map<Factor, Extent>()
  for factor in Factor.all { extents[factor] = hold.extent(factor, first, build.observed) }
  Trial { changes: build.changes, extents, differences, left_processes: build.run.left_processes }
}

// Whether `trial` has the build's changes, and says how far each factor moved from `first`.
spec fn is_trial_of(trial: Trial, build: Build, first: Observed) -> Bool {
  trial.changes == build.changes and every factor: Factor {
    trial.extents.get(factor) is some(extent)
      and (extent == :nowhere) == hold.held_still(factor, first, build.observed)
      and (extent == :everywhere) == hold.moved_everywhere(factor, first, build.observed)
  }
}

// Call this before a run with no difference is reported.
pub fn Lab.check_pass(self) {
  claim fails == (@hidden is not none)

  if @hidden is some(problem) { fail problem }
}
