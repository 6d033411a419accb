// Runs real builds, each in a fresh copy, and compares them with the first.
import tasks
import ./comparison
import ./conditions { Changes, Factor, baseline }
import ./details
import ./history { Difference, Trial }
import ./hold { Observed }
import ./ignored { Ignored }
import ./outputs { Outputs }
import ./problem { Problem }
import ./records { is_record_of }
import ./runner { Interrupted, Job, Run }
import ./scratch { Built, Scratch }
import ./selection { Selection }
import ./source { Source }
import ./tree { Tree }
import ./watch { Watch }
import ./written { Tally }

pub data Plan { job: Job, selection: Selection, pause: Duration }

type Reference { observed: Observed, built: Built, compared: Outputs, tally: Tally }
  claim is_hashed(@built.entries, @compared)

// Two files without digests would look the same, whatever was in them.
spec fn is_hashed(entries: Tree, compared: Outputs) -> Bool {
  every path, entry in entries {
    if entry.kind == :file and (compared.covers(path) or compared.protects(path)) {
      entry.digest is not none
    }
  }
}

pub type Lab {
  source: read Source,
  scratch: read Scratch,
  plan: read Plan,
  outside: Watch,
  first: Reference? = none,
  builds: Int = 0,
  hidden: Problem? = none,  // why the run can't pass, even if no build has a difference
}

pub fn Lab.new(source: Source, scratch: Scratch, plan: Plan) -> Lab {
  claim if succeeds and plan.selection.is_everything() {
    every _, end in source.outside_ends { result.outside.covers(end) }
  }

  // Once the outputs are named, a build may write elsewhere, as to a linked cache.
  ends = if plan.selection.is_everything() { source.outside_ends } else { Map<Text, Text>() }
  Lab { source, scratch, plan, outside: Watch.start(ends, scratch.path) }
}

// The first call has to be for a baseline build, and fails unless that succeeds.
pub fn Lab.build(edit self, changes: Changes) -> Trial {
  require @first is not none or changes == baseline

  // It's recorded under the changes that its copy was made with.
  claim before runner.run(_, _, _) { Scratch.make_copy(changes: changes) returned _ }
  claim if succeeds { result.changes == changes }

  // It runs your command, with your time limit.
  claim before runner.run(job, _, _) { job == old @plan.job }

  // It runs in that copy, and the path that's judged is the one that it was given.
  claim before runner.run(_, place, _) {
    any Scratch.copy_path(_, _, copied_with) returned top {
      copied_with == changes and top == place
    } and any hold.observe(_, _, path) returned _ { path == place }
  }

  // The source is checked after the build, and a change to it is never passed over.
  claim after runner.run(_, _, _) returned _ { Source.check_untouched called }
  claim if succeeds { Source.check_untouched never failed }

  // So are the places that its links lead out to.
  claim before Watch.check(_) { runner.run returned _ }
  claim if succeeds { Watch.check returned _ and Watch.check never failed }
  claim every end: Text { @outside.covers(end) == (old @outside).covers(end) }

  // What took hold is judged from this build's own copy.
  claim before hold.observe(copied, _, _) {
    any Scratch.make_copy returned made { identical(copied, made) }
  }

  claim if succeeds {
    @first is some(first) and any hold.observe returned observed {
      every factor: Factor {
        result.extents.get(factor) is some(extent)
          and (extent == :nowhere) == hold.held_still(factor, first.observed, observed)
          and (extent == :everywhere) == hold.moved_everywhere(factor, first.observed, observed)
      }
    }
  }

  // The first build is refused unless it wrote something to compare.
  claim if succeeds and old @first is none {
    @first is some(first)
      and any written.check(_, chosen, _, _) returned _ { identical(chosen, first.compared) }
  }

  // Each later build is compared with the first, and all that's found is recorded.
  claim if old @first is not none { identical(@first, old @first) }
  claim before Lab.compare(_, first, built_with, run) {
    identical(some(first), old @first) and built_with == changes and runner.run returned run
  }

  claim if succeeds and old @first is not none {
    any Lab.compare returned found { result.differences == found.differences }
  }

  // A difference that ignoring hid is never forgotten.
  claim if old @hidden is not none { @hidden is not none }
  claim if succeeds and old @first is not none {
    any Lab.compare returned found { found.hidden is none or @hidden is not none }
  }

  // Two quick builds could both stamp their output with the same second.
  if @builds == 1 and tasks.sleep(@plan.pause) is not :woke { fail Interrupted {} }
  @builds += 1

  copied = @scratch.make_copy(@source, changes)
  folder = @scratch.copy_path(@source, changes)
  mask = changes.mask()
  observed = hold.observe(copied, runner.with_umask(mask, () => @scratch.probe_umask()), folder)
  run = runner.with_umask(mask, () => runner.run(@plan.job, folder, @scratch.temp_path()))
  @source.check_untouched()
  @outside.check() catch Problem(problem) { fail despite(@plan.selection.ignored, problem) }
  @scratch.reclaim(changes)

  is_first = @first is none
  if is_first {
    if run.ending != :succeeded {
      fail Problem { message: "the first build {details.describe_failure(run).join("\n")}" }
    }

    var built = @scratch.list_built(changes)
    compared = Outputs.settle(@plan.selection, @scratch.holder_path(changes), built.entries)
    written.check(@plan.selection, compared, copied, built.entries)
    tally = written.tally(@plan.selection, compared, copied, built.entries)
    built.read_digests(path => compared.needs_digest(path))
    @scratch.keep_as(changes, "first")
    @first = Reference { observed, built, compared, tally }
  }

  first = @first else panic("the first build was just recorded")
  outcome = if is_first { Comparison { differences: [] } } else { @compare(first, changes, run) }
  if @hidden is none { @hidden = outcome.hidden }
  Trial {
    changes,
    extents: Map.of(Factor.all, factor => (factor, hold.extent(factor, first.observed, observed))),
    differences: outcome.differences,
    left_processes: run.left_processes,
  }
}

// The user may have meant to ignore a watched place, by a link's name or by a path through it.
fn despite(ignored: Ignored, problem: Problem) -> Problem {
  if ignored.is_empty() { return problem }
  Problem {
    message: "{problem.message}. It's watched in spite of {ignored.options().join(" and ")}",
  }
}

// Call this before a run with no difference is reported.
pub fn Lab.check_pass(self) {
  claim fails == (@hidden is not none)

  if @hidden is some(problem) { fail problem }
}

data Comparison { differences: List<Difference>, hidden: Problem? = none }

fn Lab.compare(self, first: Reference, changes: Changes, run: Run) -> Comparison {
  claim before comparison.compare(compared, was, now, _) {
    identical(compared, first.compared)
      and identical(was, first.built.entries)
      and (any Built.read_digests(built, _) returned _ { identical(now, built.entries) })
      and is_hashed(was, compared)
      and is_hashed(now, compared)
  }

  claim if succeeds {
    if run.ending != :succeeded {
      result.differences.size == 1 and result.differences[0].subject == :ending
    } else {
      any comparison.compare returned made {
        is_record_of(result.differences, made.found) and result.hidden == made.hidden
      }
    }
  }

  if run.ending != :succeeded {
    return Comparison {
      differences: [Difference { subject: :ending, detail: details.describe_failure(run) }],
    }
  }

  var built = @scratch.list_built(changes)
  built.read_digests(path => first.compared.needs_digest(path))
  holder = @scratch.holder_path(changes)
  made = comparison.compare(first.compared, first.built.entries, built.entries, holder)
  differences = records.of(made.found, first.built, built, @scratch, @plan.selection)
  Comparison { differences, hidden: made.hidden }
}

pub fn Lab.tally(self) -> Tally { @first?.tally else panic("the first build has been run") }
