// Runs the command in a fresh copy, and checks that it left the source and the places that the
// source links to as they were.
import tasks
import ./conditions { Changes }
import ./hold { Observed }
import ./ignored { Ignored }
import ./job { Job, Run }
import ./problem { Problem }
import ./runner { Interrupted }
import ./scratch { Scratch }
import ./selection { Selection }
import ./source { Source }
import ./tree { Tree }
import ./watch { Watch }

pub data Plan { job: Job, selection: Selection, pause: Duration }

pub type Builder {
  source: read Source,
  pub readonly scratch: read Scratch,
  pub readonly plan: read Plan,
  outside: Watch,
  builds: Int = 0,
}

pub fn Builder.new(source: Source, scratch: Scratch, plan: Plan) -> Builder {
  claim if succeeds and plan.selection.is_everything() {
    every _, end in source.outside_ends { result.outside.covers(end) }
  }

  // Once the outputs are named, a build may write elsewhere, as to a linked cache.
  ends = if plan.selection.is_everything() { source.outside_ends } else { Map<Text, Text>() }
  Builder { source, scratch, plan, outside: Watch.start(ends, scratch.path) }
}

// A build that has ended. What it left stays in the scratch folder until the next one starts.
pub data Build { changes: Changes, observed: Observed, run: Run }

// Also returns a listing of the copy as it was before the command ran. That's large, and only the
// first build's is needed.
pub fn Builder.build(edit self, changes: Changes) -> (Build, Tree) {
  // It's recorded under the changes that its copy was made with, and as it ended.
  claim before runner.run(_, _, _) { Scratch.make_copy(changes: changes) returned _ }
  claim if succeeds {
    result.0.changes == changes and any runner.run returned run { run == result.0.run }
  }

  // It runs your command, with your time limit.
  claim before runner.run(job, _, _) { job == old @plan.job }

  // It runs in that copy, and the path that's judged is the one that it was given.
  claim before runner.run(_, place, _) {
    any Scratch.copy_path(_, _, copied_with) returned top {
      copied_with == changes and top == place
    } and any hold.observe(_, _, path) returned _ { path == place }
  }

  // The source is checked after the build, and a change to it is never passed over.
  claim after runner.run(_, _, _) returned _ { Source.check_untouched called }
  claim if succeeds { Source.check_untouched never failed }

  // So are the places that its links lead out to.
  claim before Watch.check(_) { runner.run returned _ }
  claim if succeeds { Watch.check returned _ and Watch.check never failed }
  claim every end: Text { @outside.covers(end) == (old @outside).covers(end) }

  // What's observed is this build's own copy.
  claim before hold.observe(copied, _, _) {
    any Scratch.make_copy returned made { identical(copied, made) }
  }

  claim if succeeds {
    any hold.observe returned observed { identical(observed, result.0.observed) }
  }

  // Two quick builds could both stamp their output with the same second.
  if @builds == 1 and tasks.sleep(@plan.pause) is not :woke { fail Interrupted {} }
  @builds += 1

  copied = @scratch.make_copy(@source, changes)
  folder = @scratch.copy_path(@source, changes)
  mask = changes.mask()
  observed = hold.observe(copied, runner.with_umask(mask, () => @scratch.probe_umask()), folder)
  run = runner.with_umask(mask, () => runner.run(@plan.job, folder, @scratch.temp_path()))
  @source.check_untouched()
  @outside.check() catch Problem(problem) {
    fail with_ignore_options_named(problem, @plan.selection.ignored)
  }

  @scratch.reclaim(changes)
  (Build { changes, observed, run }, copied)
}

// The user may have meant to ignore a watched place, by a link's name or by a path through it.
fn with_ignore_options_named(problem: Problem, ignored: Ignored) -> Problem {
  if ignored.is_empty() { return problem }
  Problem {
    message: "{problem.message}. It's watched in spite of {ignored.options().join(" and ")}",
  }
}
