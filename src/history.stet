// What all the builds so far have shown.
import ./blame { Reading, Sample }
import ./conditions { Changes, Factor }
import ./hold { Attempt, Extent, Hold }
import ./outputs { Aspect }

// One thing that can differ between builds.
pub type Subject =
  | ending  // whether the build succeeds
  | output(Text, Aspect)

// `detail` has the lines that show it.
pub data Difference { subject: Subject, detail: List<Text> }

// One build, compared with the first, which succeeded. One that fails differs in its ending alone,
// since half-made outputs say nothing.
pub data Trial {
  changes: Changes,
  extents: Map<Factor, Extent>,
  differences: List<Difference> = [],
  left_processes: Bool = false,
}

data Build { changes: Changes, extents: Map<Factor, Extent> }

pub type History {
  builds: List<Build> = [],
  // The positions of the builds in which each subject differed.
  differed_in: Map<Subject, List<Int>> = Map(),
  // From the first time that each subject differed under each set of changes.
  details: Map<(Subject, Changes), List<Text>> = Map(),
  // The distinct results of `samples`. Thousands of files usually share a few of them.
  pub readonly patterns: List<List<Sample>> = [],
  pub readonly builds_with_leftovers: Int = 0,
}

pub fn History.new() -> History { History {} }

pub fn History.record(edit self, take trial: Trial) {
  for difference in trial.differences {
    @differed_in.get_or_insert(difference.subject, []).push(@builds.size)
    _ = @details.get_or_insert((difference.subject, trial.changes), difference.detail)
  }

  @builds.push(Build { changes: trial.changes, extents: trial.extents })
  if trial.left_processes { @builds_with_leftovers += 1 }

  // The outputs that haven't differed yet have a pattern too.
  var patterns = Set.of([@output_samples([], [])])
  for subject, _ in @differed_in { patterns.add(@samples(subject)) }
  @patterns = patterns.keys()
}

pub fn History.size(self) -> Int { @builds.size }

pub fn History.last_changes(self) -> Changes? { @builds.last()?.changes }

pub fn History.has_built(self, changes: Changes) -> Bool {
  @builds.any(build => build.changes == changes)
}

// Returns everything that has differed in any build.
pub fn History.subjects(self) -> List<Subject> { @differed_in.keys() }

// `subject` has to have differed under `changes`.
pub fn History.detail(self, subject: Subject, changes: Changes) -> List<Text> {
  @details[(subject, changes)]
}

pub fn History.samples(self, subject: Subject) -> List<Sample> {
  differed = @positions(subject)
  match subject {
    :ending => @samples_by(at => if differed.has(at) { :different } else { :same })
    :output(path, _) => @output_samples(differed, @positions(:output(path, :kind)))
  }
}

// A file that's missing, or has become a folder, doesn't have the same contents or mode as before.
// So such a build can't count as one that removed a difference in those.
fn History.output_samples(self, differed: [Int], changed_kind: [Int]) -> List<Sample> {
  failed = @positions(:ending)
  @samples_by(at => {
    if differed.has(at) {
      :different
    } else if failed.has(at) or changed_kind.has(at) {
      :unknown
    } else {
      :same
    }
  })
}

fn History.samples_by(self, reading: fn(Int) -> Reading) -> List<Sample> {
  List.filled_by(@builds.size, at => Sample { changes: @builds[at].changes, reading: reading(at) })
}

fn History.positions(self, subject: Subject) -> List<Int> { @differed_in.get(subject) else [] }

pub fn History.hold(self, factor: Factor) -> Hold {
  hold.assess(@builds.map(build => {
    Attempt { was_changed: build.changes.has(factor), extent: build.extents[factor] }
  }))
}

// Returns the factors that took hold well enough to cause a difference.
pub fn History.in_effect(self) -> Changes {
  Changes.of(Factor.all.filter(factor => @hold(factor) is :full | :partial))
}
