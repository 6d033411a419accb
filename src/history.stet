// What all the builds so far have shown.
import ./aspects { Aspect }
import ./blame { Reading, Rounds, Sample }
import ./conditions { Changes, Factor, baseline }
import ./hold { Attempt, Extent, Hold }
import ./location { Location }

// One thing that can differ between builds.
pub type Subject =
  | ending  // whether the build succeeds
  | output(Location, Aspect)

// Whether it takes opening `archive` to see this.
pub spec fn Subject.is_inside(self, archive: Location) -> Bool {
  self is :output(location, aspect)
    and location.is_within(archive)
    and (location != archive or aspect is :order | :packing)
}

fn Subject.archives_around(self) -> List<Location> {
  claim every archive: Location { result.has(archive) == @is_inside(archive) }

  :output(location, aspect) = self else return []
  count = if aspect is :order | :packing { location.steps.size + 1 } else { location.steps.size }
  archives =
    List.filled_by(count, size => Location { path: location.path, steps: location.steps[..size] })
  prove every archive: Location {
    if @is_inside(archive) {
      archive.steps.size < count and archives[archive.steps.size] == archive
    }
  }

  archives
}

// `detail` has the lines that show it.
pub data Difference { subject: Subject, detail: List<Text> }

// One build, compared with the first, which succeeded. One that fails differs in its ending alone,
// since half-made outputs say nothing.
pub data Trial {
  changes: Changes,
  extents: Map<Factor, Extent>,
  differences: List<Difference> = [],
  left_processes: Bool = false,
}

pub spec fn Trial.shows(self, subject: Subject) -> Bool { is_among(@differences, subject) }

spec fn is_among(differences: [Difference], subject: Subject) -> Bool {
  any difference in differences { difference.subject == subject }
}

// Whether the file or member at `location` is missing or of another kind.
spec fn Trial.lacks(self, location: Location) -> Bool { @shows(:output(location, :kind)) }

// An archive's contents differ as a whole only if it couldn't be opened.
spec fn Trial.hides_inside(self, archive: Location) -> Bool {
  @lacks(archive) or @shows(:output(archive, :contents))
}

spec fn differs_inside(differences: [Difference], archive: Location) -> Bool {
  any difference in differences { difference.subject.is_inside(archive) }
}

// A build says nothing about a difference that couldn't have shown in it.
pub spec fn Trial.reading(self, subject: Subject) -> Reading {
  if @shows(subject) { return :different }
  match subject {
    :ending => :same
    :output(location, aspect) => {
      is_hidden = @shows(:ending)
        or @lacks(location)
        or (any archive: Location { subject.is_inside(archive) and @hides_inside(archive) })
        or (aspect is :contents | :packing and differs_inside(@differences, location))
      if is_hidden { :unknown } else { :same }
    }
  }
}

// What each build says about `subject`, in order.
pub spec fn samples_in(trials: [Trial], subject: Subject) -> [Sample] {
  trials.map(trial => Sample { changes: trial.changes, reading: trial.reading(subject) })
}

// Whether `factor` was tried, and moved when it was meant to and at no other time.
pub spec fn took_hold(trials: [Trial], factor: Factor) -> Bool {
  (any trial in trials { trial.changes.has(factor) }) and every trial in trials {
    trial.changes.has(factor) == (trial.extents.get(factor) != :nowhere)
  }
}

pub spec fn took_hold_everywhere(trials: [Trial], factor: Factor) -> Bool {
  took_hold(trials, factor) and every trial in trials {
    if trial.changes.has(factor) { trial.extents.get(factor) == :everywhere }
  }
}

// Whether a build with `factor` changed succeeded, so that its files were compared.
pub spec fn was_compared(trials: [Trial], factor: Factor) -> Bool {
  any trial in trials { trial.changes.has(factor) and not trial.shows(:ending) }
}

// Whether a path or a member came, went or changed its kind under the baseline conditions.
pub spec fn names_vary(trials: [Trial]) -> Bool {
  any trial in trials {
    trial.changes == baseline
      and any difference in trial.differences { difference.subject is :output(_, :kind) }
  }
}

// `opened` has the archives in which something differed.
data Build { changes: Changes, extents: Map<Factor, Extent>, opened: Set<Location> }

pub type History {
  // Every build as it was recorded. Only claims read this, since it would be too large to keep.
  pub readonly trials: ProofOnly<List<Trial>> = proof_only([]),
  builds: List<Build> = [],
  // The positions of the builds in which each subject differed.
  differed_in: Map<Subject, List<Int>> = Map(),
  // From the first time that each subject differed under each set of changes.
  details: Map<(Subject, Changes), List<Text>> = Map(),
  // The distinct results of `samples`. Thousands of files usually share a few of them.
  pub readonly patterns: List<List<Sample>> = [],
  pub readonly builds_with_leftovers: Int = 0,
  do_names_vary: Bool = false,
}
  claim @do_names_vary == names_vary(@trials)
  claim @builds.size == @trials.size
  claim every at in 0..@builds.size {
    @builds[at].changes == @trials[at].changes
      and identical(@builds[at].extents, @trials[at].extents)
  }

  claim every at in 0..@builds.size {
    every archive: Location {
      @builds[at].opened.has(archive) == differs_inside(@trials[at].differences, archive)
    }
  }

  // No difference is lost or made up, and each has its lines.
  claim every subject: Subject {
    @differed_in.has(subject) == any trial in @trials { trial.shows(subject) }
  }

  claim every subject: Subject {
    every at: Int {
      is_noted(@differed_in, subject, at) == (0 <= at < @trials.size and @trials[at].shows(subject))
    }
  }

  claim every trial in @trials {
    every difference in trial.differences { @details.has((difference.subject, trial.changes)) }
  }

spec fn is_noted(differed_in: Map<Subject, List<Int>>, subject: Subject, at: Int) -> Bool {
  differed_in.get(subject) is some(positions) and positions.has(at)
}

pub fn History.new() -> History {
  claim result.trials.size == 0

  History {}
}

pub fn History.record(edit self, take trial: Trial) {
  claim identical(@trials, old @trials + [old trial])

  for count, difference in trial.differences {
    invariant every subject: Subject {
      @differed_in.has(subject)
        == ((old @differed_in).has(subject) or is_among(trial.differences[..count], subject))
    }

    invariant every subject: Subject {
      every at: Int {
        is_noted(@differed_in, subject, at)
          == (is_noted(old @differed_in, subject, at)
            or (at == @builds.size and is_among(trial.differences[..count], subject)))
      }
    }

    invariant every key, _ in old @details { @details.has(key) }
    invariant every done in trial.differences[..count] {
      @details.has((done.subject, trial.changes))
    }

    @differed_in.get_or_insert(difference.subject, []).push(@builds.size)
    _ = @details.get_or_insert((difference.subject, trial.changes), difference.detail)
  }

  @trials = proof_only(@trials + [trial])
  opened = archives_with(trial.differences)
  @builds.push(Build { changes: trial.changes, extents: trial.extents, opened })
  if trial.changes == baseline and trial.differences.any(one => one.subject is :output(_, :kind)) {
    @do_names_vary = true
  }

  if trial.left_processes { @builds_with_leftovers += 1 }

  // The outputs that haven't differed yet have a pattern too.
  var patterns = Set.of([@output_samples([], _ => false)])
  for subject, _ in @differed_in { patterns.add(@samples(subject)) }
  @patterns = patterns.keys()
}

fn archives_with(differences: [Difference]) -> Set<Location> {
  claim every archive: Location { result.has(archive) == differs_inside(differences, archive) }

  var archives = Set<Location>()
  for difference in differences { archives.extend(difference.subject.archives_around()) }
  archives
}

pub fn History.size(self) -> Int { @builds.size }

// Returns how many rounds it takes to blame a path's presence on a cause. A name that's new in each
// build, such as one with the time in it, comes and goes once whatever is changed, but never twice.
pub fn History.rounds_for_names(self, asked: Rounds) -> Rounds {
  claim result == if asked == 1 and names_vary(@trials) { 2 } else { asked }

  if @do_names_vary { max(asked, 2) } else { asked }
}

pub fn History.last_changes(self) -> Changes? { @builds.last()?.changes }

pub fn History.has_built(self, changes: Changes) -> Bool {
  @builds.any(build => build.changes == changes)
}

pub fn History.has_compared(self, factor: Factor) -> Bool {
  claim result == was_compared(@trials, factor)

  @samples(:ending).any(sample => sample.changes.has(factor) and sample.reading == :same)
}

// Returns everything that has differed in any build.
pub fn History.subjects(self) -> List<Subject> {
  claim every subject: Subject {
    result.has(subject) == any trial in @trials { trial.shows(subject) }
  }

  @differed_in.keys()
}

// `subject` has to have differed under `changes`.
pub fn History.detail(self, subject: Subject, changes: Changes) -> List<Text> {
  @details[(subject, changes)]
}

pub fn History.samples(self, subject: Subject) -> List<Sample> {
  claim result == samples_in(@trials, subject)

  differed = @positions(subject)
  match subject {
    :ending => @samples_by(at => if differed.has(at) { :different } else { :same })
    :output(location, aspect) => {
      lacking = @positions(:output(location, :kind))
      unopened = @positions_hiding(subject)

      // What differs inside an archive is recorded in place of these.
      is_whole = aspect is :contents | :packing
      @output_samples(differed, at => {
        lacking.has(at) or unopened.has(at) or (is_whole and @builds[at].opened.has(location))
      })
    }
  }
}

// Returns the builds that lacked an archive around `subject`, or couldn't open one.
fn History.positions_hiding(self, subject: Subject) -> List<Int> {
  claim every at in 0..@trials.size {
    result.has(at) == any archive: Location {
      subject.is_inside(archive) and @trials[at].hides_inside(archive)
    }
  }

  archives = subject.archives_around()
  var positions = List<Int>()
  for count, archive in archives {
    invariant every at in 0..@trials.size {
      positions.has(at) == any done in archives[..count] { @trials[at].hides_inside(done) }
    }

    positions += @positions(:output(archive, :kind)) + @positions(:output(archive, :contents))
  }

  positions
}

// A file that's missing, or has become a folder, doesn't have the same contents or mode as before.
// So a build that hides a difference in such a way can't count as one that removed it.
fn History.output_samples(self, differed: [Int], is_hidden: fn(Int) -> Bool) -> List<Sample> {
  failed = @positions(:ending)
  @samples_by(at => {
    if differed.has(at) {
      :different
    } else if failed.has(at) or is_hidden(at) {
      :unknown
    } else {
      :same
    }
  })
}

fn History.samples_by(self, reading: fn(Int) -> Reading) -> List<Sample> {
  List.filled_by(@builds.size, at => Sample { changes: @builds[at].changes, reading: reading(at) })
}

fn History.positions(self, subject: Subject) -> List<Int> { @differed_in.get(subject) else [] }

pub fn History.hold(self, factor: Factor) -> Hold {
  claim (result == :full) == took_hold_everywhere(@trials, factor)
  claim (result is :full | :partial) == took_hold(@trials, factor)

  hold.assess(@builds.map(build => {
    Attempt { was_changed: build.changes.has(factor), extent: build.extents[factor] }
  }))
}

// Returns the factors that took hold well enough to cause a difference.
pub fn History.in_effect(self) -> Changes {
  claim every factor: Factor { result.has(factor) == took_hold(@trials, factor) }

  Changes.of(Factor.all.filter(factor => @hold(factor) is :full | :partial))
}
