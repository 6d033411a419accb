// Words the conclusions for the user.
import printf
import shlex
import system
import ./aspects { Aspect }
import ./blame { Rounds, Verdict }
import ./conditions { Changes, Factor, baseline, usual_umask, varied_umask }
import ./excerpt
import ./findings { Outcome, Standing }
import ./history { History, Subject, Trial }
import ./hold { Hold }
import ./location { Location }
import ./scratch
import ./selection { Selection }
import ./source { Source, is_copied }
import ./times { Shift }
import ./written { Tally }

const max_written_names = 5

// For each heading, compared file and aspect.
const max_members = 5

// What the report needs to know besides the builds' results.
pub data Setup {
  selection: Selection,
  rounds: Rounds,
  variations: Map<Factor, Text>,  // how each factor was varied
  notes: List<Text>,
  tally: Tally,
  // This program, and the arguments that would repeat this run.
  program: Text,
  arguments: List<Text>,
}

pub fn render(seen: History, setup: Setup) -> Text {
  claim setup.selection.ignored.is_empty() or result.contains("Note: ignored: ")

  groups = findings.group(seen, setup.rounds)
  var lines = List<Text>()
  for verdict in groups.keys().sorted_by(verdict => Int(verdict.label)) {
    lines.push(heading(verdict))
    lines += show_all(groups[verdict], max_members, setup.selection, subject => {
      seen.detail(subject, verdict.changes)
    })

    lines += [reproduction(verdict, setup), ""]
  }

  lines.push("Summary of {seen.size()} builds")
  for factor in Factor.all {
    hold = seen.hold(factor)
    standing = findings.standing(factor, seen, groups.keys())
    lines.push("  {factor.title} ({setup.variations[factor]}): {describe_standing(standing)}")
    if hold != :full { lines.push("    {describe_hold(factor, hold)}") }
  }

  for note in setup.notes { lines.push("Note: {printf.replace_control_chars(note)}") }
  if seen.builds_with_leftovers > 0 {
    lines.push(
      "Note: processes were left running by {seen.builds_with_leftovers.with_noun("build", "builds")}, and were stopped."
    )
  }

  lines += describe_ignored(setup.selection)
  outcome = findings.outcome(seen)
  if outcome != :differs { lines.push(describe_tally(setup.tally, setup.selection)) }
  lines.push(describe_outcome(outcome))
  lines.join("\n") + "\n"
}

pub fn describe_variation(factor: Factor, shift: Shift) -> Text {
  match factor {
    :order => "reversed"
    :timestamps => "{times.shift_days} days {if shift == :forward { "later" } else { "earlier" }}"
    :umask => "{varied_umask.to_radix(8, 3)} instead of {usual_umask.to_radix(8, 3)}"
    :path => "{scratch.path_padding} bytes longer"
  }
}

// Says how the copies differ from the source.
pub fn describe_copies(source: Source) -> List<Text> {
  var notes = List<Text>()
  for link, target in source.redirected {
    notes.push("in the copies, the link {link} points to {target}")
  }

  for path, entry in source.entries {
    if not is_copied(entry) {
      notes.push("the copies leave out {path}, which isn't a file, a folder or a link")
    }
  }

  notes
}

// Returns one line, or none if nothing is ignored.
fn describe_ignored(selection: Selection) -> List<Text> {
  if selection.ignored.is_empty() { return [] }
  paths = selection.ignored.paths()
  ["Note: ignored: {first_names(paths, paths.size, selection).join(", ")}"]
}

// Writes up to `limit` of `paths`, in the order of the bytes that they're shown with.
fn first_names(paths: [Text], limit: Size, selection: Selection) -> List<Text> {
  sorted = paths.map(path => system.raw_name_bytes(selection.display(path))).sorted()
  sorted.first_items(limit).map(path => excerpt.quote_name(system.decode_file_name(path)))
}

// An old output looks like a source file, so only the user can tell if one wasn't built again.
fn describe_tally(tally: Tally, selection: Selection) -> Text {
  paths = tally.written
  var names = first_names(paths, max_written_names, selection)
  if paths.size > names.size { names.push("and {paths.size - names.size} more") }
  list = if names.is_empty() { "none" } else { names.join(", ") }
  "Note: compared files that the first build wrote ({paths.size} of {tally.compared}): {list}"
}

// `kept` has the folders of the two builds.
pub fn render_replay(trial: Trial, selection: Selection, kept: [Text]) -> Text {
  claim selection.ignored.is_empty() or result.contains("Note: ignored: ")

  found = if trial.differences.is_empty() { "No difference" } else { "Differences" }
  var lines: List<Text> = ["{found} with {titles(trial.changes)} changed"]
  details = Map.of(trial.differences, one => (copy one.subject, copy one.detail))
  lines += show_all(details.keys(), none, selection, subject => details[subject])

  for factor in Factor.all {
    if findings.fell_short(trial, factor) {
      lines.push("NOT TESTED: {factor.title} didn't fully take hold.")
    }
  }

  lines += describe_ignored(selection)
  lines.push("Both builds are kept. Remove them when you're done:")
  for folder in kept { lines.push("  {shlex.quote(folder)}") }
  lines.join("\n") + "\n"
}

// Shows `subjects` in order, except that all that's inside one file comes together, with up to
// `limit` members for each aspect.
fn show_all(
  subjects: [Subject],
  limit: Size?,
  selection: Selection,
  detail: fn(Subject) -> List<Text>,
) -> List<Text> {
  var lines = List<Text>()
  for whole, parts in subjects.group_by(subject => as_whole_file(subject)) {
    :output(file, :contents) = whole else {
      lines += show(whole, detail(whole), selection)
      continue
    }

    for aspect in Aspect.all {
      locations = locations_with(parts, aspect)
      members = locations.count(location => not location.steps.is_empty())
      is_limited = aspect is not :order | :packing
      hidden = if limit is some(most) and is_limited { max(members - most, 0) } else { 0 }
      for location in locations[..locations.size - hidden] {
        subject = Subject.output(location, aspect)
        lines += show(subject, detail(subject), selection)
      }

      if hidden > 0 {
        more = if hidden == 1 { "1 more member differs" } else { "{hidden} more members differ" }
        lines += show(:output(file, aspect), ["and {more} in {aspect.name}"], selection)
      }
    }
  }

  lines
}

// Whatever is inside a file is a part of its contents.
fn as_whole_file(subject: Subject) -> Subject {
  :output(location, aspect) = subject else return subject
  is_inside = not location.steps.is_empty() or aspect is :order | :packing
  if is_inside { :output(Location { path: location.path }, :contents) } else { subject }
}

fn locations_with(subjects: [Subject], aspect: Aspect) -> List<Location> {
  var locations = List<Location>()
  for subject in subjects {
    if subject is :output(location, found) and found == aspect { locations.push(location) }
  }

  locations.sorted_by(location => location.sort_key())
}

// File names and link targets come from the build, and mustn't be able to control the terminal.
fn show(subject: Subject, detail: [Text], selection: Selection) -> List<Text> {
  name = match subject {
    :ending => "the build itself"
    :output(location, _) => describe_location(location, selection)
  }

  lines = ["  {name}: {detail[0]}"] + detail[1..].map(line => "      {line}")
  lines.map(line => printf.replace_control_chars(line))
}

fn describe_location(location: Location, selection: Selection) -> Text {
  ([excerpt.quote_name(selection.display(location.path))] + location.step_names()).join(" > ")
}

pub fn titles(changes: Changes) -> Text {
  if changes == baseline { return "nothing" }
  changes.factors().map(factor => factor.title).join(" + ")
}

fn heading(verdict: Verdict) -> Text {
  factors = titles(verdict.changes)
  match verdict.label {
    :varies_on_its_own => "Varies on its own, under identical conditions"
    :caused if verdict.changes.factors().size == 1 => "Caused by {factors}"
    :caused => "Needs several causes together: {factors}"
    :unexplained =>
      "Unexplained: seen with {factors} changed, but that couldn't be confirmed as the cause"
  }
}

fn reproduction(verdict: Verdict, setup: Setup) -> Text {
  words = [setup.program, "--replay", verdict.changes.names()] + setup.arguments
  tries = if verdict.label == :caused { "" } else { " (it may take several tries)" }
  "  To reproduce{tries}: {words.map(word => shlex.quote(word)).join(" ")}"
}

table describe_standing(standing: Standing) -> Str {
  :blamed             => "CAUSES DIFFERENCES"
  :blamed_with_others => "CAUSES DIFFERENCES, together with others"
  :untested           => "NOT TESTED"
  :unclear            => "UNCLEAR, because of an unexplained difference"
  :unbuilt            => "NOT TESTED, because every build with it failed"
  :masked             => "UNCLEAR for what varies on its own, and no difference in the rest"
  :passed             => "passed"
}

table describe_hold(factor: Factor, hold: Hold) -> Str {
  _      | :full         => "It took hold."
  :order | :missed       => "It never took hold: every folder listed its files in the same order. If any has two files, try --scratch on a tmpfs, such as /dev/shm."
  :umask | :missed       => "It never took hold: new files got the same mode. The scratch folder may have a default ACL."
  _      | :missed       => "It never took hold on the scratch folder's file system."
  _      | :partial      => "It took hold in only part of the source. Try --scratch on another file system."
  _      | :uncontrolled => "It couldn't be held still between builds. Try --scratch on another file system."
}

table describe_outcome(outcome: Outcome) -> Str {
  :reproducible => "Result: reproducible under every variation."
  :differs      => "Result: the builds differ."
  :inconclusive => "Result: inconclusive. No difference was found, but not every variation took hold."
}
