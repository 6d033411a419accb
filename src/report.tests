import io
import system { FakeDisk, FileTime }
import ./details
import ./history { Difference }
import ./hold { Extent }
import ./location { Step }
import ./models { changed, contents_of, inside, investigated, kind_of }
import ./scratch { Built }
import ./tree { Entry, Stamp }

fn rendered(seen: History, rounds: Rounds = 3, to_ignore: [Text] = []) -> Text {
  render(seen, Setup {
    selection: Selection.new("app", [], to_ignore),
    rounds,
    variations: Map.of(Factor.all, factor => (factor, Text("varied"))),
    notes: [],
    tally: Tally { compared: 4, written: ["app/log"] },
    program: "whydiffer",
    arguments: ["/my app", "make"],
  })
}

test "each kind of difference has its label, and a command that reproduces it" {
  seen = investigated((changes, position) => {
    var subjects = [contents_of("app/clock")].map(subject => subject)
    if changes.umask { subjects.push(contents_of("app/a b")) }
    if changes.order and changes.umask { subjects.push(contents_of("app.deb")) }
    if position == 3 { subjects.push(contents_of("app/race")) }
    subjects
  })

  expect rendered(seen) == """
    Varies on its own, under identical conditions
      clock: differs
      To reproduce (it may take several tries): whydiffer --replay nothing '/my app' make

    Caused by umask
      'a b': differs
      To reproduce: whydiffer --replay umask '/my app' make

    Needs several causes together: file creation order + umask
      ../app.deb: differs
      To reproduce: whydiffer --replay order,umask '/my app' make

    Unexplained: seen with timestamps changed, but that couldn't be confirmed as the cause
      race: differs
      To reproduce (it may take several tries): whydiffer --replay timestamps '/my app' make

    Summary of {seen.size()} builds
      file creation order (varied): CAUSES DIFFERENCES, together with others
      timestamps (varied): UNCLEAR, because of an unexplained difference
      umask (varied): CAUSES DIFFERENCES
      path length (varied): UNCLEAR for what varies on its own, and no difference in the rest
    Result: the builds differ.

    """
}

test "a variation that never took hold isn't a pass" {
  factor = each(Factor.all)
  seen = investigated(stuck: factor.name[..1], (_, _) => [])
  text = rendered(seen)
  expect text.contains("{factor.title} (varied): NOT TESTED\n    It never took hold")
  expect text.count("passed") == 3 and text.contains("Result: inconclusive")
  expect findings.outcome(seen).exit_code == 3
}

test "a build that never differs passes" {
  text = rendered(investigated((_, _) => []))
  expect text.count("passed") == 4 and text.ends_with("reproducible under every variation.\n")
}

// Returns what the note says after its fixed words, if 9 paths were compared.
fn tallied(written: List<Text>) -> Text {
  note = describe_tally(Tally { compared: 9, written }, Selection.new("app", []))
  note.trim_prefix("Note: compared files that the first build wrote ")
}

test "the note names up to five files that the first build wrote" {
  five: List<Text> = ["app/e", "app/d", "app/c", "app/b", "app/a"]
  expect tallied([]) == "(0 of 9): none"
  expect tallied(five) == "(5 of 9): a, b, c, d, e"
  expect tallied(five + ["z.deb"]) == "(6 of 9): ../z.deb, a, b, c, d, and 1 more"
}

test "the note's names are quoted, and in the order of their own bytes" {
  not_text = system.decode_file_name([0x80])
  expect tallied(["app/out/x", "app/out.txt", "app/z\n", "app/read me", "app/Z"])
    == `(5 of 9): Z, out.txt, out/x, 'read me', $'z\n'`
  expect tallied(["app/é", "app/{not_text}"]) == `(2 of 9): $'\x80', 'é'`
}

test "whatever its result, a report says what was ignored, and is otherwise the same" {
  differs = each(false, true)
  seen = investigated(each("", "o"), (_, _) => if differs { [contents_of("app/a")] } else { [] })
  next = if differs { "Result: " } else { "Note: compared " }
  expect rendered(seen, to_ignore: ["build.log", ".git"])
    == rendered(seen).replace("\n{next}", "\nNote: ignored: .git, build.log\n{next}")
}

test "each ignored path is given once, quoted, and in the order of its own bytes" {
  given: List<Text> = [
    "é",
    "z\n",
    "./a b/",
    "a b",
    "../z",
    "x/..",
    "Z",
    system.decode_file_name([0x80]),
  ]
  expect describe_ignored(Selection.new("app", [], given))
    == [`Note: ignored: ., ../z, Z, 'a b', $'z\n', $'\x80', 'é'`]
}

test "a file's name can't forge a line of the report" {
  text = rendered(investigated((_, _) => [contents_of("app/a\nResult: reproducible")]))
  expect text.lines().count(line => line.starts_with("Result")) == 1
}

fn built_with_link(name: Str, target: Str) -> Built {
  time = FileTime.from_seconds(0)
  stamp = Stamp { inode: 1, size: 0, modified: time, changed: time }
  Built {
    folder: io.Folder.open_or_create("built"),
    entries: Map.of_pairs([(Text(name), Entry { kind: :link, mode: 0o777, stamp, target })]),
  }
}

test "names and link targets that differ look different, and are safe to print" (start: List<u8>)
    with Fs, Disk, FileInfo, FileControl = FakeDisk.new() {
  var names = Set<Text>(), targets = Set<Text>()
  for byte in 0..256 {
    text = system.decode_file_name(start + [u8(byte)])
    path = "app/{text}"
    detail = details.describe(built_with_link(path, ""), built_with_link(path, text), path, :target)
    lines = show(:output(Location { path }, :target), detail, Selection.new("app", []))
    expect not lines.join("").char_list().any(char => char.is_unsafe_to_print())
    names.add(lines[0])
    targets.add(Text(lines[2].trim_end()))
  }

  expect names.size == 256 and targets.size == 256
}

test "a replay shows its differences, and says if a change didn't fully take hold" {
  extent = each(Extent.all)
  differs = each(false, true)
  trial = Trial {
    changes: changed("t"),
    extents: Map.of(
      Factor.all,
      factor => (factor, if factor == :timestamps { extent } else { :nowhere }),
    ),
    differences: if differs {
      [Difference { subject: contents_of("app/a"), detail: ["differs"] }]
    } else {
      []
    },
  }

  text = render_replay(trial, Selection.new("app", []), ["/kept"])
  expect text.starts_with("Differences with timestamps changed\n  a: differs\n") == differs
  expect text.contains("NOT TESTED: timestamps") == (extent != :everywhere)
  expect render_replay(trial, Selection.new("app", [], ["log"]), ["/kept"])
    == text.replace("\nBoth builds", "\nNote: ignored: log\nBoth builds")
  expect findings.replay_outcome(trial).exit_code
    == if differs { 1 } else if extent == :everywhere { 0 } else { 3 }
}

// Returns the lines that show `subjects`, without their indent.
fn listed(subjects: [Subject], limit: Size? = max_members) -> List<Text> {
  show_all(subjects, limit, Selection.new("app", []), _ => ["differs"]).map(line => Text(line[2..]))
}

test "a member is named step by step, and a gzip's only if no name follows" {
  (names, shown) = each(
    ("app/x.gz>", "x.gz > (unpacked)"),
    ("app/x.gz>>", "x.gz > (unpacked) > (unpacked)"),
    ("app/x.tar.gz>>usr/libx.a>a.o", "x.tar.gz > usr/libx.a > a.o"),
    ("app/a b>c d.gz>", "'a b' > 'c d.gz' > (unpacked)"),
    ("app/x>(unpacked)>a\n", `x > '(unpacked)' > $'a\n'`),
  )
  expect listed([inside(names, :contents)]) == ["{shown}: differs"]
}

test "members are in the order of their names' bytes, step by step" {
  paths: List<List<Step>> = [
    [:named("Z".bytes, 1)],
    [:named("a".bytes, 1)],
    [:named("a".bytes, 1), :named("z".bytes, 1)],
    [:named("a".bytes, 2)],
    [:named("a".bytes, 10)],
    [:named("a !".bytes, 1)],
    [:named([0x80], 1)],
    [:named("é".bytes, 1)],
  ]
  subjects = paths.reversed().map(steps => Subject.output(Location { path: "app/x", steps }, :mode))
  expect listed(subjects, none).map(line => Text(line.trim_prefix("x > ").trim_suffix(": differs")))
    == ["Z", "a", "a > z", "a (2)", "a (10)", "'a !'", `$'\x80'`, "'é'"]
}

// Returns a difference in each of the members from `count` down to 1.
fn numbered(file: Str, count: Int, aspect: Aspect) -> List<Subject> {
  List.filled_by(count, at => inside("app/{file}>{count - at}", aspect))
}

test "five members are shown for each file and aspect, and the rest are counted" {
  aspect = each(Aspect.kind, Aspect.contents, Aspect.mode, Aspect.target, Aspect.time)
  lines = listed(numbered("x", 7, aspect) + numbered("y", 6, aspect) + numbered("z", 5, aspect))
  expect lines[..6] == [
    "x > 1: differs",
    "x > 2: differs",
    "x > 3: differs",
    "x > 4: differs",
    "x > 5: differs",
    "x: and 2 more members differ in {aspect.name}",
  ]
  expect lines[11] == "y: and 1 more member differs in {aspect.name}" and lines.size == 17
}

test "the limit is for each aspect, and leaves out nothing else" {
  expect listed(numbered("x", 5, :mode) + numbered("x", 5, :time)).size == 10
  expect listed(numbered("x", 7, each(Aspect.order, Aspect.packing))).size == 7
  expect listed(numbered("x", 5, :contents) + [contents_of("app/x"), kind_of("app/x")]).size == 7
  expect listed(numbered("x", 7, :mode), none).size == 7
}

// The rest checks whole runs, by reading each report beside a plain log of the builds.

type Position = Int where 1 <= it <= 20
type Flukes = List<Position> where it.size <= 2
type FewRounds = Int where 1 <= it <= 3

// Something differs when all of `cause` is changed, and does the opposite in the builds at
// `flukes`.
data Quirk { cause: Changes?, flukes: Flukes }

fn Quirk.shows(self, changes: Changes, position: Int) -> Bool {
  (@cause is some(cause) and changes.includes(cause)) != @flukes.any(fluke => fluke == position)
}

// Some changes, and the names of what differed under them. It's a build, or a part of a report.
data Listing { changes: Changes, names: List<Text> }

// Returns each heading of a report, with what's below it and the changes that it says to replay.
fn read_sections(report: Str) -> List<(Text, Listing)> {
  parts = report.split_text("\n\n").list()
  parts[..parts.size - 1].map(part => {
    lines = part.lines()
    (_, some(replay)) = lines[lines.size - 1].cut_text("--replay ") else panic("no command")
    changes = Changes.parse(replay.cut(' ').0) else panic("--replay would refuse it")
    names = lines[1..lines.size - 1].map(line => Text(line.cut(':').0.trim()))
    (Text(lines[0]), Listing { changes, names })
  })
}

type Period = Int where 1 <= it <= 9

test "a name that changes with time is never blamed, and real causes still are" (
  period: Period,
  phase: u8,
  rounds: FewRounds,
  cause: Changes,
) {
  if cause == baseline { return }
  seen = investigated(rounds: rounds, (changes, position) => {
    var subjects = List<Subject>()
    tick = (position + Int(phase) % period) / period
    if tick > 0 { subjects += [kind_of("app/at-0"), kind_of("app/at-{tick}")] }

    if changes.includes(cause) { subjects.push(contents_of("app/real")) }

    // A cause may decide whether a file is there at all.
    if changes.includes(cause) and period == 1 { subjects.push(kind_of("app/extra")) }
    subjects
  })

  blamed = read_sections(rendered(seen, rounds))
    .filter(((heading, _)) => heading.starts_with("Caused by") or heading.starts_with("Needs"))
    .map(((_, listed)) => listed)
  names: List<Text> = if period == 1 { ["real", "extra"] } else { ["real"] }
  expect blamed == [Listing { changes: cause, names }]
}

const failure = "the build itself"

// Counts the times that `name` differed under `changes`, and was the same in a baseline build next.
fn comings_and_goings(log: [Listing], name: Str, changes: Changes) -> Int {
  var count = 0
  for at in 1..log.size {
    came = log[at - 1].changes == changes and log[at - 1].names.has(name)
    went = log[at].changes == baseline and not log[at].names.has(name)
    if came and went and not log[at].names.has(failure) { count += 1 }
  }

  count
}

test "a report is true to the builds, however they behave" (
  a: Quirk,
  b: Quirk,
  fails_when: Quirk?,
  stuck: Factor?,
  rounds: FewRounds,
) {
  var log = [Listing { changes: baseline, names: [] }].map(first => first)
  initial = if stuck is some(factor) { factor.name[..1] } else { "" }
  seen = investigated(initial, rounds, (changes, position) => {
    var names = List<Text>()
    if a.shows(changes, position) { names.push("a") }
    if b.shows(changes, position) { names.push("b") }
    if fails_when is some(quirk) and quirk.shows(changes, position) { names = [failure] }
    log.push(Listing { changes, names })
    names.map(name => if name == failure { :ending } else { contents_of("app/{name}") })
  })

  report = rendered(seen, rounds)
  sections = read_sections(report)
  expect log[1].changes == baseline
  expect report.contains("Summary of {log.size} builds\n")

  for build in log {
    for name in build.names {
      expect sections.any(
        ((_, listed)) => listed.names.has(name) and build.changes.includes(listed.changes)
      )
    }
  }

  for (heading, listed) in sections {
    for name in listed.names {
      expect log.any(build => build.changes == listed.changes and build.names.has(name))
      expect heading.starts_with("Varies on its own")
        == log.any(build => build.changes == baseline and build.names.has(name))
      if heading.starts_with("Varies on its own") or heading.starts_with("Unexplained") { continue }

      factors = listed.changes.factors()
      start = if factors.size == 1 { "Caused by" } else { "Needs several causes together:" }
      expect heading == "{start} {factors.map(factor => factor.title).join(" + ")}"
      expect comings_and_goings(log, name, listed.changes) >= rounds
      expect not factors.any(factor => factor == stuck)
    }
  }

  for factor in Factor.all {
    alone = log.filter(build => build.changes == Changes.of([factor]))
    expect not alone.is_empty()
    if report.contains("{factor.title} (varied): passed") {
      expect factor != stuck and alone.all(build => build.names.is_empty())
    }

    // Whatever its words, a line that clears a variation needs a build whose files were compared.
    line = report.lines().first_where(one => one.starts_with("  {factor.title} (varied)"))
      else panic("each variation has a line")
    if line.ends_with("passed") or line.contains("no difference") {
      expect factor != stuck
      expect log.any(build => build.changes.has(factor) and not build.names.has(failure))
    }
  }

  differed = log.any(build => not build.names.is_empty())
  (code, words) = if differed {
    (1, "the builds differ")
  } else if stuck is none {
    (0, "reproducible")
  } else {
    (3, "inconclusive")
  }

  expect report.contains("\nResult: {words}") and findings.outcome(seen).exit_code == code

  note = "Note: compared files that the first build wrote (1 of 4): log\n"
  expect if differed { not report.contains(note) } else { report.contains("\n{note}Result: ") }
}

test "a member whose name is new in each build is never blamed, even in one round" {
  seen = investigated(rounds: 1, (_, position) => {
    [inside("app/x>at-0", :kind), inside("app/x>at-{position}", :kind)]
  })

  expect not rendered(seen, 1).contains("Caused by")
}
