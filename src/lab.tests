// Builds that leave drawn files and links, with the disk itself to say where each path leads.
import exec { FakeExec, FakeStreams, Scripts }
import file_details
import io
import system { Disks, FakeDisk, FileTime, any_path }
import tasks
import unix { FakeProcess, FileControl }
import ./builder { Plan }
import ./job { Job }
import ./runner
import ./scratch { Scratch }
import ./selection { Selection }
import ./source { Source }
import ./tree

with Fs, Disk, Disks, FileInfo, FileControl = FakeDisk.new()
with Exec, Scripts = FakeExec.new(), Net = FakeStreams.new()
with Process, ProcessControl = FakeProcess.new()

// All that a Lab borrows, for builds of /home/app that each take a minute.
data Rig { source: Source, scratch: Scratch, plan: Plan }

// With "" for `only`, everything is chosen.
fn Rig.new(only: Str, to_ignore: [Text] = []) -> Rig {
  Exec.register("/proc/self/exe", runner.keeper_taking(1m))
  io.make_folders("/home/app")
  source = Source.open("/home/app")
  scratch = Scratch.create("/tmp", source, FileTime.of(Clock.now()))
  job = Job { program: "make", arguments: [], time_limit: 1h }
  given: List<Text> = if only == "" { [] } else { [only] }
  plan = Plan { job, selection: Selection.new("app", given, to_ignore), pause: 0s }
  Rig { source, scratch, plan }
}

// Runs the first build. Returns none if it was trouble.
fn Rig.start(self) -> Lab? {
  some(Lab.start(Builder.new(@source, @scratch, @plan))) catch Problem(_) { none }
}

fn Rig.top(self) -> Text { @scratch.copy_path(@source, baseline) }

// The paths start at the copy's top. The last is in TMPDIR, which is never compared.
table Place | path: Str {
  lib       | "lib"
  real      | "real"
  x         | "real/x"
  sub       | "real/sub"
  dist      | "dist"
  latest    | "latest"
  beside    | "../beside"
  hop       | "../../tmp/hop"
}

// COPY stands for the copy's absolute path.
const targets = "lib lib/ real real/ dist dist/x latest x real/sub real/sub/../x dist/../lib . .. ../.. ../beside ../app/real ../../b/app/lib ../../tmp/hop COPY/real COPY/dist/x COPY/../beside /home/..COPY/lib /home/app missing/../lib"

type Node = missing | file(Bool) | folder | link(u8)
type Edits = List<(Place, Node)> where it.size <= 3

fn link_to(target: Str) -> Node {
  :link(u8(targets.words().list().find(target) else panic("it's one of the targets")))
}

fn layout(edits: [(Place, Node)]) -> Map<Place, Node> {
  var nodes: Map<Place, Node> = Map.of_pairs([
    (:lib, :file(false)),
    (:real, :folder),
    (:x, :file(false)),
    (:sub, :folder),
    (:dist, link_to("real")),
    (:latest, link_to("dist/x")),
    (:beside, :file(false)),
    (:hop, link_to("COPY/real")),
  ])

  for (place, node) in edits { nodes[place] = node }
  nodes
}

fn write_outputs(top: Str, nodes: Map<Place, Node>) {
  io.save(any_path("{top}/log"), "")
  for place, node in nodes {
    if place is :x | :sub and nodes[:real] != :folder { continue }
    at = "{top}/{place.path}"
    match node {
      :missing => {}
      :file(contents) => io.save(any_path(at), "{contents}")
      :folder => io.make_folders(any_path(at))
      :link(choice) => {
        choices = targets.words().list()
        target = choices[Int(choice) % choices.size].replace("COPY", top)
        (parent, some(name)) = at.cut_last('/') else panic("the path is absolute")
        folder = io.Folder.open_to_edit(any_path(parent))
        expect FileControl.any_link_in(target, folder.handle, name) == :done
      }
    }
  }
}

// What someone who opens a path finds there. Real paths start at the folder that holds the copy.
data View { end: Text, entries: Map<Text, Text> }

// Returns none if `path` leads to nothing, or to somewhere that isn't the copy or beside it.
fn view(top: Str, path: Str) -> View? {
  holder = top.trim_suffix("/app")
  real = io.real_path(any_path("{top}/{path}")) catch _ { return none }
  end = try if real == holder { some("") } else { real.strip_prefix("{holder}/") }

  folder = io.Folder.open_to_read(any_path(holder))
  var entries = Map<Text, Text>()
  for below, entry in tree.list_as_is(folder) {
    if end != "" and below != end and not below.starts_with("{end}/") { continue }
    entries[below] = if entry.kind == :file {
      folder.read_text(below)
    } else {
      "{entry.kind} {entry.target}"
    }
  }

  View { end, entries }
}

// Acts as a build that's under way, and writes `nodes`. Returns what `path` then leads to.
fn Rig.act_as_build(self, path: Str, nodes: Map<Place, Node>) -> View? {
  _ = tasks.sleep(30s)
  write_outputs(@top(), nodes)
  view(@top(), path)
}

fn Rig.first_build(self, path: Str, nodes: Map<Place, Node>) -> (Lab?, View?) {
  tasks.all(() => @start(), () => @act_as_build(path, nodes))
}

// This is never trouble.
fn Rig.later_build(
  self,
  edit lab: Lab,
  path: Str,
  nodes: Map<Place, Node>,
) -> (List<Difference>, View?) {
  tasks.all(() => lab.build(baseline).differences, () => @act_as_build(path, nodes))
}

fn paths_of(differences: [Difference]) -> List<Text> {
  differences.filter_map(one => if one.subject is :output(at, _) {
    some(Text(at.path))
  } else {
    none
  })
}

fn check_only(path: Str, first: Map<Place, Node>, second: Map<Place, Node>) {
  rig = Rig.new(path)

  // Until a path meets a link, lib/../out means out even if there's no folder named lib.
  may_skip_a_name = path.contains("/../")

  (accepted, first_view) = rig.first_build(path, first)
  was = first_view else {
    expect accepted is none or may_skip_a_name
    return
  }

  expect accepted is not none
  var lab = take accepted else panic("it was accepted")
  (differences, now) = rig.later_build(edit lab, path, second)
  listed = paths_of(differences)
  expect Set.of(differences.map(one => one.subject)).size == differences.size

  // The harm: the path shows something else, and the builds are called the same.
  if now != was and (now is not none or not may_skip_a_name) { expect not listed.is_empty() }

  // What differs where the path ends is listed under its real path.
  if now is some(same_place) and same_place.end == was.end {
    for at in was.entries.keys() + same_place.entries.keys() {
      expect listed.has(at) == (was.entries.get(at) != same_place.entries.get(at))
    }
  }

  // Anything else that's listed is a link.
  links = Place.all.filter(place => first[place] is :link(_) or second[place] is :link(_))
  for at in listed {
    expect was.end == ""
      or "{at}/".starts_with("{was.end}/")
      or links.any(place => rig.plan.selection.display(at) == place.path)
  }

  if first == second { expect listed == [] }
}

test "--only compares just what a path leads to, and the links on the way" (
  before: Edits,
  between: Edits,
) {
  for path in "dist dist/x latest real ../beside dist/../lib real/sub/../x".words() {
    check_only(path, layout(before), layout(before + between))
  }
}

// What two builds came to. `has_changed` is about what the --only path leads to, less the ignored
// paths that are strictly below its end.
data Pair { listed: List<Text>, has_changed: Bool, refusal: Text? }

fn View.without(self, to_ignore: [Text]) -> View {
  var rest = copy self
  for given in to_ignore {
    top = given.strip_prefix("../") else "app/{given}"
    if @end == "" or top.starts_with("{@end}/") {
      rest.entries.retain((path, _) => not "{path}/".starts_with("{top}/"))
    }
  }

  rest
}

// Returns none if the first build was trouble.
fn build_pair(only: Str, to_ignore: [Text], before: Edits, between: Edits) -> Pair? {
  rig = Rig.new(only, to_ignore)

  (accepted, was) = rig.first_build(only, layout(before))
  var lab = try take accepted
  (found, now) = rig.later_build(edit lab, only, layout(before + between))
  var refusal: Text? = none
  lab.check_pass() catch problem { refusal = problem.message }
  Pair {
    listed: paths_of(found).map(path => rig.plan.selection.display(path)),
    has_changed: only != "" and was?.without(to_ignore) != now?.without(to_ignore),
    refusal,
  }
}

test "--ignore hides just what it names, and never passes a change to what --only leads to" (
  before: Edits,
  between: Edits,
  places: [Place; 2],
) {
  // A place that changes is the likeliest to matter. One in TMPDIR is refused before any build.
  to_ignore = [between.first()?.0 else places[0], places[1]]
    .filter(place => place != :hop)
    .map(place => Text(place.path))
  only = each("", "dist", "dist/x", "latest", "real")
  whole = build_pair(only, [], before, between) else return
  expect whole.refusal is none

  pair = build_pair(only, to_ignore, before, between) else {
    expect only != ""  // The log is never ignored.
    return
  }

  expect pair.listed
    == whole.listed.filter(path => not to_ignore.any(top => "{path}/".starts_with("{top}/")))
  expect (pair.refusal is not none) == (pair.has_changed and pair.listed.is_empty())
  if pair.refusal is some(message) {
    expect to_ignore.any(path => message.starts_with("--ignore {path} "))
  }
}

test "a part of what --only leads to can be ignored, but not all of it" {
  (paths, is_refused) =
    each(("real/x", false), ("real", true), ("real real/sub", true), ("real real/x", false))
  to_ignore = paths.words().map(path => Text(path))
  pair = build_pair("dist", to_ignore, [], [(:x, :file(true))]) else panic("dist is written")
  expect pair.listed == [] and (pair.refusal is not none) == is_refused
}

test "an ignored link on the way is trouble only if it comes to lead elsewhere" {
  (target, is_refused) = each(("COPY/real", false), ("real/sub", true), ("missing/../lib", true))
  pair = build_pair("dist", ["dist"], [], [(:dist, link_to(target))]) else panic("real is written")
  expect pair.listed == [] and (pair.refusal is not none) == is_refused
}

// The rest checks builds that act outside the source, where its links may lead.

// Those that are named new don't exist at first.
const outside_paths = "/home/cache /home/cache/a /home/cache/sub /home/cache/sub/b /home/cache/sub/new /home/cache2/a /home/far/a /home/file /tmp/new /home/new"

// The copies are made in /tmp.
const outward_targets = "../cache /home/cache/ ../cache/sub ../alias ../alias/a ../cache/hop ../file ../new /home/new one one/sub two/../far /tmp /dev/null main.c"

type Act = look | append | backdated_write | save | remove | chmod | touch | make_folder | make_pipe

fn make_surroundings() {
  for path in "app/main.c cache/a cache/sub/b cache2/a far/a file".words() {
    Fs.write_file("/home/{path}", "old")
  }

  file_details.make_symlink("cache", "/home/alias")
  file_details.make_symlink("/home/far", "/home/cache/hop")
}

fn Act.apply(self, path: Path) {
  match self {
    :look => _ = io.read(path)
    :append => io.append_lines(path, "more\n")
    :backdated_write => {
      file = io.open_to_write(path)
      was = file_details.metadata_of(file)
      file.write_at(0, "new")
      file_details.set_metadata(file, modified: was.modified)
    }
    :save => io.save(path, "old")
    :remove => if io.exists(path) { io.remove_tree(path) } else { fail io.error(path, :missing) }
    :chmod => file_details.chmod(path, 0o751)
    :touch => file_details.set_times(path, FileTime.from_seconds(5), FileTime.from_seconds(5))
    :make_folder => file_details.make_folder(path, 0o755)
    :make_pipe => file_details.make_pipe(path, 0o644)
  }
}

// Returns the real paths that the links in the copy at `top` lead to now.
fn link_ends(top: Str) -> List<Text> {
  ["one", "two"].filter_map(link => some(io.real_path(any_path("{top}/{link}"))) catch _ { none })
}

// Does `act` at `path`, and returns whether that changed a place that the copy's links lead to.
fn changes_linked_place(act: Act, path: Str, top: Str) -> Bool {
  ends_before = link_ends(top)
  act.apply(any_path(path)) catch _ { return false }
  if act is :look | :make_pipe { return false }

  // An end also goes when a folder above it is removed.
  (ends_before + link_ends(top)).any(end => {
    "{path}/".starts_with("{end}/") or not io.exists(any_path(end))
  })
}

// `lab` is none until the first build has been run.
fn Rig.is_next_build_trouble(self, edit lab: Lab?) -> Bool {
  from self

  if edit lab is some(started) {
    return (some(started.build(baseline)) catch Problem(_) { none }) is none
  }

  lab = @start()
  lab is none
}

type QuietBuilds = Int where 0 <= it <= 2

test "a build is trouble exactly when it changes a place that a link leads out to" (
  choices: [u8; 2],
  quiet_builds: QuietBuilds,
  act: Act,
  has_only: Bool,
) {
  make_surroundings()
  app = io.Folder.open_to_edit("/home/app")
  for at, link in ["one", "two"] {
    words = outward_targets.words().list()
    expect FileControl.any_link_in(words[Int(choices[at]) % words.size], app.handle, link) == :done
  }

  rig = Rig.new(if has_only { "log" } else { "" })

  path = each(outside_paths.words().list())
  top = rig.top()
  var lab: Lab? = none
  for number in 0..=quiet_builds {
    (was_stopped, has_changed) = tasks.all(
      () => rig.is_next_build_trouble(edit lab),
      () => {
        _ = tasks.sleep(30s)
        io.save(any_path("{top}/log"), "done")
        number == quiet_builds and changes_linked_place(act, path, top)
      },
    )

    expect was_stopped == (has_changed and not has_only)
  }
}
