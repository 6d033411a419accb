// The user's source folder, which is only ever read.
import file_details
import io
import system
import ./links
import ./problem { Problem }
import ./tree { Tree }

// Linux's PATH_MAX, which counts the final zero.
pub const max_path_bytes = 4096

pub type Source {
  // It's opened only to read, so the system refuses any change through it.
  pub readonly folder: io.Folder,
  pub readonly path: Text,  // real and absolute
  pub readonly name: Text,
  pub readonly entries: Tree,
  // The links that need another target in a copy, and those targets.
  pub readonly redirected: Map<Text, Text>,
  // The links that lead out of the source, and the real, absolute paths where they end.
  pub readonly outside_ends: Map<Text, Text>,
}

pub fn Source.open(given: Path) -> Source {
  claim never uses files except [files.read]

  folder = io.Folder.open_to_read(given)
  path = io.real_path(given)
  name = copy (links.names(path).last() else fail Problem { message: "the source can't be /" })
  entries = tree.list_as_is(folder)

  var redirected = Map<Text, Text>(), outside_ends = Map<Text, Text>()
  for link, entry in entries {
    if entry.kind != :link { continue }
    match links.plan(path, link, entry.target, other => link_target(path, entries, other)) {
      :keep => {}
      :redirect(target) => redirected[link] = target
      :refuse => fail Problem {
        message: "the link {link} leads to a folder above the source, so a build could change the source through it",
      }
    }

    end = links.outside_end(path, link, entry.target, other => link_target(path, entries, other))
    if end is some(outside) { outside_ends[link] = outside }
  }

  Source { folder, path, name, entries, redirected, outside_ends }
}

// Returns none if there's no link at the absolute path `path`.
fn link_target(source: Str, entries: Tree, path: Str) -> Text? {
  if path.strip_prefix("{source}/") is some(below) {
    entry = try entries.get(below)
    return if entry.kind == :link { entry.target } else { none }
  }

  // Links in /proc depend on who looks: /proc/self/cwd is the copy for a build. Only the root
  // folder is the same for it as for us.
  if path.starts_with("/proc/") {
    return if path.ends_with("/root") { "/" } else { none }
  }

  place = system.any_path(path)
  metadata = file_details.metadata(place, false) catch e {
    // What we may not look at, a build can't pass through either, and the same goes for a name
    // that's too long. But links can take it down a whole path that's too long for us.
    if e.reason == :denied or (e.reason == :invalid and path.size < max_path_bytes) { return none }
    fail e
  }

  found = try metadata
  if found.kind != :link { return none }
  system.decode_file_name(file_details.link_target(place))
}

// Pipes, sockets and devices can't be copied.
pub fn is_copied(entry: tree.Entry) -> Bool { entry.kind is :file | :folder | :link }

pub fn Source.check_untouched(self) {
  claim never uses files except [files.read]
  claim if succeeds {
    any tree.list_as_is returned now { tree.is_unchanged(@entries, now, excused: Set()) }
  }

  if tree.first_change(@entries, tree.list_as_is(@folder)) is some(path) {
    fail Problem {
      message: "the source changed during the run, at {tree.join(@path, path)}. Either the build reaches outside its copy, or something else wrote there",
    }
  }
}

// Whether following the path leads to the source, or to something in it that needn't exist yet.
pub fn Source.is_reached_by(self, absolute: Str) -> Bool {
  links.leads_into(@path, absolute, link => link_target(@path, @entries, link))
}
