// The user's source folder, which is only ever read.
import file_details
import io
import system
import unix { FileInfo }
import ./links
import ./problem { Problem }
import ./tree { Tree }

// Linux's PATH_MAX, which counts the final zero.
const max_path_bytes = 4096

pub type Source {
  // It's opened only to read, so the system refuses any change through it.
  pub readonly folder: io.Folder,
  pub readonly path: Text,  // real and absolute
  pub readonly name: Text,
  pub readonly entries: Tree,
  // The links that need another target in a copy, and those targets.
  pub readonly redirected: Map<Text, Text>,
  // The links that lead out of the source, and the real, absolute paths where they end.
  pub readonly outside_ends: Map<Text, Text>,
}

pub fn Source.open(given: Path) -> Source {
  claim never uses files except [files.read]

  folder = io.Folder.open_to_read(given)
  path = io.real_path(given)
  name = copy (links.names(path).last() else fail Problem { message: "the source can't be /" })
  entries = tree.list_as_is(folder)

  var redirected = Map<Text, Text>(), outside_ends = Map<Text, Text>()
  for link, entry in entries {
    if entry.kind != :link { continue }
    match links.plan(path, link, entry.target, other => link_target(path, entries, other)) {
      :keep => {}
      :redirect(target) => redirected[link] = target
      :refuse => fail Problem {
        message: "the link {link} leads to a folder above the source, so a build could change the source through it",
      }
    }

    end = links.outside_end(path, link, entry.target, other => link_target(path, entries, other))
    if end is some(outside) { outside_ends[link] = outside }
  }

  Source { folder, path, name, entries, redirected, outside_ends }
}

// Returns none if there's no link at the absolute path `path`.
fn link_target(source: Str, entries: Tree, path: Str) -> Text? {
  if path.strip_prefix("{source}/") is some(below) {
    entry = try entries.get(below)
    return if entry.kind == :link { entry.target } else { none }
  }

  // Links in /proc depend on who looks: /proc/self/cwd is the copy for a build. Only the root
  // folder is the same for it as for us.
  if path.starts_with("/proc/") {
    return if path.ends_with("/root") { "/" } else { none }
  }

  place = system.any_path(path)
  metadata = file_details.metadata(place, false) catch e {
    // What we may not look at, a build can't pass through either, and the same goes for a name
    // that's too long. But links can take it down a whole path that's too long for us.
    if e.reason == :denied or (e.reason == :invalid and path.size < max_path_bytes) { return none }
    fail e
  }

  found = try metadata
  if found.kind != :link { return none }
  system.decode_file_name(file_details.link_target(place))
}

// Pipes, sockets and devices can't be copied.
pub fn is_copied(entry: tree.Entry) -> Bool { entry.kind is :file | :folder | :link }

pub fn Source.check_untouched(self) {
  claim never uses files except [files.read]
  claim if succeeds {
    any tree.list_as_is returned now { tree.is_unchanged(@entries, now, excused: Set()) }
  }

  if tree.first_change(@entries, tree.list_as_is(@folder)) is some(path) {
    fail Problem {
      message: "the source changed during the run, at {tree.join(@path, path)}. Either the build reaches outside its copy, or something else wrote there",
    }
  }
}

// Whether a word of a command has an absolute path to the source in it, however that's spelled, as
// in `DESTDIR=/src/out` or `-C/link-to-src`.
pub fn Source.is_named_in(self, word: Str) -> Bool {
  claim never uses files except [files.read]

  for at in 0..word.size {
    if not starts_path(word.bytes, at) { continue }

    // Any text may follow a slash, and the build can't use a path that the system refuses.
    is_named = @is_named_first_in(word[at..]) catch io.Error { reason: :denied | :invalid, .. } {
      false
    }

    if is_named { return true }
  }

  false
}

// A slash after a name is part of a relative path, unless that name is an option such as -C.
fn starts_path(word: [u8], at: Int) -> Bool {
  if word[at] != '/' or word.get(at - 1) == '/' { return false }
  name_start = if word[..at].find_last_where(byte => not continues_name(byte)) is some(last) {
    last + 1
  } else {
    0
  }

  match word[name_start..at] {
    [] => true
    ['-', letter] => letter.is_letter()
    else => false
  }
}

// Nothing marks where the path that `text` starts with ends, so this tries each place that it
// could.
fn Source.is_named_first_in(self, text: Str) -> Bool {
  for end in 1..=min(text.size, max_path_bytes - 1) {
    next = text.get(end)
    if next is some(byte) and continues_name(byte) { continue }
    path = text[..end]
    if @is_reached_by(path) { return true }
    if next == '/' and not io.exists(system.any_path(path)) { return false }
  }

  false
}

fn continues_name(byte: u8) -> Bool {
  byte.is_letter() or byte.is_digit() or byte is '.' | '-' | '_' | 128..=255
}

fn Source.is_reached_by(self, absolute: Str) -> Bool {
  links.leads_into(@path, absolute, link => link_target(@path, @entries, link))
}

// Returns an absolute entry of `search`, a value of PATH, that leads into the source, or in which a
// build would find `program` as a link that does.
pub fn Source.entry_leading_back(self, search: Str, program: Str) -> Text? {
  claim never uses files except [files.read]

  var is_looking = not program.has('/')
  for entry in search.split(':') {
    if entry.starts_with("/") {
      if @is_reached_by(entry) { return entry }
      if is_looking and is_runnable("{entry}/{program}") {
        if @is_reached_by("{entry}/{program}") { return entry }
        is_looking = false
      }
    } else if @is_same_from_copy(entry) and is_runnable("{@path}/{entry}/{program}") {
      is_looking = false
    }
  }

  none
}

// A copy has the source's name, but none of what's around it.
fn Source.is_same_from_copy(self, relative: Str) -> Bool {
  names = links.names(relative)
  rest = if names.get(0) == ".." and names.get(1) == @name { names[2..] } else { names[..] }
  not rest.has("..")
}

// As in a shell, a file is passed over if it can't be looked at, whatever the reason.
fn is_runnable(path: Str) -> Bool {
  place = system.any_path(path)
  found = io.stat(place) catch _ { return false }
  found?.kind == :file and FileInfo.check_access(place, :execute) == :done
}
