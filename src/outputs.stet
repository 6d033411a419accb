// Chooses which of a build's files count as its output, and compares two builds' outputs.
//
// Paths here start at the folder that holds the copy, so that they cover what a build puts beside
// its source, as dpkg-buildpackage does.
import system { FileKind }
import ./excerpt
import ./links
import ./problem { Problem }
import ./scratch { Built }
import ./tree { Entry, Tree }

// The paths that are compared, each with everything below it.
pub type Selection { copy_name: Text, pub readonly roots: List<Text> }

// `given` has paths that start at the copy's top. With none, everything is compared.
pub fn Selection.new(copy_name: Str, given: [Text]) -> Selection {
  roots = if given.is_empty() {
    [""].map(top => Text(top))
  } else {
    given.map(path => resolve(copy_name, path))
  }

  Selection { copy_name, roots }
}

fn resolve(copy_name: Str, path: Str) -> Text {
  outside = Problem {
    message: "--only {path} has to be a relative path, in the source folder or beside it",
  }

  if path.starts_with("/") { fail outside }

  var names: List<Text> = [copy_name]
  for name in links.names(path) {
    if name != ".." { names.push(name) } else if names.pop() is none { fail outside }
  }

  names.join("/")
}

pub fn Selection.has(self, path: Str) -> Bool { @roots.any(root => is_below(path, root)) }

fn is_below(path: Str, root: Str) -> Bool {
  if root.is_empty() { return not path.is_empty() }
  rest = path.strip_prefix(root) else return false
  rest.is_empty() or rest.starts_with("/")
}

// Returns `path` as the build would have written it.
pub fn Selection.display(self, path: Str) -> Text {
  if path == @copy_name { "." } else { path.strip_prefix("{@copy_name}/") else "../{path}" }
}

// Comparing files that the build never wrote would pass whatever the build did, so each root needs
// something in it that's new since `copied` was listed.
pub fn Selection.check_written(self, copied: Tree, built: Tree) {
  for root in @roots {
    if built.any((path, entry) => is_below(path, root) and @was_written(copied, path, entry)) {
      continue
    }

    place = if root.is_empty() { "in its copy of the source" } else { "at {@display(root)}" }
    fail Problem {
      message: "the build wrote nothing {place}, so there's nothing to compare. Is the source already built?",
    }
  }
}

fn Selection.was_written(self, copied: Tree, path: Str, entry: Entry) -> Bool {
  below = if path == @copy_name { "" } else { path.strip_prefix("{@copy_name}/") else return true }
  before = copied.get(below) else return true

  // A temporary file is enough to move a folder's stamp.
  before.mode != entry.mode or (entry.kind != :folder and before.stamp != entry.stamp)
}

// Each is judged separately, so a file's mode can be traced even if its contents never repeat.
pub type Aspect = kind | contents | mode | target

// Returns how one path differs between two builds. It's none in a build that doesn't have it.
pub fn differing_aspects(was: read Entry?, now: read Entry?) -> List<Aspect> {
  claim if was is some(a) and now is some(b) and a.kind == b.kind {
    result.has(:contents) == (a.digest != b.digest)
      and result.has(:mode) == (a.mode != b.mode)
      and result.has(:target) == (a.target != b.target)
      and not result.has(:kind)
  } else {
    result.has(:kind) == (was is not none or now is not none)
  }

  if was is none and now is none { return [] }
  a = was else return [:kind]
  b = now else return [:kind]
  if a.kind != b.kind { return [:kind] }

  var aspects = List<Aspect>()
  if a.digest != b.digest { aspects.push(:contents) }
  if a.mode != b.mode { aspects.push(:mode) }
  if a.target != b.target { aspects.push(:target) }
  aspects
}

pub fn Selection.compare(self, was: Tree, now: Tree) -> List<(Text, Aspect)> {
  var found = List<(Text, Aspect)>()
  for path in was.keys() + now.keys().filter(path => not was.has(path)) {
    if not @has(path) { continue }
    for aspect in differing_aspects(was.get(path), now.get(path)) { found.push((path, aspect)) }
  }

  found
}

table describe_kind(kind: FileKind?) -> Str {
  none                => "missing"
  some(:file)         => "a file"
  some(:folder)       => "a folder"
  some(:link)         => "a link"
  some(:pipe)         => "a pipe"
  some(:socket)       => "a socket"
  some(:char_device)  => "a character device"
  some(:block_device) => "a block device"
  some(:unknown)      => "of an unknown kind"
}

// Describes a difference that `compare` found between two builds.
pub fn describe(was: Built, now: Built, path: Str, aspect: Aspect) -> List<Text> {
  match aspect {
    :contents => excerpt.describe(was.folder.open(path), now.folder.open(path))
    :kind => [
      "was {describe_kind(was.entries.get(path)?.kind)}, is {describe_kind(now.entries.get(path)?.kind)}",
    ]
    :mode => [
      "mode was {was.entries[path].mode.to_radix(8, 4)}, is {now.entries[path].mode.to_radix(8, 4)}",
    ]
    :target => [
      "link target differs",
      "- {was.entries[path].target}",
      "+ {now.entries[path].target}",
    ]
  }
}
