// Judges what the first build wrote. Comparing files that it never wrote would pass whatever the
// build did.
//
// `copied` lists the copy as it was before that build, and `built` lists the folder that holds the
// copy afterward.
import ./outputs { Outputs, Root, Scope }
import ./problem { Problem }
import ./selection { Selection }
import ./tree { Entry, Tree }

// Fails unless the build wrote something to compare at each --only path, or else anywhere.
pub fn check(selection: Selection, chosen: Outputs, copied: Tree, built: Tree) {
  claim succeeds == match chosen.scope {
    :everything => has_output(selection, :everything, copied, built)
    :only(roots) => every root in roots { has_output(selection, :only([root]), copied, built) }
  }

  match chosen.scope {
    :everything => if search(selection, :everything, copied, built) is :only_ignored(paths) {
      fail wrote_nothing(selection, anywhere, paths)
    }
    :only(roots) => for root in roots {
      if search(selection, :only([root]), copied, built) is :only_ignored(paths) {
        fail wrote_nothing(selection, place_of(root, selection), paths + [root.end])
      }
    }
  }
}

// Whether the build wrote more than ignored paths and the folders above them.
spec fn has_output(selection: Selection, scope: Scope, copied: Tree, built: Tree) -> Bool {
  any path, entry in built {
    scope.covers(path)
      and was_written(selection.copy_name, copied, path, entry)
      and not selection.ignored.covers(path)
      and not (entry.kind == :folder and selection.ignored.lies_in(path))
  }
}

type Found =
  | output
  | only_ignored(List<Text>)  // There are none if it wrote nothing at all.

// A folder above an ignored path isn't an output, since it may have been made just for that.
fn search(selection: Selection, scope: Scope, copied: Tree, built: Tree) -> Found {
  claim (result == :output) == has_output(selection, scope, copied, built)

  var left_out = List<Text>()
  for path, entry in built {
    if not scope.has(path) or not was_written(selection.copy_name, copied, path, entry) { continue }
    if selection.ignored.has(path) {
      left_out.push(path)
    } else {
      inside = selection.ignored.paths_in(path)
      if entry.kind != :folder or inside.is_empty() { return :output }
      left_out += inside
    }
  }

  :only_ignored(left_out)
}

const anywhere = "in its copy of the source"

fn place_of(root: Root, selection: Selection) -> Text {
  path = if root.links.is_empty() { root.end } else { root.path }
  if path.is_empty() { anywhere } else { "at {selection.display(path)}" }
}

// The message names the options that ignore any of `left_out`.
fn wrote_nothing(selection: Selection, place: Str, left_out: [Text]) -> Problem {
  options = selection.ignored.options_for(left_out)
  apart = if options.is_empty() { "" } else { " but what's left out by {options.join(" and ")}" }
  Problem {
    message: "the build wrote nothing {place}{apart}, so there's nothing to compare. Is the source already built?",
  }
}

fn was_written(copy_name: Str, copied: Tree, path: Str, entry: Entry) -> Bool {
  below = if path == copy_name { "" } else { path.strip_prefix("{copy_name}/") else return true }
  before = copied.get(below) else return true

  // A temporary file is enough to move a folder's stamp.
  before.mode != entry.mode or (entry.kind != :folder and before.stamp != entry.stamp)
}

// What a pass rests on: how many paths were compared, and those that the first build wrote. Folders
// don't count.
pub data Tally { compared: Int, written: List<Text> }

pub fn tally(selection: Selection, chosen: Outputs, copied: Tree, built: Tree) -> Tally {
  var counted = Tally { compared: 0, written: [] }
  for path, entry in built {
    if entry.kind == :folder or not chosen.has(path) { continue }
    counted.compared += 1
    if was_written(selection.copy_name, copied, path, entry) { counted.written.push(path) }
  }

  counted
}
