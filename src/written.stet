// Judges what the first build wrote. Comparing files that it never wrote would pass whatever the
// build did.
//
// `copied` lists the copy as it was before that build, and `built` lists the folder that holds the
// copy afterward.
import ./outputs { Outputs, Root }
import ./problem { Problem }
import ./selection { Selection }
import ./tree { Entry, Tree }

// Fails unless the build wrote something to compare at each chosen path.
pub fn check(selection: Selection, chosen: Outputs, copied: Tree, built: Tree) {
  claim succeeds == every root in chosen.roots { has_output(selection, root, copied, built) }

  for root in chosen.roots { check_root(selection, root, copied, built) }
}

// Whether the build wrote more than ignored paths and the folders above them.
spec fn has_output(selection: Selection, root: Root, copied: Tree, built: Tree) -> Bool {
  any path, entry in built {
    root.covers(path)
      and was_written(selection.copy_name, copied, path, entry)
      and not selection.ignored.covers(path)
      and not (entry.kind == :folder and selection.ignored.lies_in(path))
  }
}

// A folder above an ignored path won't do, since it may have been made just for that.
fn check_root(selection: Selection, root: Root, copied: Tree, built: Tree) {
  claim succeeds == has_output(selection, root, copied, built)

  var left_out = List<Text>()
  for path, entry in built {
    if not root.has(path) or not was_written(selection.copy_name, copied, path, entry) { continue }
    if selection.ignored.has(path) {
      left_out.push(path)
    } else {
      inside = selection.ignored.paths_in(path)
      if entry.kind != :folder or inside.is_empty() { return }
      left_out += inside
    }
  }

  named = if root.links.is_empty() { root.end } else { root.path }
  place = if named.is_empty() {
    "in its copy of the source"
  } else {
    "at {selection.display(named)}"
  }

  options = selection.ignored.options_for(left_out + [root.end])
  apart = if options.is_empty() { "" } else { " but what's left out by {options.join(" and ")}" }
  fail Problem {
    message: "the build wrote nothing {place}{apart}, so there's nothing to compare. Is the source already built?",
  }
}

fn was_written(copy_name: Str, copied: Tree, path: Str, entry: Entry) -> Bool {
  below = if path == copy_name { "" } else { path.strip_prefix("{copy_name}/") else return true }
  before = copied.get(below) else return true

  // A temporary file is enough to move a folder's stamp.
  before.mode != entry.mode or (entry.kind != :folder and before.stamp != entry.stamp)
}

// What a pass rests on: how many paths were compared, and those that the first build wrote. Folders
// don't count.
pub data Tally { compared: Int, written: List<Text> }

pub fn tally(selection: Selection, chosen: Outputs, copied: Tree, built: Tree) -> Tally {
  var counted = Tally { compared: 0, written: [] }
  for path, entry in built {
    if entry.kind == :folder or not chosen.has(path) { continue }
    counted.compared += 1
    if was_written(selection.copy_name, copied, path, entry) { counted.written.push(path) }
  }

  counted
}
