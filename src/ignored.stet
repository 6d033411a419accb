// The paths that --ignore leaves out of the comparison.
//
// Paths here start at the folder that holds the copy, except for those that the user gave.
import ./excerpt
import ./links
import ./problem { Problem }
import ./tree

// `spellings` has each path once, with a way that the user spelled it.
pub type Ignored { spellings: Map<Text, Text> }
  claim not @spellings.has("")  // That would leave out everything.

// The paths in `given` start at the copy's top.
pub fn Ignored.new(copy_name: Str, given: [Text]) -> Ignored {
  claim if succeeds { result.is_empty() == given.is_empty() }

  var spellings = Map<Text, Text>()
  for spelling in given {
    path = as_spelled(copy_name, spelling) else fail Problem {
      message: "{option(spelling)} has to be a relative path, in the source folder or beside it",
    }

    spellings[path] = spelling
  }

  Ignored { spellings }
}

// Follows no link. Returns none unless the path stays in the copy or beside it.
fn as_spelled(copy_name: Str, spelling: Str) -> Text? {
  if spelling.is_empty() or spelling.starts_with("/") { return none }

  var here: List<Text> = [copy_name]
  for name in links.names(spelling) {
    if name == ".." { _ = try here.pop() } else { here.push(name) }
  }

  path = here.join("/")
  if path.is_empty() { none } else { path }
}

fn option(spelling: Str) -> Text { "--ignore {excerpt.quote_name(spelling)}" }

pub fn Ignored.is_empty(self) -> Bool { @spellings.is_empty() }

pub fn Ignored.paths(self) -> List<Text> { @spellings.keys() }

pub fn Ignored.has(self, path: Str) -> Bool {
  claim result == @covers(path)

  @spellings.any((top, _) => tree.is_below(path, top))
}

pub spec fn Ignored.covers(self, path: Str) -> Bool {
  any top, _ in @spellings {
    path.starts_with(top) and (path.size == top.size or path[top.size] == '/')
  }
}

// Whether `path` is left out by an ignored path that's strictly below `folder`, which holds it.
pub fn Ignored.has_below(self, folder: Str, path: Str) -> Bool {
  claim result == @covers_below(folder, path)

  @spellings.any((top, _) => tree.is_below(path, top) and top.size > folder.size)
}

pub spec fn Ignored.covers_below(self, folder: Str, path: Str) -> Bool {
  any top, _ in @spellings {
    path.starts_with(top)
      and (path.size == top.size or path[top.size] == '/')
      and top.size > folder.size
  }
}

// Returns the ignored paths that are strictly below `folder`.
pub fn Ignored.paths_in(self, folder: Str) -> List<Text> {
  claim result.is_empty() == not @lies_in(folder)

  @paths().filter(top => top.starts_with(folder) and top.get(folder.size) == '/')
}

pub spec fn Ignored.lies_in(self, folder: Str) -> Bool {
  any top, _ in @spellings {
    top.starts_with(folder) and top.size > folder.size and top[folder.size] == '/'
  }
}

pub fn Ignored.options(self) -> List<Text> { @spellings.values().map(spelling => option(spelling)) }

// Names the options that leave out any of `paths`, for a message.
pub fn Ignored.options_for(self, paths: [Text]) -> List<Text> {
  @spellings.keys()
    .filter(top => paths.any(path => tree.is_below(path, top)))
    .map(top => option(@spellings[top]))
}
