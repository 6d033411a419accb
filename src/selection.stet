// What the user asked to compare, by --only and --ignore. src/outputs.stet works out what that
// comes to in a build.
import ./ignored { Ignored }
import ./links
import ./problem { Problem }

// `given` has the paths that the user chose, which start at the copy's top. With none, everything
// is chosen. What's chosen is compared unless it's ignored.
pub type Selection {
  pub readonly copy_name: Text,
  pub readonly given: List<Text>,
  pub readonly ignored: Ignored,
}

pub fn Selection.new(copy_name: Str, given: [Text], to_ignore: [Text] = []) -> Selection {
  claim if succeeds { result.given == given and result.copy_name == copy_name }
  claim if succeeds { result.ignored.is_empty() == to_ignore.is_empty() }

  // Where a later `..` leads depends on the links that the build makes.
  for path in given {
    if path.starts_with("/") or links.names(path).first_items(2) == ["..", ".."] {
      fail not_in_copy(path)
    }
  }

  Selection { copy_name, given, ignored: Ignored.new(copy_name, to_ignore) }
}

// Whether everything is chosen, though some of it may be ignored.
pub fn Selection.is_everything(self) -> Bool { @given.is_empty() }

pub fn not_in_copy(path: Str) -> Problem {
  Problem { message: "--only {path} has to be a relative path, in the source folder or beside it" }
}

// `path` starts at the folder that holds the copy. Returns it as the build would have written it.
pub fn Selection.display(self, path: Str) -> Text {
  if path == @copy_name { "." } else { path.strip_prefix("{@copy_name}/") else "../{path}" }
}
