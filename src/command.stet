// Checks that neither the build command nor PATH would lead a build back to the source.
import io
import system
import unix { FileInfo }
import ./links
import ./problem { Problem }
import ./source { Source, max_path_bytes }

// `words` are the program and its arguments, and `search` is the value of PATH.
pub fn check(words: [Text], search: Str, source: Source) {
  require not words.is_empty()
  claim never uses files except [files.read]

  if words.any(word => has_path_to_source(word, source)) {
    fail Problem {
      message: "the command names {source.path}, so it could change the source. It runs in a copy, so use relative paths",
    }
  }

  if entry_leading_to_source(search, words[0], source) is some(entry) {
    fail Problem {
      message: "PATH has {entry}, which would lead the build back to the source. It runs in a copy, so use a relative entry, such as bin",
    }
  }
}

// Whether a word of a command has an absolute path to the source in it, however that's spelled, as
// in `DESTDIR=/src/out` or `-C/link-to-src`.
fn has_path_to_source(word: Str, source: Source) -> Bool {
  for at in 0..word.size {
    if not starts_path(word.bytes, at) { continue }

    // Any text may follow a slash, and the build can't use a path that the system refuses.
    {
      if starts_with_path_to_source(word[at..], source) { return true }
    } catch io.Error { reason: :denied | :invalid, .. } {}
  }

  false
}

// A slash after a name is part of a relative path, unless that name is an option such as -C.
fn starts_path(word: [u8], at: Int) -> Bool {
  if word[at] != '/' or word.get(at - 1) == '/' { return false }
  name_start = if word[..at].find_last_where(byte => not continues_name(byte)) is some(last) {
    last + 1
  } else {
    0
  }

  match word[name_start..at] {
    [] => true
    ['-', letter] => letter.is_letter()
    else => false
  }
}

// Nothing marks where the path that `text` starts with ends, so this tries each place that it
// could.
fn starts_with_path_to_source(text: Str, source: Source) -> Bool {
  for end in 1..=min(text.size, max_path_bytes - 1) {
    next = text.get(end)
    if next is some(byte) and continues_name(byte) { continue }
    path = text[..end]
    if source.is_reached_by(path) { return true }
    if next == '/' and not io.exists(system.any_path(path)) { return false }
  }

  false
}

fn continues_name(byte: u8) -> Bool {
  byte.is_letter() or byte.is_digit() or byte is '.' | '-' | '_' | 128..=255
}

// Returns an absolute entry of `search`, a value of PATH, that leads into the source, or in which a
// build would find `program` as a link that does.
fn entry_leading_to_source(search: Str, program: Str, source: Source) -> Text? {
  var is_looking = not program.has('/')
  for entry in search.split(':') {
    if entry.starts_with("/") {
      if source.is_reached_by(entry) { return entry }
      if is_looking and is_runnable("{entry}/{program}") {
        if source.is_reached_by("{entry}/{program}") { return entry }
        is_looking = false
      }
    } else if finds_same_files_in_copy(entry, source)
        and is_runnable("{source.path}/{entry}/{program}") {
      is_looking = false
    }
  }

  none
}

// Whether a relative entry of PATH holds the same from a copy's top as from the source's. A copy
// has the source's name, but none of what's around it.
fn finds_same_files_in_copy(relative: Str, source: Source) -> Bool {
  names = links.names(relative)
  rest = if names.get(0) == ".." and names.get(1) == source.name { names[2..] } else { names[..] }
  not rest.has("..")
}

// As in a shell, a file is passed over if it can't be looked at, whatever the reason.
fn is_runnable(path: Str) -> Bool {
  place = system.any_path(path)
  found = io.stat(place) catch _ { return false }
  found?.kind == :file and FileInfo.check_access(place, :execute) == :done
}
