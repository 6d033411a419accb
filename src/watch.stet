// Watches the places outside the source that its links lead to. All builds share them and nothing
// there is compared, so an output that's written there could differ unseen.
import file_details
import io
import system { FileKind }
import ./excerpt
import ./links
import ./problem { Problem }
import ./tree { Entry, Stamp, Tree }

// How a place looked. Paths are absolute.
data View {
  entries: Tree = Map(),  // its files, folders and links
  // The pipes, sockets and devices in each folder that could be listed.
  unwatched: Map<Text, List<Stamp>> = Map(),
}

// `link` is one of the links that lead there.
data Place { link: Text, last_seen: View }

pub type Watch { scratch: Text, places: Map<Text, Place> }

pub spec fn Watch.covers(self, end: Str) -> Bool { @places.has(end) }

// `ends` has the real, absolute path where each link ends. `scratch` is the folder of our own
// copies, which is left out, and has to exist already.
pub fn Watch.start(ends: Map<Text, Text>, scratch: Str) -> Watch {
  claim never uses files except [files.read]
  claim if succeeds {
    every _, end in ends { result.covers(end) }
  }

  var places = Map<Text, Place>()
  for link, end in ends {
    if not places.has(end) { places[end] = Place { link, last_seen: look(end, scratch) } }
  }

  Watch { scratch, places }
}

// Fails if anything has been made, changed or removed since the last look.
pub fn Watch.check(edit self) {
  claim never uses files except [files.read]
  claim every end: Text { @covers(end) == (old self).covers(end) }
  claim if succeeds {
    every end, place in old @places {
      any look(at, _) returned now {
        at == end and has_no_new_output(place.last_seen.entries, now.entries)
      }
    }
  }

  for end, edit place in @places {
    now = look(end, @scratch)
    if first_change(place.last_seen, now) is some(path) {
      fail Problem {
        message: "the link {excerpt.quote_name(place.link)} leads out of the source, where {excerpt.quote_name(path)} changed during the run. Nothing there is compared, so replace the link with a real file or folder, or name the outputs with --only",
      }
    }

    // A pipe that comes in one build and goes in the next explains its folder's stamp each time.
    place.last_seen = now
  }
}

// Lists `end` and all below it, without following links.
fn look(end: Str, scratch: Str) -> View {
  var view = View {}
  if links.names(end).first() is some("proc" | "sys") { return view }

  place = system.any_path(end)
  found = if_visible(() => file_details.metadata(place, false)) else return view
  if is_watched(found.kind) { view.entries[end] = Entry.of(found) }
  if found.kind != :folder { return view }

  top = if_visible(() => some(io.Folder.open_to_read(place))) else return view
  var pending: List<Text> = [""]
  while pending.pop() is some(below) {
    names = if_visible(() => some(top.list_names(below))) else continue
    folder = if below.is_empty() { Text(end) } else { "{end}/{below}" }
    view.unwatched[folder] = []
    for name in names {
      path = "{folder}/{name}"
      if path == scratch { continue }
      inner = tree.join(below, name)
      entry = Entry.of(if_visible(() => file_details.metadata_in(top, inner)) else continue)
      if entry.kind == :folder { pending.push(inner) }
      if is_watched(entry.kind) {
        view.entries[path] = entry
      } else {
        view.unwatched[folder].push(entry.stamp)
      }
    }
  }

  view
}

fn is_watched(kind: FileKind) -> Bool { kind is :file | :folder | :link }

// Returns none if we may not look, or if nothing is there, as when a name is too long to exist.
fn if_visible<T: Owned>(get: fn() -> T? fails io.Error) -> T? {
  get() catch io.Error { reason: :denied | :missing | :invalid, .. } { none }
}

// Returns the path of something that was made, changed or removed between two views.
fn first_change(was: View, now: View) -> Text? {
  claim if result is none { has_no_new_output(was.entries, now.entries) }

  // A folder's stamp also moves for what we don't watch in it, or can't see.
  var excused = Set<Text>()
  for path, entry in now.entries {
    // No file or link is ever excused.
    invariant every folder in excused {
      was.entries.get(folder)?.kind == :folder and now.entries.get(folder)?.kind == :folder
    }

    if entry.kind != :folder or was.entries.get(path)?.kind != :folder { continue }
    unwatched = was.unwatched.get(path)
    if unwatched is none or unwatched != now.unwatched.get(path) { excused.add(path) }
  }

  tree.first_change(was.entries, now.entries, excused)
}

// Nothing came or went, no mode changed, and no file or link was written to.
spec fn has_no_new_output(before: Tree, after: Tree) -> Bool {
  (every path, _ in before { after.has(path) }) and every path, now in after {
    before.get(path) is some(was)
      and was.mode == now.mode
      and (was.stamp == now.stamp or (was.kind == :folder and now.kind == :folder))
  }
}
