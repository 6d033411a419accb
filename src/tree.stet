// Reads what's in a folder: each entry's kind, mode, times, link target and contents.
import file_details
import io
import sha256 { Sha256 }
import system { FileKind, FileTime }
import unix { FileInfo, Metadata }

pub type Digest = [u8; 32]

// One of these moves whenever an entry is written to or replaced, even with the same bytes.
pub data Stamp { inode: Int, size: Int, modified: FileTime, changed: FileTime }

pub data Entry {
  kind: FileKind,
  mode: Int,
  stamp: Stamp,
  target: Text = "",         // of a link
  listing: List<Text> = [],  // a folder's names, in the order that the file system gives them
  digest: Digest? = none,    // of a file's contents, once they've been read
}

// Returns an entry with just what its metadata says.
pub fn Entry.of(metadata: Metadata) -> Entry {
  Metadata { kind, mode, inode, size, modified, changed, .. } = metadata
  Entry { kind, mode, stamp: Stamp { inode, size, modified, changed } }
}

// Entries by their paths, in which "" is the top. A folder comes before what's in it.
pub type Tree = Map<Text, Entry>

pub fn join(folder: Str, name: Str) -> Text {
  if folder.is_empty() { name } else { "{folder}/{name}" }
}

// Whether `path` is `root` or is in it. The top isn't below itself.
pub fn is_below(path: Str, root: Str) -> Bool {
  if root.is_empty() { return not path.is_empty() }
  rest = path.strip_prefix(root) else return false
  rest.is_empty() or rest.starts_with("/")
}

// Lists everything in `top` without following links or reading files. `before_entering` is called
// with each folder's path and mode, once that mode has been recorded.
pub fn list<E>(top: io.Folder, before_entering: fn(Str, Int) fails E | io.Error) -> Tree {
  var tree = Tree(), pending: List<Text> = [""]
  while pending.pop() is some(path) {
    var entry = describe(top, path)
    if entry.kind == :folder {
      before_entering(path, entry.mode)
      entry.listing = if path.is_empty() { listing(top) } else { listing(top.subfolder(path)) }
      for name in entry.listing.sorted().reversed() { pending.push(join(path, name)) }
    }

    tree[path] = entry
  }

  tree
}

// Lists a folder that mustn't be changed in any way.
pub fn list_as_is(top: io.Folder) -> Tree {
  claim never uses files except [files.read]

  list(top, (_, _) => {})
}

fn describe(top: io.Folder, path: Str) -> Entry {
  metadata = if path.is_empty() {
    file_details.metadata_of(top)
  } else {
    file_details.metadata_in(top, path) else fail top.error(path, :missing)
  }

  var entry = Entry.of(metadata)
  if entry.kind == :link {
    entry.target = system.decode_file_name(file_details.link_target_in(top, path))
  }

  entry
}

// `io.Folder.list` won't do, because it sorts the names.
fn listing(folder: io.Folder) -> List<Text> {
  match FileInfo.read_folder(folder.handle) {
    :ok(entries) => entries.map(entry => entry.text())
    :failed(reason) => fail folder.error("", reason)
  }
}

// Hashes the pieces that `read_pieces` passes to its argument.
pub fn digest_of(read_pieces: fn(fn([u8])) fails io.Error) -> Digest {
  var hash = Sha256.new()
  read_pieces(piece => hash.add(piece))
  hash.digest()
}

pub spec fn is_unchanged(before: Tree, after: Tree, excused: Set<Text>) -> Bool {
  (every path, _ in before { after.has(path) }) and every path, entry in after {
    before.get(path) is some(earlier)
      and (earlier.stamp == entry.stamp or excused.has(path))
      and earlier.mode == entry.mode
  }
}

// Returns the path of an entry that was added, removed or written to between two listings. The
// stamps of the paths in `excused` may have moved.
pub fn first_change(before: Tree, after: Tree, excused: Set<Text> = Set()) -> Text? {
  claim (result is none) == is_unchanged(before, after, excused)

  // A folder's stamp moves with its entries, and an entry is the more useful one to name.
  var touched_folder: Text? = none
  for path, entry in after {
    earlier = before.get(path) else return path
    has_moved = earlier.stamp != entry.stamp and not excused.has(path)
    if not has_moved and earlier.mode == entry.mode { continue }
    if entry.kind != :folder { return path }
    touched_folder = path
  }

  for path, _ in before {
    if not after.has(path) { return path }
  }

  touched_folder
}
