// The private folder in which builds run. This is the only module that changes any file.
//
//     work/b/NAME   the copy that's being built. A longer name for b makes the path longer.
//     work/tmp      that build's TMPDIR
//     first, second what b held after a build that's being kept
//
// Builds run at the same path unless the path is what's being varied.
import codec
import file_details
import io
import system { FileTime }
import unix { FileControl }
import ./conditions { Changes }
import ./problem { Problem }
import ./source { Source, is_copied }
import ./span { Span }
import ./times { Shift }
import ./tree { Tree }

pub const path_padding = 65

const temp = "work/tmp"

pub type Scratch {
  root: io.Folder,
  pub readonly path: Text,         // real and absolute
  pub readonly time_shift: Shift,  // for a copy whose timestamps are varied
}

pub fn Scratch.create(place: Path, source: Source, now: FileTime) -> Scratch {
  claim before file_details.make_folder(_, _, _) { io.is_within returned false }

  if io.is_within(place, system.any_path(source.path)) {
    fail Problem {
      message: "the scratch folder {place} is inside the source. Name another with --scratch",
    }
  }

  name = "whydiffer-{codec.hex(Random.bytes(6))}"
  path = "{io.real_path(place).trim_suffix("/")}/{name}"
  file_details.make_folder("{place}/{name}", 0o700, durable: false)
  root = io.Folder.open_to_edit("{place}/{name}")
  Scratch { root, path, time_shift: Shift.choose(source.entries, now) }
}

// The folder that holds the copy, and whatever the build puts beside it.
fn holder(changes: Changes) -> Text {
  if changes.path { "work/b{"_".repeat(path_padding)}" } else { "work/b" }
}

pub fn Scratch.holder_path(self, changes: Changes) -> Text { "{@path}/{holder(changes)}" }

pub fn Scratch.copy_path(self, source: Source, changes: Changes) -> Text {
  "{@holder_path(changes)}/{source.name}"
}

pub fn Scratch.temp_path(self) -> Text { "{@path}/{temp}" }

// Clears away the last build and makes a fresh copy. Returns what the file system shows for it.
pub fn Scratch.make_copy(self, source: Source, changes: Changes) -> Tree {
  @remove_tree("work")
  top = "{holder(changes)}/{source.name}"
  @root.make_folders(temp, durable: false)
  @root.make_folders(top, durable: false)
  folder = @root.subfolder(top)

  paths = creation_order(source.entries, changes.order)
  for path in paths[1..] { create_entry(source, path, folder) }

  // Filling a folder changes its time, and its mode may forbid that, so contents come first.
  for _, path in reverse paths {
    entry = source.entries[path]
    time = if changes.timestamps {
      @time_shift.apply(entry.stamp.modified)
    } else {
      entry.stamp.modified
    }

    mode = if entry.kind == :link { none } else { some(entry.mode) }
    file_details.set_metadata(folder, path, mode: mode, modified: time, accessed: time)
  }

  tree.list_as_is(folder)
}

// Returns the paths to create, starting with the top. Each folder's names are in sorted order, or
// in the reverse of that.
fn creation_order(entries: Tree, is_reversed: Bool) -> List<Text> {
  var paths = List<Text>(), pending: List<Text> = [""]
  while pending.pop() is some(path) {
    entry = entries[path]
    if not is_copied(entry) { continue }
    var names = entry.listing.sorted()
    if not is_reversed { names.reverse() }  // The last to be pushed is the first to be created.
    for name in names { pending.push(tree.join(path, name)) }
    paths.push(path)
  }

  paths
}

fn create_entry(source: Source, path: Str, folder: io.Folder) {
  entry = source.entries[path]
  match entry.kind {
    :folder => folder.make_folders(path, mode: 0o700, durable: false)
    :link => folder.with_parent(path, (parent, name) => {
      target = system.raw_name_bytes(source.redirected.get(path) else entry.target)
      made = FileControl.any_link_in(target, parent.handle, system.raw_name_bytes(name))
      if made is :failed(reason) { fail reason }
    })
    else => {
      file = folder.create_new(path, replacing: none, mode: 0o600)
      source.folder.open(path).read_with(piece => file.add(piece))
      file.close()
    }
  }
}

// Returns the mode that a new folder gets now. A default ACL can make that ignore the umask.
pub fn Scratch.probe_umask(self) -> Int {
  probe = "{temp}/probe"
  @root.make_folders(probe, mode: 0o777, durable: false)
  mode = file_details.metadata_of(@root.subfolder(probe)).mode
  @root.remove(probe, durable: false)
  mode
}

// A build may remove, replace or lock the folders above its copy. This makes them usable again, so
// that whatever it lost shows as missing.
pub fn Scratch.reclaim(self, changes: Changes) {
  for path in [Text("work"), holder(changes)] {
    if file_details.metadata_in(@root, path) is some(found) and found.kind == :folder {
      file_details.set_metadata(@root, path, mode: found.mode | 0o700)
    } else {
      @root.remove(path, durable: false)
      @root.make_folders(path, durable: false)
    }
  }
}

// What a build left in its copy and beside it.
pub data Built { folder: io.Folder, entries: Tree }

// Entries have the modes that the build gave them, though any that would keep us out is then opened
// up, here or by `read_digests`.
pub fn Scratch.list_built(self, changes: Changes) -> Built {
  folder = @root.subfolder(holder(changes))
  entries = list_unlocking(folder)
  Built { folder, entries }
}

pub fn Built.read_digests(edit self, is_wanted: fn(Str) -> Bool) {
  claim if succeeds {
    every path, entry in @entries {
      if entry.kind == :file and is_wanted(path) { entry.digest is not none }
    }
  }

  for path, edit entry in @entries {
    if entry.kind != :file or not is_wanted(path) { continue }
    file = @folder.open(path) catch io.Error { reason: :denied, .. } {
      file_details.set_metadata(@folder, path, mode: entry.mode | 0o400)
      @folder.open(path)
    }

    entry.digest = tree.digest_of(add => file.read_with(add))
  }
}

fn list_unlocking(folder: io.Folder) -> Tree {
  tree.list(folder, (path, mode) => {
    if (mode & 0o500) != 0o500 { file_details.set_metadata(folder, path, mode: mode | 0o500) }
  })
}

// Moves the last build out of the next one's way. Folders that are open there stay valid.
pub fn Scratch.keep_as(self, changes: Changes, name: Str) {
  @root.rename(holder(changes), name, durable: false)
}

// Holds what's unpacked from archives, end to end. Its file has no name, so an archive has no say
// in where anything is written, and it's gone once it's dropped.
pub type Spool { file: io.File }

pub data NoRoom {}

pub fn Scratch.new_spool(self) -> Spool { Spool.new(@root) }

pub fn Spool.new(folder: io.Folder) -> Spool {
  name = "unpacked-{codec.hex(Random.bytes(6))}"
  file = needing_room(() => folder.create_new(name, replacing: none, mode: 0o600))
  folder.remove(name, durable: false)
  Spool { file }
}

pub fn Spool.size(self) -> Size { @file.size() }

pub fn Spool.add(self, bytes: [u8]) {
  if bytes.all(byte => byte == 0) { return @add_zeros(bytes.size) }
  needing_room(() => @file.add(bytes))
}

// These take up no room.
pub fn Spool.add_zeros(self, count: Size) { needing_room(() => @file.resize(@size() + count)) }

// Returns all that has been added since the spool had the size `start`.
pub fn Spool.since(self, start: Size) -> Span {
  whole = Span.of(@file)
  whole.part(start, whole.size - start) else fail @file.error(:changed)
}

fn needing_room<T: Owned>(write: fn() -> T fails io.Error) -> T {
  write() catch io.Error { reason: :full | :too_large, .. } { fail NoRoom {} }
}

fn Scratch.remove_tree(self, path: Str) {
  @root.remove_tree(path, durable: false) catch io.Error { reason: :denied, .. } {
    // Some builds leave read-only folders, as Go's module cache does.
    folder = @root.subfolder(path)
    _ = tree.list(folder, (below, _) => file_details.set_metadata(folder, below, mode: 0o700))
    @root.remove_tree(path, durable: false)
  }
}

pub fn Scratch.remove(self) {
  for name in @root.list_names() { @remove_tree(name) }
  io.remove(system.any_path(@path), durable: false)
}
