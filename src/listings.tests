// Made-up listings of what a build left.
import system { FileKind, FileTime }
import ./outputs { Outputs }
import ./selection { Selection }
import ./tree { Entry, Stamp, Tree }

pub fn entry(kind: FileKind, inode: Int = 1) -> Entry {
  time = FileTime.from_seconds(0)
  Entry { kind, mode: 0o644, stamp: Stamp { inode, size: 0, modified: time, changed: time } }
}

pub fn link_to(target: Str, inode: Int = 1) -> Entry { Entry { ..entry(:link, inode), target } }

pub fn sample_build() -> Tree {
  Map.of_pairs([
    ("", entry(:folder)),
    ("app", entry(:folder)),
    ("app/out", entry(:file)),
    ("app/latest", entry(:link)),
  ])
}

pub const holder = "/work/b"

// What `given` selects in a first build that left `built`.
pub fn settled(given: [Text], built: Tree, to_ignore: [Text] = []) -> Outputs {
  Outputs.settle(Selection.new("app", given, to_ignore), holder, built)
}
