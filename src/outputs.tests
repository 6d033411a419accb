import system { FileTime }

fn entry(kind: FileKind, inode: Int = 1) -> Entry {
  time = FileTime.from_seconds(0)
  Entry { kind, mode: 0o644, stamp: tree.Stamp { inode, size: 0, modified: time, changed: time } }
}

fn sample_build() -> Tree {
  Map.of_pairs([
    ("", entry(:folder)),
    ("app", entry(:folder)),
    ("app/out", entry(:file)),
    ("app/latest", entry(:link)),
  ])
}

test "compares presence, kind, contents, mode and link target, but not times or inodes" {
  everything = Selection.new("app", [])
  var later = sample_build()
  later["app/out"] = entry(:file, inode: 2)
  expect everything.compare(sample_build(), later) == []

  later["app/out"] = Entry { ..entry(:file), mode: 0o755, digest: [1; 32] }
  later["app/latest"] = Entry { ..entry(:link), target: "v2" }
  later["app.deb"] = entry(:file)
  expected: List<(Text, Aspect)> = [
    ("app/out", :contents),
    ("app/out", :mode),
    ("app/latest", :target),
    ("app.deb", :kind),
  ]
  expect everything.compare(sample_build(), later) == expected
  expect everything.compare(later, sample_build()) == expected
  expect Selection.new("app", ["../app.deb"]).compare(sample_build(), later) == expected[3..]
  expect differing_aspects(entry(:file), entry(:link)) == [:kind]
}

test "a selection covers whole names, however they're spelled" {
  selection = Selection.new("app", [each("out", "./out/", "lib/../out", "../app/out")])
  expect selection.has("app/out") and selection.has("app/out/a")
  expect not selection.has("app/output") and not selection.has("app")
  expect Selection.new("app", [each("/out", "../../out")]) fails Problem { .. }
}

test "paths are shown from the copy's top" {
  expect ["app", "app/out", "app.deb"].map(path => Selection.new("app", []).display(path))
    == [".", "out", "../app.deb"]
}

test "a build has to write something at each selected path" {
  copied: Tree =
    Map.of_pairs([("", entry(:folder)), ("out", entry(:file)), ("latest", entry(:link))])
  var built = sample_build()
  built["app"] = entry(:folder, inode: 2)
  expect Selection.new("app", []).check_written(copied, built) fails Problem { .. }

  built["app/out"] = entry(:file, inode: 2)
  Selection.new("app", []).check_written(copied, built)
  expect Selection.new("app", ["out", each("latest", "typo")])
    .check_written(copied, built) fails Problem { .. }
}
