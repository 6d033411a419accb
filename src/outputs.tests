import system { FileKind, FileTime }

fn entry(kind: FileKind, inode: Int = 1) -> Entry {
  time = FileTime.from_seconds(0)
  Entry { kind, mode: 0o644, stamp: tree.Stamp { inode, size: 0, modified: time, changed: time } }
}

fn link_to(target: Str, inode: Int = 1) -> Entry { Entry { ..entry(:link, inode), target } }

fn sample_build() -> Tree {
  Map.of_pairs([
    ("", entry(:folder)),
    ("app", entry(:folder)),
    ("app/out", entry(:file)),
    ("app/latest", entry(:link)),
  ])
}

const holder = "/work/b"

// What `given` selects, if the build wrote all of `built`.
fn settled(given: [Text], built: Tree, to_ignore: [Text] = []) -> Outputs {
  Selection.new("app", given, to_ignore).settle(holder, Tree(), built)
}

test "compares presence, kind, contents, mode and link target, but not times or inodes" {
  everything = settled([], sample_build())
  var later = sample_build()
  later["app/out"] = entry(:file, inode: 2)
  expect everything.compare(sample_build(), later, holder) == []

  later["app/out"] = Entry { ..entry(:file), mode: 0o755, digest: [1; 32] }
  later["app/latest"] = Entry { ..entry(:link), target: "v2" }
  later["app.deb"] = entry(:file)
  expected: List<(Text, Aspect)> = [
    ("app/out", :contents),
    ("app/out", :mode),
    ("app/latest", :target),
    ("app.deb", :kind),
  ]
  expect everything.compare(sample_build(), later, holder) == expected
  expect everything.compare(later, sample_build(), holder) == expected
  expect settled(["../app.deb"], later).compare(later, sample_build(), holder) == expected[3..]
  expect differing_aspects(entry(:file), entry(:link)) == [:kind]
}

test "a selection covers whole names, however they're spelled" {
  selection = settled([each("out", "./out/", "lib/../out", "../app/out")], sample_build())
  expect selection.has("app/out") and selection.has("app/out/a")
  expect not selection.has("app/output") and not selection.has("app")
  expect Selection.new("app", [each("/out", "../../out")]) fails Problem { .. }
  expect settled(["lib/../../../out"], sample_build()) fails Problem { .. }
}

test "paths are shown from the copy's top" {
  expect ["app", "app/out", "app.deb"].map(path => Selection.new("app", []).display(path))
    == [".", "out", "../app.deb"]
}

test "a build has to write something at each selected path" {
  copied: Tree = Map.of_pairs([
    ("", entry(:folder)),
    ("out", entry(:file)),
    ("latest", entry(:link)),
    ("old", entry(:file)),
  ])
  var built = sample_build()
  built["app/old"] = entry(:file)
  built["app/latest"] = link_to("old")
  built["app"] = entry(:folder, inode: 2)
  expect Selection.new("app", []).settle(holder, copied, built) fails Problem { .. }

  built["app/out"] = entry(:file, inode: 2)
  _ = Selection.new("app", []).settle(holder, copied, built)
  expect Selection.new("app", ["out", each("latest", "typo")])
    .settle(holder, copied, built) fails Problem { .. }
}

test "it's enough to write a link on the way, or something where the path ends" {
  copied: Tree =
    Map.of_pairs([("", entry(:folder)), ("out", entry(:file)), ("latest", link_to("out"))])
  var built = sample_build()
  built["app/latest"] = link_to("out")
  selection = Selection.new("app", ["latest"])
  expect selection.settle(holder, copied, built) fails Problem {
    message: "the build wrote nothing at latest, so there's nothing to compare. Is the source already built?",
  }

  built[each("app/latest", "app/out")].stamp.inode = 2
  expect selection.settle(holder, copied, built) succeeds
}

test "the first build settles where a path leads" {
  var first = sample_build()
  first["app/latest"] = link_to("out")
  first["app/other"] = entry(:file)
  var later = copy first
  later["app/latest"] = link_to(each("other", "gone", "latest"))
  later["app/other"].digest = [1; 32]
  expect settled(["latest"], first).compare(first, later, holder) == [("app/latest", :target)]
}

test "a path that leads elsewhere differs, even if its links read the same" {
  var first = sample_build()
  first["app/latest"] = link_to("lib/../out")
  for folder in ["app/lib", "app/old", "app/old/lib"] { first[folder] = entry(:folder) }
  first["app/old/out"] = entry(:file)
  var later = copy first
  later["app/lib"] = link_to("old/lib")
  expect settled(["latest", "./latest"], first).compare(first, later, holder)
    == [("app/latest", :target)]
  expect settled(["lib/../out"], first).compare(first, later, holder) == [("app/lib", :kind)]
}

test "whatever is at an ignored path is left out, even whether it's there" {
  var later = sample_build()
  later["app/out"] = each(entry(:folder), link_to("a"), Entry { ..entry(:file), mode: 0o755 })
  for path in ["app/out.txt", "app/out/a", "app/tmp", "app/tmp/a", "build.log"] {
    later[path] = entry(:file)
  }

  to_ignore: List<Text> = ["out", "tmp", "../build.log", "none"]
  expect settled([], sample_build(), to_ignore).compare(sample_build(), later, holder)
    == [("app/out.txt", :kind)]
  expect settled([], later, to_ignore).compare(later, sample_build(), holder)
    == [("app/out.txt", :kind)]
}

test "an ignored path follows no link, and leaves the folders above it in" {
  var first = sample_build()
  first["app/latest"] = link_to("out")
  var later = copy first
  later["app/out"].digest = [1; 32]
  later["app/logs"] = entry(:folder)
  later["app/logs/a"] = entry(:file)
  expect settled([], first, ["latest", "logs/a"]).compare(first, later, holder)
    == [("app/out", :contents), ("app/logs", :kind)]
}

test "what's ignored doesn't count as compared or as written" {
  copied: Tree = Map.of_pairs([("", entry(:folder)), ("latest", entry(:link))])
  selection = Selection.new("app", [], ["latest"])
  chosen = selection.settle(holder, copied, sample_build())
  expect selection.tally(chosen, copied, sample_build())
    == Tally { compared: 1, written: ["app/out"] }

  expect Selection.new("app", [], ["latest", "./out"])
    .settle(holder, copied, sample_build()) fails Problem {
      message: "the build wrote nothing in its copy of the source but what's left out by --ignore ./out, so there's nothing to compare. Is the source already built?",
    }
}

test "an --only path that's wholly ignored is trouble" {
  path = each(".", "out")
  var built = sample_build()
  built["app.deb"] = entry(:file)
  expect settled(["../app.deb", "out"], built, [path]) fails Problem {
    message: "the build wrote nothing at out but what's left out by --ignore {path}, so there's nothing to compare. Is the source already built?",
  }
}
