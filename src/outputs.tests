import ./listings { entry, holder, link_to, sample_build, settled }
import ./tree { Entry }

test "compares presence, kind, contents, mode and link target, but not times or inodes" {
  everything = settled([], sample_build())
  var later = sample_build()
  later["app/out"] = entry(:file, inode: 2)
  expect everything.compare(sample_build(), later, holder) == []

  later["app/out"] = Entry { ..entry(:file), mode: 0o755, digest: [1; 32] }
  later["app/latest"] = Entry { ..entry(:link), target: "v2" }
  later["app.deb"] = entry(:file)
  expected: List<(Text, Aspect)> = [
    ("app/out", :contents),
    ("app/out", :mode),
    ("app/latest", :target),
    ("app.deb", :kind),
  ]
  expect everything.compare(sample_build(), later, holder) == expected
  expect everything.compare(later, sample_build(), holder) == expected
  expect settled(["../app.deb"], later).compare(later, sample_build(), holder) == expected[3..]
  expect differing_aspects(entry(:file), entry(:link)) == [:kind]
}

test "a selection covers whole names, however they're spelled" {
  selection = settled([each("out", "./out/", "lib/../out", "../app/out")], sample_build())
  expect selection.has("app/out") and selection.has("app/out/a")
  expect not selection.has("app/output") and not selection.has("app")
  expect settled(["lib/../../../out"], sample_build()) fails Problem { .. }
}

test "the first build settles where a path leads" {
  var first = sample_build()
  first["app/latest"] = link_to("out")
  first["app/other"] = entry(:file)
  var later = copy first
  later["app/latest"] = link_to(each("other", "gone", "latest"))
  later["app/other"].digest = [1; 32]
  expect settled(["latest"], first).compare(first, later, holder) == [("app/latest", :target)]
}

test "a path that leads elsewhere differs, even if its links read the same" {
  var first = sample_build()
  first["app/latest"] = link_to("lib/../out")
  for folder in ["app/lib", "app/old", "app/old/lib"] { first[folder] = entry(:folder) }
  first["app/old/out"] = entry(:file)
  var later = copy first
  later["app/lib"] = link_to("old/lib")
  expect settled(["latest", "./latest"], first).compare(first, later, holder)
    == [("app/latest", :target)]
  expect settled(["lib/../out"], first).compare(first, later, holder) == [("app/lib", :kind)]
}

test "whatever is at an ignored path is left out, even whether it's there" {
  var later = sample_build()
  later["app/out"] = each(entry(:folder), link_to("a"), Entry { ..entry(:file), mode: 0o755 })
  for path in ["app/out.txt", "app/out/a", "app/tmp", "app/tmp/a", "build.log"] {
    later[path] = entry(:file)
  }

  to_ignore: List<Text> = ["out", "tmp", "../build.log", "none"]
  expect settled([], sample_build(), to_ignore).compare(sample_build(), later, holder)
    == [("app/out.txt", :kind)]
  expect settled([], later, to_ignore).compare(later, sample_build(), holder)
    == [("app/out.txt", :kind)]
}

test "an ignored path follows no link, and leaves the folders above it in" {
  var first = sample_build()
  first["app/latest"] = link_to("out")
  var later = copy first
  later["app/out"].digest = [1; 32]
  later["app/logs"] = entry(:folder)
  later["app/logs/a"] = entry(:file)
  expect settled([], first, ["latest", "logs/a"]).compare(first, later, holder)
    == [("app/out", :contents), ("app/logs", :kind)]
}
