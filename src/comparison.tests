import ./listings { entry, holder, link_to, sample_build, settled }
import ./tree { Entry }

test "compares presence, kind, contents, mode and link target, but not times or inodes" {
  everything = settled([], sample_build())
  var later = sample_build()
  later["app/out"] = entry(:file, inode: 2)
  expect compare(everything, sample_build(), later, holder).found == []

  later["app/out"] = Entry { ..entry(:file), mode: 0o755, digest: [1; 32] }
  later["app/latest"] = Entry { ..entry(:link), target: "v2" }
  later["app.deb"] = entry(:file)
  expected: List<(Text, Aspect)> = [
    ("app/out", :contents),
    ("app/out", :mode),
    ("app/latest", :target),
    ("app.deb", :kind),
  ]
  expect compare(everything, sample_build(), later, holder).found == expected
  expect compare(everything, later, sample_build(), holder).found == expected
  expect compare(settled(["../app.deb"], later), later, sample_build(), holder).found
    == expected[3..]
  expect differing_aspects(entry(:file), entry(:link)) == [:kind]
}

test "the first build settles where a path leads" {
  var first = sample_build()
  first["app/latest"] = link_to("out")
  first["app/other"] = entry(:file)
  var later = copy first
  later["app/latest"] = link_to(each("other", "gone", "latest"))
  later["app/other"].digest = [1; 32]
  expect compare(settled(["latest"], first), first, later, holder).found
    == [("app/latest", :target)]
}

test "a path that leads elsewhere differs, even if its links read the same" {
  var first = sample_build()
  first["app/latest"] = link_to("lib/../out")
  for folder in ["app/lib", "app/old", "app/old/lib"] { first[folder] = entry(:folder) }
  first["app/old/out"] = entry(:file)
  var later = copy first
  later["app/lib"] = link_to("old/lib")
  expect compare(settled(["latest", "./latest"], first), first, later, holder).found
    == [("app/latest", :target)]
  expect compare(settled(["lib/../out"], first), first, later, holder).found == [("app/lib", :kind)]
}

test "whatever is at an ignored path is left out, even whether it's there" {
  var later = sample_build()
  later["app/out"] = each(entry(:folder), link_to("a"), Entry { ..entry(:file), mode: 0o755 })
  for path in ["app/out.txt", "app/out/a", "app/tmp", "app/tmp/a", "build.log"] {
    later[path] = entry(:file)
  }

  to_ignore: List<Text> = ["out", "tmp", "../build.log", "none"]
  expect compare(settled([], sample_build(), to_ignore), sample_build(), later, holder).found
    == [("app/out.txt", :kind)]
  expect compare(settled([], later, to_ignore), later, sample_build(), holder).found
    == [("app/out.txt", :kind)]
}

test "an ignored path follows no link, and leaves the folders above it in" {
  var first = sample_build()
  first["app/latest"] = link_to("out")
  var later = copy first
  later["app/out"].digest = [1; 32]
  later["app/logs"] = entry(:folder)
  later["app/logs/a"] = entry(:file)
  expect compare(settled([], first, ["latest", "logs/a"]), first, later, holder).found
    == [("app/out", :contents), ("app/logs", :kind)]
}
