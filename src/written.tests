import ./listings { entry, holder, link_to, sample_build }

// Fails if the first build is refused.
fn judge(selection: Selection, copied: Tree, built: Tree) -> Tally {
  chosen = Outputs.settle(selection, holder, built)
  check(selection, chosen, copied, built)
  tally(selection, chosen, copied, built)
}

test "a build has to write something at each selected path" {
  copied: Tree = Map.of_pairs([
    ("", entry(:folder)),
    ("out", entry(:file)),
    ("latest", entry(:link)),
    ("old", entry(:file)),
  ])
  var built = sample_build()
  built["app/old"] = entry(:file)
  built["app/latest"] = link_to("old")
  built["app"] = entry(:folder, inode: 2)
  expect judge(Selection.new("app", []), copied, built) fails Problem { .. }

  built["app/out"] = entry(:file, inode: 2)
  _ = judge(Selection.new("app", []), copied, built)
  selection = Selection.new("app", ["out", each("latest", "typo")])
  expect judge(selection, copied, built) fails Problem { .. }
}

test "it's enough to write a link on the way, or something where the path ends" {
  copied: Tree =
    Map.of_pairs([("", entry(:folder)), ("out", entry(:file)), ("latest", link_to("out"))])
  var built = sample_build()
  built["app/latest"] = link_to("out")
  selection = Selection.new("app", ["latest"])
  expect judge(selection, copied, built) fails Problem {
    message: "the build wrote nothing at latest, so there's nothing to compare. Is the source already built?",
  }

  built[each("app/latest", "app/out")].stamp.inode = 2
  expect judge(selection, copied, built) succeeds
}

test "what's ignored doesn't count as compared or as written" {
  copied: Tree = Map.of_pairs([("", entry(:folder)), ("latest", entry(:link))])
  selection = Selection.new("app", [], ["latest"])
  expect judge(selection, copied, sample_build()) == Tally { compared: 1, written: ["app/out"] }

  ignoring_both = Selection.new("app", [], ["latest", "./out"])
  expect judge(ignoring_both, copied, sample_build()) fails Problem {
    message: "the build wrote nothing in its copy of the source but what's left out by --ignore ./out, so there's nothing to compare. Is the source already built?",
  }
}

test "an --only path that's wholly ignored is trouble" {
  path = each(".", "out")
  var built = sample_build()
  built["app.deb"] = entry(:file)
  expect judge(Selection.new("app", ["../app.deb", "out"], [path]), Tree(), built) fails Problem {
    message: "the build wrote nothing at out but what's left out by --ignore {path}, so there's nothing to compare. Is the source already built?",
  }
}

test "a path that ends at the holder is named as the whole copy is" {
  selection = Selection.new("app", [".."])
  built: Tree = Map.of_pairs([("", entry(:folder))])
  expect judge(selection, Tree(), built) fails Problem {
    message: "the build wrote nothing in its copy of the source, so there's nothing to compare. Is the source already built?",
  }
}
