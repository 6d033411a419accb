const other_links: Map<Text, Text> = Map.of_pairs([
  ("/alias", "home/src"),
  ("/opt/back", "/home/src/a"),
  ("/opt/loop", "loop"),
  ("/home/src/lib/here", "."),
  ("/home/src/cc", "/usr/bin/cc"),
])

// Plans the link /home/src/lib/link.
fn planned(target: Str) -> Plan {
  plan("/home/src", "lib/link", target, path => copy other_links.get(path))
}

test "a link that stays inside, or has an absolute target elsewhere, is kept" {
  expect planned(
    each("a", "./a/", "..", "../cc", "here/../a", "/usr/bin", "/home/src2/a", "/opt/loop")
  ) == :keep
}

test "a link that leaves and comes back to the source leads to the copy" {
  target = each(
    "/home/src/a",
    "//home/./src/a/",
    "/alias/a",
    "/opt/back",
    "../../src/a",
    "here/../../src/a",
    "../../../../../home/src/a",
  )
  expect planned(target) == :redirect("../a")
  expect planned("/home/src") == :redirect("..")
  expect plan("/home/src", "link", "/home/src", _ => none) == :redirect(".")
}

test "a relative link that climbs out still leads to the same place" {
  expect planned("../../vendor/zlib") == :redirect("/home/vendor/zlib")
}

test "a link to a folder above the source is refused" {
  expect planned(each("/", "/home", "../..", "/alias/..")) == :refuse
}
