import system { FakeDisk }
import unix { FileControl }

with Fs, Disk, FileInfo, FileControl = FakeDisk.new()

// Follows `path` in a copy that has real/sub/, real/x and the links in `made`.
fn followed(path: Str, made: [(Str, Str)]) -> Route {
  io.make_folders("/work/b/app/real/sub")
  io.save("/work/b/app/real/x", "")
  top = io.Folder.open_to_edit("/work/b/app")
  for (name, target) in made {
    expect FileControl.any_link_in(target, top.handle, name) == :done
  }

  follow("app/{path}", "/work/b", tree.list_as_is(io.Folder.open_to_read("/work/b")))
}

test "a path with no link ends where it's spelled, whether or not anything is there" {
  expect followed(each("out", "./out/", "lib/../out", "real/x/../../out", "../app/out"), [])
    == Route { links: [], end: :at("app/out") }
}

test "a path with no link can't climb out, even to come back" {
  expect followed("real/../../../b/app", []) == Route { links: [], end: :outside }
}

test "each link on the way is listed, and .. leaves the folder that a link led to" {
  expect followed("dist/../x", [("dist", "next/"), ("next", "./real//sub")])
    == Route { links: ["app/dist", "app/next"], end: :at("app/real/x") }
}

test "a link may leave and come back" {
  io.make_folders("/work")
  file_details.make_symlink("/work", "/alias")
  target = each("/work/b/app/real", "/alias/b/app/real", "../../b/app/real", "/../work/b/app/real")
  expect followed("dist", [("dist", target)]) == Route { links: ["app/dist"], end: :at("app/real") }
}

test "a link leads to nothing if the system couldn't follow it" {
  target = each("gone", "gone/../real", "real/x/", "real/x/..", "/gone/../work/b/app")
  expect followed("dist", [("dist", target)]).end == :nothing
}

test "a link to a place that can't be looked at leads to nothing, and isn't an error" {
  io.make_folders("/locked/in")
  file_details.set_metadata(io.Folder.open_to_edit("/locked"), "", mode: 0)
  target = each(Text("/locked/in"), "/{"n".repeat(300)}")
  expect followed("dist", [("dist", target)]).end == :nothing
}

test "a path leads to nothing if what follows its link is missing" {
  expect followed("dist/typo", [("dist", "real")]).end == :nothing
}

test "a link may lead outside, even to a name that begins like the holder's" {
  io.make_folders("/work/b2")
  expect followed("dist", [("dist", each("/", "../..", "/work/b2"))]).end == :outside
}

test "as on Linux, a path can have 40 links and no more" {
  count = each(40, 41)
  chain =
    List.filled_by(count, at => ("{at}", if at == count - 1 { Text("real") } else { "{at + 1}" }))
  route = followed("0", chain.map(pair => (pair.0[..], pair.1[..])))
  expect route.end == if count == 40 { End.at("app/real") } else { :endless }
}
