// Follows a path through what a build left, to find the links on the way and where it ends.
//
// Paths here start at the folder that holds the copy, unless they're said to be absolute.
import file_details
import io
import system
import ./links
import ./tree { Tree }

pub type End =
  | at(Text)  // It exists, unless the path met no link.
  | nothing
  | endless
  | outside

// `links` has those that are in the holder, in the order that they were followed.
pub data Route { links: List<Text>, end: End }

type Found = missing | folder | link(Text) | other

// `holder` is a real, absolute path, and `built` lists it. Up to the first link, `path` is taken as
// it's spelled, so lib/../out is out. From there on, it's followed as the system would.
pub fn follow(path: Str, holder: Str, built: Tree) -> Route {
  claim never uses files except [files.read]

  top = links.names(holder)
  var here = copy top, pending = links.names(path).reversed()
  var passed = List<Text>(), followed = 0
  while pending.pop() is some(name) {
    if followed > 0 and look_at(here, top, built) != :folder {
      return Route { links: passed, end: :nothing }
    }

    if name == ".." {
      if followed == 0 and here == top { return Route { links: passed, end: :outside } }
      _ = here.pop()
    } else if name != "" and name != "." {
      here.push(name)
      :link(target) = look_at(here, top, built) else continue
      if below(here, top) is some(link) { passed.push(link) }
      followed += 1
      if followed > links.max_links_followed { return Route { links: passed, end: :endless } }

      if target.starts_with("/") { here.clear() } else { _ = here.pop() }

      // Empty names are kept, since a target that ends in a slash has to be a folder.
      for next in target.split('/').list().reversed() { pending.push(next) }
    }
  }

  end: End = if followed > 0 and look_at(here, top, built) == :missing {
    :nothing
  } else if below(here, top) is some(inside) {
    :at(inside)
  } else {
    :outside
  }

  Route { links: passed, end }
}

// `place` and `top` are the names of absolute paths.
fn below(place: [Text], top: [Text]) -> Text? {
  if links.is_within(place, top) { place[top.size..].join("/") } else { none }
}

fn look_at(place: [Text], top: [Text], built: Tree) -> Found {
  path = below(place, top) else return look_outside(system.any_path(links.absolute(place)))
  entry = built.get(path) else return :missing
  match entry.kind {
    :folder => :folder
    :link => :link(entry.target)
    else => :other
  }
}

// A link may leave the holder and come back, as every absolute one to the copy does.
fn look_outside(path: Path) -> Found {
  {
    found = file_details.metadata(path, false) else return :missing
    match found.kind {
      :folder => Found.folder
      :link => :link(system.decode_file_name(file_details.link_target(path)))
      else => :other
    }
  } catch io.Error { reason: :denied | :invalid, .. } {
    :missing  // Nobody could pass through it either.
  }
}
