// Works out what a link in the source should point to in a copy. Copied as it is, a link with an
// absolute target could lead a build back to the original, and one that climbs out would dangle.

pub type Plan =
  | keep
  | redirect(Text)
  | refuse  // It leads to a folder above the source, and so to the source.

// Linux gives up on a path after following this many links.
pub const max_links_followed = 40

// `source` is a real, absolute path, and `link` is the link's path below it. `target_of` takes an
// absolute path, and returns none if that isn't a link.
pub fn plan<E>(source: Str, link: Str, target: Str, target_of: fn(Str) -> Text? fails E) -> Plan {
  top = names(source)
  below = names(link)
  depth = below.size - 1
  route = follow(top, top + below[..depth], target, target_of) else return :keep
  if not route.leaves_source { return :keep }

  if is_within(route.end, top) {
    steps = List.filled(depth, "..").map(up => Text(up)) + route.end[top.size..]
    return :redirect(if steps.is_empty() { "." } else { steps.join("/") })
  }

  if is_within(top, route.end) { return :refuse }
  if target.starts_with("/") { :keep } else { :redirect(absolute(route.end)) }
}

// Returns the real, absolute path where a link ends, which needn't exist, if that's outside the
// source. The arguments are those of `plan`.
pub fn outside_end<E>(
  source: Str,
  link: Str,
  target: Str,
  target_of: fn(Str) -> Text? fails E,
) -> Text? {
  top = names(source)
  below = names(link)
  route = try follow(top, top + below[..below.size - 1], target, target_of)
  if is_within(route.end, top) { none } else { absolute(route.end) }
}

// Whether the absolute path `path` leads to `source`, or to something in it that needn't exist yet.
pub fn leads_into<E>(source: Str, path: Str, target_of: fn(Str) -> Text? fails E) -> Bool {
  top = names(source)
  follow(top, [], path, target_of) is some(route) and is_within(route.end, top)
}

data Route { end: List<Text>, leaves_source: Bool = false }

// Follows `target` from the folder `start` as the system would, except that its end needn't exist.
// Returns none for a loop of links, which leads nowhere.
fn follow<E>(
  top: [Text],
  start: [Text],
  target: Str,
  target_of: fn(Str) -> Text? fails E,
) -> Route? {
  var route = Route { end: copy start }, pending = List<Text>(), followed = 0
  route.turn_to(target, edit pending)
  while pending.pop() is some(name) {
    if name == ".." {
      _ = route.end.pop()
      if not is_within(route.end, top) { route.leaves_source = true }
      continue
    }

    route.end.push(name)

    // If it ends at another of the source's links, that one gets a plan of its own.
    if pending.is_empty() and is_within(route.end, top) { break }
    if target_of(absolute(route.end)) is some(next) {
      followed += 1
      if followed > max_links_followed { return none }
      _ = route.end.pop()
      route.turn_to(next, edit pending)
    }
  }

  route
}

fn Route.turn_to(edit self, target: Str, edit pending: List<Text>) {
  if target.starts_with("/") { self = Route { end: [], leaves_source: true } }
  pending += names(target).reversed()
}

// Splits a path into its names, without any that are empty or `.`.
pub fn names(path: Str) -> List<Text> {
  var found = List<Text>()
  for name in path.split('/') {
    if name != "" and name != "." { found.push(name) }
  }

  found
}

pub fn absolute(path: [Text]) -> Text { "/{path.join("/")}" }

pub fn is_within(path: [Text], folder: [Text]) -> Bool { path.first_items(folder.size) == folder }
