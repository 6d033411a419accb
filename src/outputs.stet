// Chooses which of a build's files count as its output, and compares two builds' outputs.
//
// Paths here start at the folder that holds the copy, so that they cover what a build puts beside
// its source, as dpkg-buildpackage does.
import ./aspects { Aspect, differing_aspects, differs, differs_in }
import ./ignored { Ignored }
import ./problem { Problem }
import ./routes
import ./selection { Selection, not_in_copy }
import ./tree { Tree, is_below }

// Where a chosen path led in the first build. `path` is as it was spelled, or "" for everything.
pub data Root { path: Text, links: List<Text>, end: Text }

// The links on the way count just for themselves, and the end with everything below it.
pub fn Root.has(self, path: Str) -> Bool {
  claim result == @covers(path)

  @links.has(path) or is_below(path, @end)
}

pub spec fn Root.covers(self, path: Str) -> Bool { @links.has(path) or @ends_at_or_above(path) }

// The holder itself is ours and not the build's, so it's never compared.
spec fn Root.ends_at_or_above(self, path: Str) -> Bool {
  if @end == "" {
    path != ""
  } else {
    path.starts_with(@end) and (path.size == @end.size or path[@end.size] == '/')
  }
}

// What's compared, by its real paths. Only a build can tell, so this comes from `Outputs.settle`.
pub type Outputs { pub readonly roots: List<Root>, pub readonly ignored: Ignored }

pub fn Outputs.has(self, path: Str) -> Bool {
  claim result == @covers(path)

  @roots.any(root => root.has(path)) and not @ignored.has(path)
}

pub spec fn Outputs.covers(self, path: Str) -> Bool {
  (any root in @roots { root.covers(path) }) and not @ignored.covers(path)
}

// Whether `path` is, or is in, what an --only path leads to. An ignored part of a folder doesn't
// count, but ignoring the whole of it changes nothing here.
fn Outputs.is_named(self, path: Str) -> Bool {
  claim result == @names(path)

  @roots.any(
    root => root.path != "" and is_below(path, root.end) and not @ignored.has_below(root.end, path)
  )
}

pub spec fn Outputs.names(self, path: Str) -> Bool {
  any root in @roots {
    root.path != "" and root.ends_at_or_above(path) and not @ignored.covers_below(root.end, path)
  }
}

// What's named is read even if it's ignored, for `hidden_difference`.
pub fn Outputs.needs_digest(self, path: Str) -> Bool {
  claim result == (@covers(path) or @names(path))

  @has(path) or @is_named(path)
}

// Follows each path in the first build. `built` lists the folder at the absolute path `holder`.
pub fn Outputs.settle(selection: Selection, holder: Str, built: Tree) -> Outputs {
  claim if succeeds and selection.given.is_empty() {
    every path: Text {
      result.covers(path) == (path != "" and not selection.ignored.covers(path))
    }
  }

  claim if succeeds {
    identical(result.ignored, selection.ignored) and not result.roots.is_empty()
  }

  // Each path has a root, with the links and the end that following it found.
  claim if succeeds and not selection.given.is_empty() {
    result.roots.size == selection.given.size and every at, root in result.roots {
      root.path == "{selection.copy_name}/{selection.given[at]}"
        and root.was_followed(holder, built)
    }
  }

  var roots = selection.given.map(path => Root.find(selection.copy_name, path, holder, built))
  if roots.is_empty() { roots.push(Root { path: "", links: [], end: "" }) }
  Outputs { roots, ignored: selection.ignored }
}

spec fn Root.was_followed(self, holder: Str, built: Tree) -> Bool {
  any routes.follow(path, top, entries) returned route {
    path == @path
      and top == holder
      and identical(entries, built)
      and route.links == @links
      and route.end == :at(@end)
  }
}

fn Root.find(copy_name: Str, given: Str, holder: Str, built: Tree) -> Root {
  path = "{copy_name}/{given}"
  route = routes.follow(path, holder, built)
  trouble = match route.end {
    :at(end) => return Root { path, links: route.links, end }
    :outside if route.links.is_empty() => fail not_in_copy(given)
    :outside => "through a link to somewhere that's neither in the copy nor beside it"
    :nothing => "through a link to nothing"
    :endless => "into a loop of links"
  }

  fail Problem { message: "--only {given} leads {trouble}, so there's nothing to compare" }
}

// `was` is the first build, and `now` lists the folder at the absolute path `holder`.
pub fn Outputs.compare(self, was: Tree, now: Tree, holder: Str) -> List<(Text, Aspect)> {
  // No difference at a selected path is skipped, whichever of the builds has it.
  claim if succeeds {
    every path: Text {
      every aspect: Aspect {
        if @shows(was, now, path, aspect) { result.has((path, aspect)) }
      }
    }
  }

  // None is made up, unless it stands for a path that has come to lead elsewhere.
  claim if succeeds {
    every found in result {
      @shows(was, now, found.0, found.1)
        or any Root.detour returned difference { difference == found }
    }
  }

  claim if succeeds {
    every found in result { not @ignored.covers(found.0) }
  }

  // Two builds are called the same only if each path still ends where it did. If anything is
  // ignored, that's left to `hidden_difference`.
  claim if succeeds and result.is_empty() and @ignored.is_empty() {
    every root in @roots { root.still_leads_to_end(holder, now) }
  }

  var found = @differing_paths(was, now)
  for root in @roots {
    difference = root.detour(was, now, holder) else continue
    if not @ignored.has(difference.0) { found.push_unique(difference) }
  }

  found
}

pub spec fn Outputs.shows(self, was: Tree, now: Tree, path: Str, aspect: Aspect) -> Bool {
  @covers(path) and differs_in(aspect, was.get(path), now.get(path))
}

spec fn Root.still_leads_to_end(self, holder: Str, now: Tree) -> Bool {
  any routes.follow(path, top, entries) returned route {
    path == @path and top == holder and identical(entries, now) and route.end == :at(@end)
  }
}

fn Outputs.differing_paths(self, was: Tree, now: Tree) -> List<(Text, Aspect)> {
  claim every path: Text {
    every aspect: Aspect { result.has((path, aspect)) == @shows(was, now, path, aspect) }
  }

  paths = was.keys() + now.keys().filter(path => not was.has(path))
  var found = List<(Text, Aspect)>()
  for at, path in paths {
    invariant every other: Text {
      every aspect: Aspect {
        found.has((other, aspect)) == (paths[..at].has(other) and @shows(was, now, other, aspect))
      }
    }

    if not @has(path) { continue }
    found += differing_aspects(was.get(path), now.get(path)).map(aspect => (copy path, aspect))
  }

  found
}

// A path can lead elsewhere though its links and its end are as they were, as when a folder that it
// backs out of by `..` has become a link. Returns the difference that stands for that.
fn Root.detour(self, was: Tree, now: Tree, holder: Str) -> (Text, Aspect)? {
  claim if succeeds and result is none {
    @still_leads_to_end(holder, now) or any path: Text {
      @covers(path) and any aspect: Aspect { differs_in(aspect, was.get(path), now.get(path)) }
    }
  }

  claim if succeeds and result is not none { not @still_leads_to_end(holder, now) }

  route = routes.follow(@path, holder, now)
  if route.end == :at(@end) { return none }

  is_reported = (@has(@end) and now.get(@end)?.kind != was.get(@end)?.kind)
    or @links.any(link => differs(was.get(link), now.get(link)))
  if is_reported { return none }

  if route.links.last_where(link => @links.has(link)) is some(link) { return (link, :target) }
  (route.links.first() else panic("only a link can make a path lead elsewhere"), :kind)
}

// A run can't pass if what an --only path leads to has differed, even if it's all ignored. This is
// for two builds in which `compare` found nothing, and returns the reason if they can't pass.
pub fn Outputs.hidden_difference(self, was: Tree, now: Tree, holder: Str) -> Problem? {
  claim if @ignored.is_empty() { succeeds and result is none }

  // Otherwise they pass exactly when each path still ends where it did, and nothing there differs.
  claim if succeeds and result is none and not @ignored.is_empty() {
    (every root in @roots { root.still_leads_to_end(holder, now) })
      and every path: Text { not @differs_at_end(was, now, path) }
  }

  claim if succeeds and result is not none {
    (any path: Text { @differs_at_end(was, now, path) })
      or any root in @roots { root.leads_elsewhere() }
  }

  if @ignored.is_empty() { return none }

  for root in @roots {
    route = routes.follow(root.path, holder, now)
    if route.end != :at(root.end) { return @cannot_ignore(root.links + route.links + [root.end]) }
  }

  differing = @differing_at_ends(was, now)
  if differing.is_empty() { none } else { @cannot_ignore(differing) }
}

fn Outputs.differing_at_ends(self, was: Tree, now: Tree) -> List<Text> {
  claim every path: Text { result.has(path) == @differs_at_end(was, now, path) }

  (was.keys() + now.keys()).filter(
    path => @is_named(path) and differs(was.get(path), now.get(path))
  )
}

fn Outputs.cannot_ignore(self, paths: [Text]) -> Problem {
  Problem {
    message: "{@ignored.options_for(paths).join(" and ")} can't be obeyed, since the run would pass though what an --only path leads to differed between builds. Nothing else differed. Use --ignore without --only, or give --only paths that don't lead to what's ignored",
  }
}

spec fn Outputs.differs_at_end(self, was: Tree, now: Tree, path: Str) -> Bool {
  @names(path) and any aspect: Aspect { differs_in(aspect, was.get(path), now.get(path)) }
}

spec fn Root.leads_elsewhere(self) -> Bool {
  any routes.follow(path, _, _) returned route { path == @path and route.end != :at(@end) }
}
