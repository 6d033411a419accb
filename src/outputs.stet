// Chooses which of a build's files count as its output.
//
// Paths here start at the folder that holds the copy, so that they cover what a build puts beside
// its source, as dpkg-buildpackage does. That *holder* has the path "". It's ours and not the
// build's, so it's never compared itself.
import ./ignored { Ignored }
import ./problem { Problem }
import ./routes
import ./selection { Selection, not_in_copy }
import ./tree { Tree, is_below }

// Where an --only path led in the first build. `path` is as it was spelled. As in any Tree, an
// `end` of "" is the top, which here is the holder.
pub data Root { path: Text, links: List<Text>, end: Text }

// The links on the way count just for themselves, and the end with everything below it.
pub fn Root.has(self, path: Str) -> Bool {
  claim result == @covers(path)

  @links.has(path) or is_below(path, @end)
}

pub spec fn Root.covers(self, path: Str) -> Bool { @links.has(path) or @ends_at_or_above(path) }

spec fn Root.ends_at_or_above(self, path: Str) -> Bool {
  if @end == "" {
    path != ""
  } else {
    path.starts_with(@end) and (path.size == @end.size or path[@end.size] == '/')
  }
}

// What's chosen, before anything is ignored.
pub type Scope = everything | only(List<Root>)

pub fn Scope.has(self, path: Str) -> Bool {
  claim result == @covers(path)

  match self {
    :everything => path != ""
    :only(roots) => roots.any(root => root.has(path))
  }
}

pub spec fn Scope.covers(self, path: Str) -> Bool {
  match self {
    :everything => path != ""
    :only(roots) => any root in roots { root.covers(path) }
  }
}

// What's compared, by its real paths. Only a build can tell, so this comes from `Outputs.settle`.
pub type Outputs { pub readonly scope: Scope, pub readonly ignored: Ignored }

// Returns a root for each --only path.
pub fn Outputs.roots(self) -> [Root] {
  claim if @scope == :everything { result.is_empty() } else { @scope == :only(result) }

  if @scope is :only(roots) { roots } else { [] }
}

pub fn Outputs.has(self, path: Str) -> Bool {
  claim result == @covers(path)

  @scope.has(path) and not @ignored.has(path)
}

pub spec fn Outputs.covers(self, path: Str) -> Bool {
  @scope.covers(path) and not @ignored.covers(path)
}

// Whether a difference at `path` can't be ignored into a pass, because it's at or below the end of
// an
// --only path. Only an ignored path that's strictly below that end lifts this.
pub fn Outputs.is_protected(self, path: Str) -> Bool {
  claim result == @protects(path)

  @roots().any(root => is_below(path, root.end) and not @ignored.has_below(root.end, path))
}

pub spec fn Outputs.protects(self, path: Str) -> Bool {
  any root in @roots() {
    root.ends_at_or_above(path) and not @ignored.covers_below(root.end, path)
  }
}

// What's protected is read even if it's ignored, to tell whether ignoring it hid a difference.
pub fn Outputs.needs_digest(self, path: Str) -> Bool {
  claim result == (@covers(path) or @protects(path))

  @has(path) or @is_protected(path)
}

// Follows each path in the first build. `built` lists the folder at the absolute path `holder`.
pub fn Outputs.settle(selection: Selection, holder: Str, built: Tree) -> Outputs {
  claim if succeeds and selection.given.is_empty() {
    result.scope == :everything and every path: Text {
      result.covers(path) == (path != "" and not selection.ignored.covers(path))
    }
  }

  claim if succeeds { identical(result.ignored, selection.ignored) }

  // Each path has a root, with the links and the end that following it found.
  claim if succeeds and not selection.given.is_empty() {
    result.scope is :only(roots)
      and roots.size == selection.given.size
      and every at, root in roots {
        root.path == "{selection.copy_name}/{selection.given[at]}"
          and root.was_followed(holder, built)
      }
  }

  if selection.is_everything() {
    return Outputs { scope: :everything, ignored: selection.ignored }
  }

  roots = selection.given.map(path => Root.find(selection.copy_name, path, holder, built))
  Outputs { scope: :only(roots), ignored: selection.ignored }
}

spec fn Root.was_followed(self, holder: Str, built: Tree) -> Bool {
  any routes.follow(path, top, entries) returned route {
    path == @path
      and top == holder
      and identical(entries, built)
      and route.links == @links
      and route.end == :at(@end)
  }
}

fn Root.find(copy_name: Str, given: Str, holder: Str, built: Tree) -> Root {
  path = "{copy_name}/{given}"
  route = routes.follow(path, holder, built)
  trouble = match route.end {
    :at(end) => return Root { path, links: route.links, end }
    :outside if route.links.is_empty() => fail not_in_copy(given)
    :outside => "through a link to somewhere that's neither in the copy nor beside it"
    :nothing => "through a link to nothing"
    :endless => "into a loop of links"
  }

  fail Problem { message: "--only {given} leads {trouble}, so there's nothing to compare" }
}
