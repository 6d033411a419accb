// Compares a later build's outputs with the first's.
//
// `was` lists the first build, and `now` lists the later one, at the absolute path `holder`.
import ./aspects { Aspect, differing_aspects, differs, differs_in }
import ./outputs { Outputs, Root }
import ./problem { Problem }
import ./routes
import ./tree { Tree }

pub data Comparison {
  found: List<(Text, Aspect)>,
  hidden: Problem? = none,  // why the builds can't pass, though nothing was found
}

pub fn compare(chosen: Outputs, was: Tree, now: Tree, holder: Str) -> Comparison {
  // No difference at a compared path is skipped, whichever of the builds has it.
  claim if succeeds {
    every path: Text {
      every aspect: Aspect {
        if shows(chosen, was, now, path, aspect) { result.found.has((path, aspect)) }
      }
    }
  }

  // None is made up, unless it stands for a path that has come to lead elsewhere.
  claim if succeeds {
    every one in result.found {
      shows(chosen, was, now, one.0, one.1)
        or any Detour.difference(detour, _, _) returned made {
          made == one
            and chosen.roots().has(detour.root)
            and leads_elsewhere(detour.root, holder, now)
        }
    }
  }

  claim if succeeds {
    every one in result.found { not chosen.ignored.covers(one.0) }
  }

  // Two builds pass only if each --only path still ends where it did, and nothing there differs.
  claim if succeeds and result.found.is_empty() and result.hidden is none {
    (every root in chosen.roots() { still_leads_to_end(root, holder, now) })
      and every path: Text { not differs_at_end(chosen, was, now, path) }
  }

  // They're refused only if ignoring hid one of those.
  claim if succeeds and result.hidden is not none {
    result.found.is_empty()
      and not chosen.ignored.is_empty()
      and ((any path: Text { differs_at_end(chosen, was, now, path) })
        or any root in chosen.roots() { leads_elsewhere(root, holder, now) })
  }

  detours = find_detours(chosen.roots(), holder, now)
  var found = differing_paths(chosen, was, now)
  for detour in detours {
    difference = detour.difference(was, now) else continue
    if not chosen.ignored.has(difference.0) { found.push_unique(difference) }
  }

  if not found.is_empty() or chosen.ignored.is_empty() { return Comparison { found } }

  // Nothing was found, so a detour or a difference that's left is one that ignoring hid.
  if detours.first() is some(detour) {
    return refusal(chosen, detour.root.links + detour.links + [detour.root.end])
  }

  differing = differing_at_ends(chosen, was, now)
  if differing.is_empty() { Comparison { found } } else { refusal(chosen, differing) }
}

spec fn shows(chosen: Outputs, was: Tree, now: Tree, path: Str, aspect: Aspect) -> Bool {
  chosen.covers(path) and differs_in(aspect, was.get(path), now.get(path))
}

fn differing_paths(chosen: Outputs, was: Tree, now: Tree) -> List<(Text, Aspect)> {
  claim every path: Text {
    every aspect: Aspect {
      result.has((path, aspect)) == shows(chosen, was, now, path, aspect)
    }
  }

  paths = was.keys() + now.keys().filter(path => not was.has(path))
  var found = List<(Text, Aspect)>()
  for at, path in paths {
    invariant every other: Text {
      every aspect: Aspect {
        found.has((other, aspect))
          == (paths[..at].has(other) and shows(chosen, was, now, other, aspect))
      }
    }

    if not chosen.has(path) { continue }
    found += differing_aspects(was.get(path), now.get(path)).map(aspect => (copy path, aspect))
  }

  found
}

// An --only path that no longer ends where it did, and the links that it passes now.
data Detour { root: Root, links: List<Text> }

fn find_detours(roots: [Root], holder: Str, now: Tree) -> List<Detour> {
  claim if succeeds {
    every root in roots {
      still_leads_to_end(root, holder, now) or any detour in result { detour.root == root }
    }
  }

  claim if succeeds {
    every detour in result {
      roots.has(detour.root) and leads_elsewhere(detour.root, holder, now)
    }
  }

  var detours = List<Detour>()
  for root in roots {
    route = routes.follow(root.path, holder, now)
    if route.end != :at(root.end) { detours.push(Detour { root, links: route.links }) }
  }

  detours
}

spec fn still_leads_to_end(root: Root, holder: Str, now: Tree) -> Bool {
  any routes.follow(path, top, entries) returned route {
    path == root.path and top == holder and identical(entries, now) and route.end == :at(root.end)
  }
}

spec fn leads_elsewhere(root: Root, holder: Str, now: Tree) -> Bool {
  any routes.follow(path, top, entries) returned route {
    path == root.path and top == holder and identical(entries, now) and route.end != :at(root.end)
  }
}

// A path can lead elsewhere though its links and its end are as they were, as when a folder that it
// backs out of by `..` has become a link. Returns the difference that stands for that, or none if
// they do differ.
fn Detour.difference(self, was: Tree, now: Tree) -> (Text, Aspect)? {
  claim if result is none {
    any path: Text {
      @root.covers(path) and any aspect: Aspect { differs_in(aspect, was.get(path), now.get(path)) }
    }
  }

  is_reported = (@root.has(@root.end) and now.get(@root.end)?.kind != was.get(@root.end)?.kind)
    or @root.links.any(link => differs(was.get(link), now.get(link)))
  if is_reported { return none }

  if @links.last_where(link => @root.links.has(link)) is some(link) { return (link, :target) }
  (@links.first() else panic("only a link can make a path lead elsewhere"), :kind)
}

fn differing_at_ends(chosen: Outputs, was: Tree, now: Tree) -> List<Text> {
  claim every path: Text { result.has(path) == differs_at_end(chosen, was, now, path) }

  (was.keys() + now.keys()).filter(
    path => chosen.is_protected(path) and differs(was.get(path), now.get(path))
  )
}

spec fn differs_at_end(chosen: Outputs, was: Tree, now: Tree, path: Str) -> Bool {
  chosen.protects(path) and any aspect: Aspect { differs_in(aspect, was.get(path), now.get(path)) }
}

// Names the --ignore options that hid a difference at `paths`.
fn refusal(chosen: Outputs, paths: [Text]) -> Comparison {
  options = chosen.ignored.options_for(paths).join(" and ")
  problem = Problem {
    message: "{options} can't be obeyed, since the run would pass though what an --only path leads to differed between builds. Nothing else differed. Use --ignore without --only, or give --only paths that don't lead to what's ignored",
  }

  Comparison { found: [], hidden: problem }
}
