// Checks that each variation took hold, by reading back what a build was really given.
import system { FileTime }
import ./conditions { Factor }
import ./tree { Tree }

// What a build could see of each factor as it started.
pub data Observed {
  listings: List<List<Text>>,  // of each folder that has more than one name
  times: List<FileTime>,
  new_folder_mode: Int,
  path_length: Int,
}

pub fn observe(copied: Tree, new_folder_mode: Int, path: Str) -> Observed {
  // No folder that has an order, and no entry's time, is left out of the evidence.
  claim result.listings
    == copied.values().map(entry => entry.listing).filter(listing => listing.size > 1)
  claim result.times == copied.values().map(entry => entry.stamp.modified)
  claim result.new_folder_mode == new_folder_mode and result.path_length == path.size

  var listings = List<List<Text>>(), times = List<FileTime>()
  for _, entry in copied {
    if entry.listing.size > 1 { listings.push(entry.listing) }
    times.push(entry.stamp.modified)
  }

  Observed { listings, times, new_folder_mode, path_length: path.size }
}

// How widely a factor differed from the first build.
pub type Extent = nowhere | partly | everywhere

pub spec fn held_still(factor: Factor, first: Observed, later: Observed) -> Bool {
  match factor {
    :order => first.listings == later.listings
    :timestamps => first.times == later.times
    :umask => first.new_folder_mode == later.new_folder_mode
    :path => first.path_length == later.path_length
  }
}

pub spec fn moved_everywhere(factor: Factor, first: Observed, later: Observed) -> Bool {
  match factor {
    :order => all_moved(first.listings, later.listings)
    :timestamps => all_moved(first.times, later.times)
    :umask => first.new_folder_mode != later.new_folder_mode
    :path => first.path_length != later.path_length
  }
}

// With nothing to move, as when no folder has two names, a variation hasn't taken hold.
spec fn all_moved<T: Exact + Equal>(first: [T], later: [T]) -> Bool {
  first.size > 0
    and first.size == later.size
    and every at in 0..first.size { first[at] != later[at] }
}

// Both are of copies of the same source.
pub fn extent(factor: Factor, first: Observed, later: Observed) -> Extent {
  claim (result == :nowhere) == held_still(factor, first, later)
  claim (result == :everywhere) == moved_everywhere(factor, first, later)

  match factor {
    :order => extent_among(first.listings, later.listings)
    :timestamps => extent_among(first.times, later.times)
    :umask => if first.new_folder_mode == later.new_folder_mode { :nowhere } else { :everywhere }
    :path => if first.path_length == later.path_length { :nowhere } else { :everywhere }
  }
}

fn extent_among<T: Equal>(first: [T], later: [T]) -> Extent {
  require first.size == later.size
  claim (result == :nowhere) == (first == later)
  claim (result == :everywhere) == all_moved(first, later)

  var moved = 0
  for at, value in first {
    if value != later[at] { moved += 1 }
  }

  if moved == 0 { :nowhere } else if moved == first.size { :everywhere } else { :partly }
}

// One build's evidence about one factor.
pub data Attempt { was_changed: Bool, extent: Extent }

pub type Hold =
  | full
  | partial  // Enough to show a difference, but not to rule one out.
  | missed
  | uncontrolled  // It moved in a build that was meant to leave it alone.

pub fn assess(attempts: [Attempt]) -> Hold {
  // It took hold if it was tried, and moved everywhere when it was meant to and at no other time.
  claim (result == :full)
    == ((any attempt in attempts { attempt.was_changed }) and every attempt in attempts {
      attempt.extent == if attempt.was_changed { Extent.everywhere } else { Extent.nowhere }
    })

  // It can be a cause if it was tried, and moved somewhere when it was meant to and at no other
  // time.
  claim (result is :full | :partial)
    == ((any attempt in attempts { attempt.was_changed })
      and every attempt in attempts { attempt.was_changed == (attempt.extent != :nowhere) })

  if attempts.any(one => not one.was_changed and one.extent != :nowhere) { return :uncontrolled }
  if not attempts.any(one => one.was_changed) { return :missed }
  if attempts.any(one => one.was_changed and one.extent == :nowhere) { return :missed }
  if attempts.any(one => one.extent == :partly) { :partial } else { :full }
}
