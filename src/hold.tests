// Each word is a folder's listing, with a letter for each name.
fn listed(folders: Str) -> Observed {
  listings = folders.words().map(word => word.char_list().map(name => "{name}"))
  Observed { listings, times: [], new_folder_mode: 0o755, path_length: 20 }
}

test "creation order has moved only where a listing has" {
  expect extent(:order, listed("abc de"), listed("cba ed")) == :everywhere
  expect extent(:order, listed("abc de"), listed("abc ed")) == :partly
  expect extent(:order, listed("abc de"), listed("abc de")) == :nowhere
  expect extent(:order, listed(""), listed("")) == :nowhere
}

test "each factor is read from its own evidence" {
  first = Observed { ..listed("ab"), times: [FileTime.from_seconds(1)] }
  changed = each(Factor.all)
  later = match changed {
    :order => Observed { ..first, listings: listed("ba").listings }
    :timestamps => Observed { ..first, times: [FileTime.from_seconds(2)] }
    :umask => Observed { ..first, new_folder_mode: 0o770 }
    :path => Observed { ..first, path_length: 85 }
  }

  for factor in Factor.all {
    expect extent(factor, first, later)
      == if factor == changed { Extent.everywhere } else { Extent.nowhere }
  }
}

fn assessed(unchanged: Extent, changed: Extent) -> Hold {
  assess([
    Attempt { was_changed: false, extent: unchanged },
    Attempt { was_changed: true, extent: changed },
  ])
}

expect assessed(:nowhere, :everywhere) == :full
expect assessed(:nowhere, :partly) == :partial
expect assessed(:nowhere, :nowhere) == :missed
expect assessed(:partly, :everywhere) == :uncontrolled
expect assess([]) == :missed
