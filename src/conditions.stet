// The four things that can be varied, and which of them one build changes.

pub table Factor | title: Str {
  order          | "file creation order"
  timestamps     | "timestamps"
  umask          | "umask"
  path           | "path length"
}

// A set of factors to change. With none of them, a build is a *baseline* build.
pub data Changes {
  order: Bool = false,
  timestamps: Bool = false,
  umask: Bool = false,
  path: Bool = false,
}

pub const baseline = Changes {}

pub const usual_umask = 0o022

// It gives the group more and everyone else less, so a build has to settle both to pass.
pub const varied_umask = 0o007

pub fn Changes.of(factors: [Factor]) -> Changes {
  Changes {
    order: factors.has(:order),
    timestamps: factors.has(:timestamps),
    umask: factors.has(:umask),
    path: factors.has(:path),
  }
}

pub fn Changes.has(self, factor: Factor) -> Bool {
  match factor {
    :order => @order
    :timestamps => @timestamps
    :umask => @umask
    :path => @path
  }
}

// Returns the umask that a build runs under.
pub fn Changes.mask(self) -> Int {
  if @umask { varied_umask } else { usual_umask }
}

pub fn Changes.factors(self) -> List<Factor> { Factor.all.filter(factor => @has(factor)) }

// Returns the spelling that --replay takes.
pub fn Changes.names(self) -> Text {
  if self == baseline { "nothing" } else { @factors().map(factor => factor.name).join(",") }
}

pub fn Changes.parse(names: Str) -> Changes? {
  if names == "nothing" { return baseline }
  var factors = List<Factor>()
  for name in names.split(',') { factors.push(try Factor.from_name(name)) }
  Changes.of(factors)
}

// Returns the same changes, with `factor` changed back.
pub fn Changes.without(self, factor: Factor) -> Changes {
  claim every other: Factor { result.has(other) == (@has(other) and other != factor) }

  Changes {
    order: @order and factor != :order,
    timestamps: @timestamps and factor != :timestamps,
    umask: @umask and factor != :umask,
    path: @path and factor != :path,
  }
}

pub fn Changes.includes(self, other: Changes) -> Bool {
  claim result == every factor: Factor {
    if other.has(factor) { @has(factor) }
  }

  (@order or not other.order)
    and (@timestamps or not other.timestamps)
    and (@umask or not other.umask)
    and (@path or not other.path)
}

// Returns every set of one or more factors, from the smallest to the largest.
pub fn all_variations() -> List<Changes> {
  var sets = [baseline].map(set => set)
  for factor in Factor.all {
    sets += sets.map(set => Changes.of(set.factors() + [factor]))
  }

  sets[1..].sorted_by(set => set.factors().size)
}

expect Set.of(all_variations()).size == 15
expect all_variations()[..4] == Factor.all.map(factor => Changes.of([factor]))
expect all_variations().last() == Changes.of(Factor.all)

test "a set includes another if it has each of its factors" (a: Changes, b: Changes) {
  expect a.includes(b) == b.factors().all(factor => a.has(factor))
}

expect Changes.parse("") is none and Changes.parse("umask,locale") is none

test "a set's names read back" (changes: Changes) {
  expect Changes.parse(changes.names()) == changes
}
