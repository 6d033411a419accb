import system { FakeDisk }
import ./samples { ar_member, ar_of, opened }

with Fs, Disk, FileInfo, FileControl = FakeDisk.new()

fn holding(name: Str, data: [u8]) -> List<u8> { ar_of([ar_member("{name}/", data)]) }

test "members with one name are numbered" {
  archive = ar_of([ar_member("m/", "1"), ar_member("n/", "2"), ar_member("m", "3")])
  expect opened(archive) == ["m=1", "n=2", "m (2)=3"]
}

test "a damaged archive in a sound one is a plain member" {
  expect opened(holding("a", "!<arch>\ncut")) == ["a=!<arch>\ncut"]
}

test "an archive that's inside eight others isn't opened" {
  innermost = holding("m", "data")
  var archive = copy innermost
  for _ in 0..7 { archive = holding("a", archive) }
  expect opened(archive) == ["a > a > a > a > a > a > a > m=data"]
  expect opened(holding("a", archive)) == ["a > a > a > a > a > a > a > a={innermost.utf8_lossy()}"]
}

test "what's nested counts toward the limits of the outermost archive" {
  inner = holding("bb", "data")
  archive = ar_of([ar_member("a", inner), ar_member("c", "123")])
  enough = Allowance { bytes: inner.size + 3, members: 3, name_bytes: "a".size + "abb/".size + 1 }
  expect opened(archive, enough) == ["a > bb=data", "c=123"]

  less = each(
    Allowance { ..enough, bytes: enough.bytes - 1 },
    Allowance { ..enough, members: enough.members - 1 },
    Allowance { ..enough, name_bytes: enough.name_bytes - 1 },
  )
  expect opened(archive, less) is none
}
