import io
import system { FakeDisk }
import ./samples {
  ZipMember, ar_member, ar_of, compressed, headers, opened, pax_header, tar_member, tar_of, zip_of,
}
import ./scratch { NoRoom }

with Fs, Disk, FileInfo, FileControl = FakeDisk.new()

fn holding(name: Str, data: [u8]) -> List<u8> { ar_of([ar_member("{name}/", data)]) }

test "members with one name are numbered" {
  archive = ar_of([ar_member("m/", "1"), ar_member("n/", "2"), ar_member("m", "3")])
  expect opened(archive) == ["m=1", "n=2", "m (2)=3"]
}

test "a damaged archive in a sound one is a plain member" {
  expect opened(holding("a", "!<arch>\ncut")) == ["a=!<arch>\ncut"]
}

test "an archive that's inside eight others isn't opened" {
  innermost = holding("m", "data")
  var archive = copy innermost
  for _ in 0..7 { archive = holding("a", archive) }
  expect opened(archive) == ["a > a > a > a > a > a > a > m=data"]
  expect opened(holding("a", archive)) == ["a > a > a > a > a > a > a > a={innermost.utf8_lossy()}"]
}

test "what's nested counts toward the limits of the outermost archive" {
  inner = holding("bb", "data")
  archive = ar_of([ar_member("a", inner), ar_member("c", "123")])
  enough = Allowance { bytes: inner.size + 3, members: 3, name_bytes: "a".size + "abb/".size + 1 }
  expect opened(archive, enough) == ["a > bb=data", "c=123"]

  less = each(
    Allowance { ..enough, bytes: enough.bytes - 1 },
    Allowance { ..enough, members: enough.members - 1 },
    Allowance { ..enough, name_bytes: enough.name_bytes - 1 },
  )
  expect opened(archive, less) is none
}

test "a gzip has one member, with all of its data and its first time" {
  var first = compressed("one\0")
  first.store_le32(4, 1_577_836_800)
  archive = first + compressed("\0\0") + compressed("two") + [0, 0]
  expect opened(archive) == ["(unpacked)=one\0\0\0two"]
  expect headers(archive) == ["file 0000 2020-01-01 00:00:00"]
  expect opened(compressed("\0\0")) == ["(unpacked)=\0\0"]
}

test "a damaged gzip isn't opened" {
  whole = compressed("data")
  var wrong_sum = copy whole
  wrong_sum[whole.size - 8] ^= 1
  expect opened(each(wrong_sum, whole + "junk".bytes)) is none
  for size in 0..whole.size { expect opened(whole[..size]) is none }
}

test "a tar in a gzip counts once toward the limit, and a gzip in that counts again" {
  tar = tar_of([tar_member("a.gz", compressed("data"))])
  expect opened(compressed(tar), Allowance { bytes: tar.size + 4 }) == ["a.gz > (unpacked)=data"]
  expect opened(compressed(tar), Allowance { bytes: tar.size + 3 }) is none
}

test "what was unpacked from a damaged archive counts too" {
  damaged = compressed("x".repeat(1000)) + "junk".bytes
  expect opened(holding("a", damaged), Allowance { bytes: 1000 }) is none
}

test "a full disk is told apart from damage, and nothing is left on it" {
  archive = compressed("x".repeat(100_000))
  Fs.free_bytes = 50_000
  expect opened(archive) fails NoRoom {}
  expect io.list_names("scratch") == []
}

// Has each format and each kind of header, with nothing compressed that would hide them from
// damage.
fn every_format() -> List<List<u8>> {
  gzip = compressed("data")
  ar = ar_of([ar_member("//", "long/\n"), ar_member("/0", gzip), ar_member("#1/1", "ab")])
  members = [
    ZipMember { name: "a", data: ar, is_deflated: true },
    ZipMember { name: "link", data: "a".bytes, mode: 0o120777 },
  ]
  tar = tar_of([
    pax_header(["mtime=-1.5", "size=515", "GNU.sparse.major=1", "GNU.sparse.realsize=9"]),
    tar_member("a", "1\n4\n3\n".pad_end(512, '\0') + "end"),
    tar_member("name", "long", 'L'),
    tar_member("b", ar),
  ])
  [gzip, ar, zip_of(members), zip_of(members, is_zip64: true), tar]
}

type Damage = List<(u16, u8)> where it.size <= 4

test "whatever is damaged, an archive is opened or is a plain file" (damage: Damage, cut: u16?) {
  for archive in every_format() {
    var bytes = copy archive
    for (at, byte) in damage { bytes[Int(at) % archive.size] = byte }
    if cut is some(size) { bytes.truncate(size) }
    lines = opened(bytes, Allowance { bytes: 100_000 })
    if bytes == archive { expect lines is not none }
    expect io.list_names("scratch") == []
  }
}
