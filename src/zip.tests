import system { FakeDisk }
import ./samples { ZipMember, headers, opened, zip_of }

with Fs, Disk, FileInfo, FileControl = FakeDisk.new()

test "members are stored or deflated, with or without zip64" {
  is_deflated = each(false, true)
  members = [
    ZipMember { name: "dos", data: "one".bytes, is_deflated },
    ZipMember { name: "dir/", mode: 0o40755, is_deflated },
    ZipMember { name: "dir/tool", data: "two".bytes, mode: 0o104755, is_deflated },
    ZipMember { name: "link", data: "dir/tool".bytes, mode: 0o120777, is_deflated },
  ]
  archive = zip_of(members, is_zip64: each(false, true))
  expect opened(archive) == ["dos=one", "dir=", "dir/tool=two", "link="]
  expect headers(archive) == [
    "file 0000 2020-01-01 00:00:00",
    "folder 0755 2020-01-01 00:00:00",
    "file 4755 2020-01-01 00:00:00",
    "link 0777 2020-01-01 00:00:00 dir/tool",
  ]
}

fn one_member(is_deflated: Bool = false, comment: [u8] = []) -> List<u8> {
  zip_of([ZipMember { name: "name", data: "data".bytes, is_deflated }], comment: comment)
}

test "the end is found behind a comment or padding" {
  expect opened(zip_of([])) == []
  expect opened(one_member(comment: zip_of([]) + "!".bytes)) == ["name=data"]
  expect opened(one_member(comment: "x".repeat(max_comment_bytes))) == ["name=data"]
  expect opened(one_member() + List.filled(100, u8(0))) == ["name=data"]
}

test "a zip that's damaged, encrypted or packed by another method isn't opened" {
  var archive = one_member(is_deflated: each(false, true))
  entry = archive.find_bytes(entry_magic) else panic("it has an entry")
  end = archive.size - end_bytes

  // The name and the data. The entry's magic, flags, method, checksum, sizes and place. The disk.
  at = each(
    30,
    35,
    entry,
    entry + 8,
    entry + 10,
    entry + 16,
    entry + 20,
    entry + 24,
    entry + 42,
    end + 4,
  )
  archive[at] ^= 1
  expect opened(archive) is none
}

test "a zip that's cut short, or follows another, isn't opened" {
  archive = one_member(comment: "comment")
  for size in 0..archive.size { expect opened(archive[..size]) is none }
  expect opened(archive + archive) is none
}

test "members can't share their data" {
  whole = one_member()
  first_entry = whole.find_bytes(entry_magic) else panic("it has an entry")
  entry = whole[first_entry..whole.size - end_bytes]
  var archive = concat([whole[..first_entry], entry, whole[first_entry..]])
  archive.store_le32(archive.size - 10, u32(2 * entry.size))
  expect opened(archive) is none
}
