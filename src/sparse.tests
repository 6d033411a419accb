import system { FakeDisk }
import ./samples { opened, pax_header, tar_member, tar_of }
import ./unpack { Allowance }

with Fs, Disk, FileInfo, FileControl = FakeDisk.new()

const stored = "x".repeat(512) + "end"

fn octal(numbers: [Int]) -> List<u8> { numbers.map(n => "{n.to_radix(8, 11)}\0").join("").bytes }

// A file of 2,000 bytes, whose runs are given by `map`.
fn with_map(map: Str) -> List<u8> {
  pax_header(["GNU.sparse.size=2000", "GNU.sparse.name=a", "GNU.sparse.map={map}"])
    + tar_member("GNUSparseFile.1/a", stored)
}

test "a sparse member has its holes, in each of the four formats" {
  header_fields = [(386, octal([512, 512])), (482, copy "\u{1}".bytes), (483, octal([2000]))]
  gnu = tar_member("a", stored, 'S', header_fields)
  extension = octal([1536, 3]) + List.filled(512 - 24, u8(0))

  member = each(
    concat([gnu[..512], extension, gnu[512..]]),
    pax_header([
      "GNU.sparse.size=2000",
      "GNU.sparse.offset=512",
      "GNU.sparse.numbytes=512",
      "GNU.sparse.offset=1536",
      "GNU.sparse.numbytes=3",
    ]) + tar_member("a", stored),
    with_map("512,512,1536,3,2000,0"),
    pax_header(["GNU.sparse.major=1", "GNU.sparse.name=a", "GNU.sparse.realsize=2000", "path=b"])
      + tar_member("b", "2\n512\n512\n1536\n3\n".pad_end(512, '\0') + stored),
  )

  hole = "\0".repeat(512)
  expect opened(tar_of([member, tar_member("next", "1")]))
    == ["a={hole}{stored[..512]}{hole}end{hole[..461]}", "next=1"]
}

test "a map that doesn't fit its data or its size is damage" {
  map = each("0,512", "0,516", "0,512,511,3", "0,512,1998,3", "0,512,1536", "0,3,512,512", "0,x")
  expect opened(tar_of([with_map(map)])) is none
}

test "holes count toward the limit" {
  archive = tar_of([with_map("0,515")])
  expect opened(archive, Allowance { bytes: 2000 }) is not none
  expect opened(archive, Allowance { bytes: 1999 }) is none
}

test "a size that no file could have is damage" {
  member = pax_header(["GNU.sparse.size={Int.max_value()}"]) + tar_member("a")
  expect opened(tar_of([member])) is none
}
