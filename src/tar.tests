import system { FakeDisk }
import ./samples { headers, opened, pax_header, tar_member, tar_of }

with Fs, Disk, FileInfo, FileControl = FakeDisk.new()

fn field(at: Int, bytes: [u8]) -> (Int, List<u8>) { (at, bytes) }

test "a long name can be given in any of the three ways" {
  archive = tar_of([
    tar_member("label", flag: 'V', fields: [field(257, "\0\0\0\0\0\0\0\0")]),
    tar_member("c", "1", fields: [field(345, "a/b")]),
    tar_member("././@LongLink", "gnu name\0", 'L'),
    tar_member("gnu", "2"),
    pax_header(["comment=a=b\nc", "path=../pax"]),
    tar_member("pax", "3"),
    tar_member("d", "4", fields: [field(257, "ustar  \0"), field(345, "12345")]),
    tar_member("./", flag: '5'),
  ])
  expect opened(archive) == ["a/b/c=1", "'gnu name'=2", "../pax=3", "d=4", ".="]
}

test "each kind of member is known, and links have their targets" {
  archive = tar_of([
    tar_member("a", flag: '1', fields: [field(157, "hard"), field(124, "00000001000")]),
    tar_member("././@LongLink", "gnu\0", 'K'),
    tar_member("b", flag: '2'),
    pax_header(["linkpath=pax"]),
    tar_member("c", flag: '2'),
    tar_member("d", flag: '3'),
    tar_member("e", flag: '4'),
    tar_member("f", flag: '6'),
    tar_member("g/", fields: [field(100, "0041777")]),
    tar_member("h", "Ya\0", 'D'),
    tar_member("i", "data", '7', [field(157, "unused")]),
  ])
  expect headers(archive).map(line => line.replace(" 1970-01-01 00:00:00", "")) == [
    "hard_link 0644 hard",
    "link 0644 gnu",
    "link 0644 pax",
    "char_device 0644",
    "block_device 0644",
    "pipe 0644",
    "folder 1777",
    "folder 0644",
    "file 0644",
  ]
}

test "a time can be large, negative or fractional, and can be given for all later members" {
  archive = tar_of([
    tar_member("a", fields: [field(136, [0x80, 0, 0, 0, 0, 0, 0, 2, 0, 0, 0, 0])]),
    tar_member("b", fields: [field(136, [0xff; 12])]),
    pax_header(["mtime=60.2500000009"], 'g'),
    tar_member("c"),
    pax_header(["mtime=-1.25"]),
    tar_member("d"),
    tar_member("e"),
    pax_header(["mtime="], 'g'),
    tar_member("f"),
  ])
  expect headers(archive).map(line => Text(line.trim_prefix("file 0644 "))) == [
    "2242-03-16 12:56:32",
    "1969-12-31 23:59:59",
    "1970-01-01 00:01:00.25",
    "1969-12-31 23:59:58.75",
    "1970-01-01 00:01:00.25",
    "1970-01-01 00:00:00",
  ]
}

test "a size can be given by pax" {
  member = tar_member("a", "data", fields: [field(124, "00000000000")])
  expect opened(tar_of([pax_header(["size=4"]), member])) == ["a=data"]
}

test "a member's name can't make a tar look like something else" {
  expect opened(tar_of([tar_member(each("!<arch>\n", "PK\u{3}\u{4}"), "1")]))?.size == 1
}

test "a damaged tar isn't opened" {
  whole = tar_member("a", "data")
  bad = each(
    whole.replace("0000644", "0000645"),
    List.filled(512, u8(0)) + whole,
    tar_member("a", fields: [field(124, "77777777777")]),
    tar_member("a", flag: 'L', fields: [field(124, [0xff; 12])]),
    tar_member("a", fields: [field(136, [0x80; 12])]),
    tar_member("a", fields: [field(100, "rwx")]),
    tar_member("a", flag: 'M'),
    tar_member("pax", "0 a=b\n", 'x'),
    tar_member("pax", "7 a=b\n", 'x'),
    pax_header(["no value"]),
    pax_header(["mtime=1.x"]),
  )
  expect opened(tar_of([whole, bad, whole])) is none
}

test "a tar that's cut short isn't opened, but anything may follow its end" {
  archive = tar_of([tar_member("a", "data")])
  expect opened(archive[..each(511, 512, 516, 1024, 1536, 2047)]) is none
  expect opened(archive + "more".bytes) == ["a=data"]
}
