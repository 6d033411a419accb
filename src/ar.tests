import system { FakeDisk }
import ./samples { ar_member, ar_of, headers, opened }

with Fs, Disk, FileInfo, FileControl = FakeDisk.new()

test "members have their names in any style, and the tables aren't members" {
  gnu = ar_of([
    ar_member(each("/", "/SYM64/"), "symbols"),
    ar_member("//", "a very long name.o/\ndir/another.o/\n", "", ""),
    ar_member("a b.o/", "odd"),
    ar_member("/20", "even"),
    ar_member("/0", ""),
    ar_member("__.SYMDEF/", "1"),
    ar_member("#1/", "2"),
  ])
  expect opened(gnu)
    == ["'a b.o'=odd", "dir/another.o=even", "'a very long name.o'=", "__.SYMDEF=1", "'#1'=2"]

  bsd = ar_of([
    ar_member("#1/20", "__.SYMDEF SORTED\0\0\0\0symbols"),
    ar_member("#1/8", "long.o\0\0one"),
    ar_member("debian-binary", "2.0"),
  ])
  expect opened(bsd) == ["long.o=one", "debian-binary=2.0"]
  expect opened(ar_of([])) == []
}

test "a member has a mode and a time, which may be blank" {
  archive = ar_of([ar_member("a/", "", "1577836800", "104755"), ar_member("b/", "", "", "")])
  expect headers(archive) == ["file 4755 2020-01-01 00:00:00", "file 0000 1970-01-01 00:00:00"]
}

test "a damaged ar isn't opened" {
  whole = ar_member("a/", "data")
  bad = each(
    copy whole[..59],
    copy whole[..63],
    whole.replace("`", "'"),
    whole.replace("4         `", "-4        `"),
    ar_member("/0", "no table"),
    ar_member("//", "no end") + ar_member("/0", ""),
    ar_member("#1/9", "short"),
    ar_member("a/", "", "noon"),
    ar_member("a/", "", "0", "999"),
    List.filled(max_tables + 1, ar_member("/", "")).join([]),
  )
  expect opened(ar_of([whole, bad])) is none
}
