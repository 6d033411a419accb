test "a path is taken as it's spelled, and is kept once" {
  spelling = each("tmp", "./tmp/", "x/../tmp", "tmp//.", "../app/tmp", "../x/../app/tmp")
  expect Ignored.new("app", [spelling, "tmp"]).paths() == ["app/tmp"]
}

test "a path may be the copy itself, or lie beside it" {
  expect Ignored.new("app", [".", "../build.log", "../logs/a"]).paths()
    == ["app", "build.log", "logs/a"]
}

test "a path that's neither in the copy nor beside it is refused by name" {
  spelling = each("", "/", "/tmp", "..", "x/../..", "../x/..", "../../log", "x/../../../b/app/log")
  shown = if spelling == "" { "''" } else { spelling }
  expect Ignored.new("app", ["log", spelling]) fails Problem {
    message: "--ignore {shown} has to be a relative path, in the source folder or beside it",
  }
}

test "a path covers all below it, by whole names and with no patterns" {
  ignored = Ignored.new("app", ["tmp", "*.o", "../ap"])
  for path in "app/tmp app/tmp/a/b app/*.o ap".words() { expect ignored.has(path) }
  for path in "app app/tmp.txt app/tm app/TMP app/x/tmp tmp app/a.o".words() {
    expect not ignored.has(path)
  }
}

test "a message names just the options that it's about, as they were spelled" {
  ignored = Ignored.new("app", ["./tmp/", "log", "a b"])
  expect ignored.options_for(["app/tmp/1", "app/tmp/2", "app/a b", "app/log.txt"])
    == ["--ignore ./tmp/", "--ignore 'a b'"]
}
