test "a path that's neither in the copy nor beside it is refused" {
  expect Selection.new("app", [each("/out", "../../out")]) fails Problem { .. }
}

test "paths are shown from the copy's top" {
  expect ["app", "app/out", "app.deb"].map(path => Selection.new("app", []).display(path))
    == [".", "out", "../app.deb"]
}
