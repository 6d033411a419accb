import system { FakeDisk }

with Fs, Disk, FileInfo, FileControl = FakeDisk.new()

fn sample_folder() -> io.Folder {
  top = io.Folder.open_or_create("top")
  top.make_folders("docs")
  top.save("docs/a", "abc", mode: 0o640)
  file_details.make_symlink_below(top, "manual", "docs")
  top
}

test "lists kinds, modes and link targets, and follows no link" {
  tree = list_as_is(sample_folder())
  expect tree.keys() == ["", "docs", "docs/a", "manual"]
  expect tree.values().map(entry => entry.kind) == [:folder, :folder, :file, :link]
  expect tree["docs/a"].mode == 0o640
  expect tree["manual"].target == "docs"
  expect tree[""].listing.sorted() == ["docs", "manual"]
}

test "a digest covers the whole file" {
  top = sample_folder()
  contents = List.filled_by(300_000, at => u8(at % 251))
  top.save("large", contents)
  expect digest_of(add => top.open("large").read_with(add)) == sha256.sha256(contents)
}

test "any change between two listings is noticed" {
  top = sample_folder()
  before = list_as_is(top)
  expect first_change(before, list_as_is(top)) is none
  match each("add", "remove", "rewrite", "chmod") {
    "add" => top.save("docs/a2", "")
    "remove" => top.remove("docs/a")
    "rewrite" => top.save("docs/a", "abc")
    else => file_details.set_metadata(top, "docs/a", mode: 0o600)
  }

  expect (first_change(before, list_as_is(top)) else "").starts_with("docs/a")
}
