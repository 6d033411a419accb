import system { FakeDisk }

with Fs, Disk, FileInfo, FileControl = FakeDisk.new()

pub fn make_source() {
  io.make_folders("/home/app")
  io.save("/home/app/main.c", "int main;")
}

test "links that would lead back to the source are redirected" {
  make_source()
  file_details.make_symlink("/home/app", "/alias")
  file_details.make_symlink("/alias/new", "/home/app/out")
  file_details.make_symlink("main.c", "/home/app/plain")
  source = Source.open("/alias")
  expect source.path == "/home/app" and source.name == "app"
  expect source.redirected == Map.of_pairs([("out", "new")])
}

test "a link to a name that's too long leads nowhere, and is kept" {
  make_source()
  file_details.make_symlink(system.any_path("/home/{"n".repeat(300)}"), "/home/app/broken")
  expect Source.open("/home/app").redirected.is_empty()
}

test "a link to a folder above the source is refused" {
  make_source()
  file_details.make_symlink("/home", "/home/app/up")
  expect Source.open("/home/app") fails Problem { .. }
}

test "a change to the source is an error" {
  make_source()
  source = Source.open("/home/app")
  source.check_untouched()
  io.save("/home/app/main.o", "")
  expect source.check_untouched() fails Problem { .. }
}
