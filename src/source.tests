import system { FakeDisk }

with Fs, Disk, FileInfo, FileControl = FakeDisk.new()

fn make_source() {
  io.make_folders("/home/app")
  io.save("/home/app/main.c", "int main;")
}

test "links that would lead back to the source are redirected" {
  make_source()
  file_details.make_symlink("/home/app", "/alias")
  file_details.make_symlink("/alias/new", "/home/app/out")
  file_details.make_symlink("main.c", "/home/app/plain")
  source = Source.open("/alias")
  expect source.path == "/home/app" and source.name == "app"
  expect source.redirected == Map.of_pairs([("out", "new")])
}

test "a link to a name that's too long leads nowhere, and is kept" {
  make_source()
  file_details.make_symlink(system.any_path("/home/{"n".repeat(300)}"), "/home/app/broken")
  expect Source.open("/home/app").redirected.is_empty()
}

test "a link to a folder above the source is refused" {
  make_source()
  file_details.make_symlink("/home", "/home/app/up")
  expect Source.open("/home/app") fails Problem { .. }
}

test "a change to the source is an error" {
  make_source()
  source = Source.open("/home/app")
  source.check_untouched()
  io.save("/home/app/main.o", "")
  expect source.check_untouched() fails Problem { .. }
}

test "a word mentions a folder only by its whole path" {
  io.make_folders("/src")
  source = Source.open("/src")
  expect source.is_named_in(each("/src", "/src/build.sh", "OUT=/src/out", "cd '/src' && make"))
  expect not source.is_named_in(
    each("", "src", "lib/src", "/src2", "./src", "/usr/src/linux", "-Ilib/src", "-I./src")
  )
}

test "text after a slash needn't be a path" {
  make_source()
  file_details.make_symlink("/home", "/h")
  expect not Source.open("/home/app").is_named_in("/h/{each("a ", "é ", "./").repeat(3000)}")
}

// Where a drawn path may go from each folder. Every step leads somewhere, and some are links.
const ways: Map<Text, Text> = Map.of_pairs([
  ("/", "home|alias|my home|.|"),
  ("/home", "app|app2|latest|..|."),
  ("/home/app2", "lib|.."),
  ("/home/app", "lib|.."),
  ("/home/app/lib", ".."),
])

type Steps = List<u8> where 1 <= it.size <= 6

test "a command is refused exactly when a path in it reaches the source" (steps: Steps) {
  for folder in ["/home/app/lib", "/home/app2"] { io.make_folders(system.any_path(folder)) }
  file_details.make_symlink("/home/app", "/alias")
  file_details.make_symlink("/home", "/my home")
  file_details.make_symlink("/alias", "/home/latest")
  file_details.make_symlink("/home/latest/lib", "/home/app2/lib")
  source = Source.open("/home/app")

  // The disk itself says where each step leads.
  var path = "", here = "/", reaches_source = false
  for step in steps {
    names = ways[here].split('|').list()
    path += "/{names[Int(step) % names.size]}"
    here = io.real_path(system.any_path(path))
    if "{here}/".starts_with("/home/app/") { reaches_source = true }
  }

  for form in ["@", "@/new", "OUT=@", "-C@", "-Wl,-L@,-s", "cd '@' && ls /home", "/bin:@:/sbin"] {
    expect source.is_named_in(form.replace("@", path)) == reaches_source
  }
}
