import file_details
import system { FakeDisk }
import ./source { make_source }

with Fs, Disk, FileInfo, FileControl = FakeDisk.new()

test "a word mentions a folder only by its whole path" {
  io.make_folders("/src")
  source = Source.open("/src")
  expect has_path_to_source(
    each("/src", "/src/build.sh", "OUT=/src/out", "cd '/src' && make"),
    source,
  )
  expect not has_path_to_source(
    each("", "src", "lib/src", "/src2", "./src", "/usr/src/linux", "-Ilib/src", "-I./src"),
    source,
  )
}

test "text after a slash needn't be a path" {
  make_source()
  file_details.make_symlink("/home", "/h")
  word = "/h/{each("a ", "é ", "./").repeat(3000)}"
  expect not has_path_to_source(word, Source.open("/home/app"))
}

// Where a drawn path may go from each folder. Every step leads somewhere, and some are links.
const ways: Map<Text, Text> = Map.of_pairs([
  ("/", "home|alias|my home|.|"),
  ("/home", "app|app2|latest|..|."),
  ("/home/app2", "lib|.."),
  ("/home/app", "lib|.."),
  ("/home/app/lib", ".."),
])

type Steps = List<u8> where 1 <= it.size <= 6

test "a command is refused exactly when a path in it reaches the source" (steps: Steps) {
  for folder in ["/home/app/lib", "/home/app2"] { io.make_folders(system.any_path(folder)) }
  file_details.make_symlink("/home/app", "/alias")
  file_details.make_symlink("/home", "/my home")
  file_details.make_symlink("/alias", "/home/latest")
  file_details.make_symlink("/home/latest/lib", "/home/app2/lib")
  source = Source.open("/home/app")

  // The disk itself says where each step leads.
  var path = "", here = "/", reaches_source = false
  for step in steps {
    names = ways[here].split('|').list()
    path += "/{names[Int(step) % names.size]}"
    here = io.real_path(system.any_path(path))
    if "{here}/".starts_with("/home/app/") { reaches_source = true }
  }

  for form in ["@", "@/new", "OUT=@", "-C@", "-Wl,-L@,-s", "cd '@' && ls /home", "/bin:@:/sbin"] {
    expect has_path_to_source(form.replace("@", path), source) == reaches_source
  }
}
