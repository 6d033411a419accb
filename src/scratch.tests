import system { FakeDisk }
import ./conditions { baseline }

pub fn disk() -> FakeDisk {
  var fake = FakeDisk.new()
  fake.user = 1000
  fake
}

with Fs, Disk, FileInfo, FileControl = disk()

pub const now = FileTime.from_seconds(1_800_000_000)

pub fn sample_source() -> Source {
  top = io.Folder.open_or_create("/home/app")
  io.make_folders("/scratch")
  top.make_folders("lib")
  top.save("lib/a.c", "int a;", mode: 0o640)
  top.save("run", "#!/bin/sh", mode: 0o755)
  file_details.make_symlink("/home/app/run", "/home/app/start")
  file_details.make_pipe("/home/app/pipe", 0o600)
  file_details.set_metadata(top, "lib", mode: 0o555)
  Source.open("/home/app")
}

test "a copy has the source's contents and modes, and its times unless those are varied" {
  source = sample_source()
  scratch = Scratch.create("/scratch", source, now)
  changes = each(conditions.all_variations() + [baseline])
  copied = scratch.make_copy(source, changes)

  expect copied.keys() == ["", "lib", "lib/a.c", "run", "start"]
  for path, entry in copied {
    original = source.entries[path]
    expect entry.kind == original.kind and entry.mode == original.mode
    moved = entry.stamp.modified.seconds - original.stamp.modified.seconds
    expect moved == if changes.timestamps { -(397 * 86_400 + 3661) } else { 0 }
  }

  expect copied["start"].target == "run"
  expect io.read_text(system.any_path("{scratch.copy_path(source, changes)}/lib/a.c")) == "int a;"
  source.check_untouched()
}

test "the varied order reverses each folder's names" {
  source = sample_source()
  entries = source.entries
  expect creation_order(entries, false) == ["", "lib", "lib/a.c", "run", "start"]
  expect creation_order(entries, true) == ["", "start", "run", "lib", "lib/a.c"]
}

test "whatever modes a build leaves, they're read, and nothing reaches the next build" {
  source = sample_source()
  scratch = Scratch.create("/scratch", source, now)
  _ = scratch.make_copy(source, baseline)
  for folder in ["work/b/app/out", "work/tmp/cache"] {
    scratch.root.make_folders(folder)
    scratch.root.save("{folder}/secret", "x")
    file_details.set_metadata(scratch.root, "{folder}/secret", mode: 0)
    file_details.set_metadata(scratch.root, folder, mode: 0)
  }

  var built = scratch.list_built(baseline)
  built.read_digests(_ => true)
  expect built.entries["app/out"].mode == 0 and built.entries["app/out/secret"].mode == 0
  expect built.entries["app/out/secret"].digest is not none

  expect not scratch.make_copy(source, baseline).has("out")
  expect scratch.root.list_names("work/tmp") == []
  scratch.remove()
  expect io.list_names("/scratch") == []
}

test "a scratch folder inside the source is refused" {
  source = sample_source()
  expect Scratch.create("/home/app/lib", source, now) fails Problem { .. }
  source.check_untouched()
}

// Where a drawn link may be. The last two are outside the source.
table Place | path: Str {
  first     | "/home/app/first"
  second    | "/home/app/second"
  inner     | "/home/app/lib/inner"
  beside    | "/home/beside"
  far       | "/far"
}

// LONG stands for a name that's longer than the system allows.
const steps = ".. . app lib a new first second inner beside far home vendor LONG"

type Steps = List<u8> where 1 <= it.size <= 4
type Start = here | root | home | source
data Target { start: Start, steps: Steps }

fn Target.spelled(self) -> Text {
  names = steps.replace("LONG", "n".repeat(300)).words().map(name => Text(name))
  prefix = match @start {
    :here => ""
    :root => "/"
    :home => "/home/"
    :source => "/home/app/"
  }

  prefix + @steps.map(step => names[Int(step) % names.size]).join("/")
}

// Returns none if `path` leads nowhere.
fn destination(path: Str) -> Text? {
  io.real_path(system.any_path(path)) catch _ { return none }
}

fn check_links(made: [(Place, Text)]) {
  for folder in ["/home/app/lib", "/home/vendor", "/scratch"] {
    io.make_folders(system.any_path(folder))
    if folder != "/scratch" { io.save(system.any_path("{folder}/a"), "") }
  }

  targets = Map.of_pairs(copy made)
  for place, target in targets {
    (parent, some(name)) = place.path.cut_last('/') else panic("the path is absolute")
    folder = io.Folder.open_to_edit(system.any_path("{parent}/"))
    expect FileControl.any_link_in(target, folder.handle, name) == :done
  }

  inside = targets.keys().filter(place => place.path.starts_with("/home/app/"))
  leads_above = inside.any(place => destination(place.path) is some("/" | "/home"))
  source = Source.open("/home/app") catch Problem(_) {
    // A link that backs out of a missing folder may be refused too, since a build could make that.
    is_broken = inside.any(place => destination(place.path) is none)
    expect leads_above or (is_broken and targets.any((_, target) => target.contains("/..")))
    return
  }

  expect not leads_above
  scratch = Scratch.create("/scratch", source, now)
  _ = scratch.make_copy(source, baseline)
  top = scratch.copy_path(source, baseline)
  for place in inside {
    link = place.path.replace("/home/app", top)

    // The copy's link leads where the source's did, but to the copy in place of the source.
    if destination(place.path) is some(end) {
      expect destination(link)
        == if "{end}/".starts_with("/home/app/") { end.replace("/home/app", top) } else { end }
    }

    // The harm: a build writes through the link, which needn't lead to anything yet.
    for path in [copy link, "{link}/new", "{link}/app/new"] {
      _ = io.append_lines(system.any_path(path).any_links(), "x\n") catch _ {}
    }
  }

  source.check_untouched()
}

test "no link in a copy leads back to the source" (drawn: [(Place, Target); 4]) {
  check_links(drawn.map(((place, target)) => (place, target.spelled())))
}
