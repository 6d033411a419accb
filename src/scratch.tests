import system { FakeDisk }
import ./conditions { baseline }

fn disk() -> FakeDisk {
  var fake = FakeDisk.new()
  fake.user = 1000
  fake
}

with Fs, Disk, FileInfo, FileControl = disk()

const now = FileTime.from_seconds(1_800_000_000)

fn sample_source() -> Source {
  top = io.Folder.open_or_create("/home/app")
  io.make_folders("/scratch")
  top.make_folders("lib")
  top.save("lib/a.c", "int a;", mode: 0o640)
  top.save("run", "#!/bin/sh", mode: 0o755)
  file_details.make_symlink("/home/app/run", "/home/app/start")
  file_details.make_pipe("/home/app/pipe", 0o600)
  file_details.set_metadata(top, "lib", mode: 0o555)
  Source.open("/home/app")
}

test "a copy has the source's contents and modes, and its times unless those are varied" {
  source = sample_source()
  scratch = Scratch.create("/scratch", source, now)
  changes = each(conditions.all_variations() + [baseline])
  copied = scratch.make_copy(source, changes)

  expect copied.keys() == ["", "lib", "lib/a.c", "run", "start"]
  for path, entry in copied {
    original = source.entries[path]
    expect entry.kind == original.kind and entry.mode == original.mode
    moved = entry.stamp.modified.seconds - original.stamp.modified.seconds
    expect moved == if changes.timestamps { -shift_seconds } else { 0 }
  }

  expect copied["start"].target == "run"
  expect io.read_text(system.any_path("{scratch.copy_path(source, changes)}/lib/a.c")) == "int a;"
  source.check_untouched()
}

test "the varied order reverses each folder's names" {
  source = sample_source()
  entries = source.entries
  expect creation_order(entries, false) == ["", "lib", "lib/a.c", "run", "start"]
  expect creation_order(entries, true) == ["", "start", "run", "lib", "lib/a.c"]
}

test "times move forward only if they stay in the past" {
  source = sample_source()
  entries = source.entries
  expect choose_shift(entries, now) < 0
  expect choose_shift(entries, FileTime.from_seconds(1_900_000_000)) > 0
}

test "whatever modes a build leaves, they're read, and nothing reaches the next build" {
  source = sample_source()
  scratch = Scratch.create("/scratch", source, now)
  _ = scratch.make_copy(source, baseline)
  for folder in ["work/b/app/out", "work/tmp/cache"] {
    scratch.root.make_folders(folder)
    scratch.root.save("{folder}/secret", "x")
    file_details.set_metadata(scratch.root, "{folder}/secret", mode: 0)
    file_details.set_metadata(scratch.root, folder, mode: 0)
  }

  var built = scratch.list_built(baseline)
  built.read_digests(_ => true)
  expect built.entries["app/out"].mode == 0 and built.entries["app/out/secret"].mode == 0
  expect built.entries["app/out/secret"].digest is not none

  expect not scratch.make_copy(source, baseline).has("out")
  expect scratch.root.list_names("work/tmp") == []
  scratch.remove()
  expect io.list_names("/scratch") == []
}

test "a scratch folder inside the source is refused" {
  source = sample_source()
  expect Scratch.create("/home/app/lib", source, now) fails Problem { .. }
  source.check_untouched()
}
