#!/usr/bin/env python3
# For every pair of these entries of PATH, a run is refused exactly when an absolute one leads into
# the source, or the command would be the source's own file. The system itself says which is so.
import itertools, os, shutil, subprocess
from pathlib import Path

top = os.getcwd()
ENTRIES = ["", "bin", "./bin/", "../app/bin", "../app2/bin", "../alias/bin", "missing"] + [
    f"{top}/{path}"
    for path in """. app app/bin app/new/bin app/.. app2/bin app2/../app//bin/ alias/bin to-new loop
    linked chained dangling not-runnable folder app2/bin/tool/x bad\udcff""".split()
]

for path in ["app/bin/tool", "app2/bin/tool", "not-runnable/tool", "folder/tool/x"]:
    Path(path).parent.mkdir(parents=True)
    Path(path).write_text(f'#!/bin/sh\n{shutil.which("readlink")} -f "$0" > o\n')
    Path(path).chmod(0o755 if path.startswith("app") else 0o644)
for link, target in {
    "alias": "app",
    "bad\udcff": "app/bin",
    "to-new": f"{top}/app/new",
    "loop": "loop",
    "linked/tool": "../alias/bin/tool",
    "chained/tool": f"{top}/linked/tool",
    "dangling/tool": "../app/gone",
}.items():
    Path(link).parent.mkdir(exist_ok=True)
    os.symlink(target, link)
shutil.copytree("app", "by-hand/app")


def is_in_source(path):
    return os.path.isabs(path) and Path(os.path.realpath(path)).is_relative_to(f"{top}/app")


def run(search, *words, folder="."):
    command = [shutil.which("env"), f"PATH={search}", *words]
    return subprocess.run(command, cwd=folder, capture_output=True, text=True)


for pair in itertools.permutations(ENTRIES, 2):
    search = ":".join(pair)
    is_found = run(search, "/bin/sh", "-c", "tool", folder="by-hand/app").returncode == 0
    is_original = is_found and is_in_source(Path("by-hand/app/o").read_text().strip())
    options = "--scratch . --pause 0s --replay nothing app tool".split()
    got = run(search, os.environ["PROGRAM"], *options)
    if is_original or any(map(is_in_source, pair)):
        assert got.returncode == 2 and got.stderr.startswith("whydiffer: PATH "), got
    else:
        assert got.returncode == (0 if is_found else 2) and "PATH" not in got.stderr, got
