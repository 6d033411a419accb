#!/bin/sh
# The commands in a report do reproduce its differences.
set -eu
. "$(dirname "$0")/helpers.sh"
use_each_scratch
make_source

investigate 1 "mkdir -m 755 dist; echo \$\$ > log
  umask > 'dist/the mask'; chmod 644 dist/*" --only dist --timeout 90s
expect_findings "Caused by umask: 'dist/the mask'"

expect_exit 1 sh -c "cd / && $(reproduction)"
has out 'Differences with umask changed'
has out "'dist/the mask': contents differ from line 1"
lacks out 'log:'
for build in first second; do has out "$(echo "$scratch"/*/$build/app)"; done
has "$scratch"/*/first/app/dist/* 0022
has "$scratch"/*/second/app/dist/* 0007

# It builds in the same place however that was chosen, from any folder and with any TMPDIR.
# expect_same_place TMPDIR [OPTION...]
expect_same_place() {
  temp=$1
  shift
  rm -r "$scratch"/*
  expect_exit 1 env TMPDIR="$temp" "$PROGRAM" --pause 0s --rounds 1 "$@" app touch made
  expect_exit 1 env TMPDIR="$PWD" sh -c "cd / && $(reproduction)"
  [ -e "$scratch"/*/second/app/made ] || die "expected the replay to build in $scratch"
}

for place in "$scratch" "$scratch/" "$(realpath --relative-to=. "$scratch")"; do
  expect_same_place "$place"
  expect_same_place "$PWD" --scratch "$place"
done

expect_exit 0 whydiffer --replay timestamps,path app touch made
has out 'No difference with timestamps + path length changed'
lacks out 'Note:'

mkdir empty
expect_exit 3 whydiffer --replay order empty touch made
has out 'NOT TESTED: file creation order'

expect_exit 2 "$PROGRAM" --replay locale app touch made
has err '--replay takes'
