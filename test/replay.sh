#!/bin/sh
# The commands in a report do reproduce its differences.
set -eu
. "$(dirname "$0")/helpers.sh"
use_ordered_scratch
make_source

investigate 1 "mkdir -m 755 dist; echo \$\$ > log
  ls -U src > 'dist/the list'; chmod 644 dist/*" --only dist --timeout 90s
expect_findings "Caused by file creation order: 'dist/the list'"
command=$(sed -n '/^  To reproduce: /,/^$/p' out | sed 's/^  To reproduce: //')

expect_exit 1 sh -c "cd / && $command"
has out 'Differences with file creation order changed'
has out "'dist/the list': contents differ from line 1"
lacks out 'log:'
for build in first second; do has out "$(echo "$scratch"/*/$build/app)"; done
[ "$(tac "$scratch"/*/first/app/dist/*)" = "$(cat "$scratch"/*/second/app/dist/*)" ] ||
  die "expected the kept lists to be each other's reverse"

expect_exit 0 "$PROGRAM" --replay timestamps,path --scratch "$scratch" --pause 0s app touch made
has out 'No difference with timestamps + path length changed'

mkdir empty
expect_exit 3 "$PROGRAM" --replay order --scratch "$scratch" --pause 0s empty touch made
has out 'NOT TESTED: file creation order'

expect_exit 2 "$PROGRAM" --replay locale app touch made
has err '--replay takes'
