#!/bin/sh
# Real builds in which creation order takes hold. Only this script needs such a file system.
set -eu
. "$(dirname "$0")/helpers.sh"
use_ordered_scratch
make_source

investigate 0 'umask 022; cat src/* > all'
expect_passes

investigate 1 'touch mode; umask 022; ls -U src > list; stat -c %Y src/a > time; ln -s "$PWD" link'
expect_findings 'Caused by file creation order: list' 'Caused by timestamps: time' \
  'Caused by umask: mode' 'Caused by path length: link'

# One archive with two causes, and the usual fixes for them.
investigate 1 'umask 022; tar cf ../app.tar src'
expect_findings 'Caused by file creation order: ../app.tar' \
  'Caused by timestamps: ../app.tar > src ../app.tar > src/a ../app.tar > src/b ../app.tar > src/c'
investigate 0 'umask 022; tar --sort=name --mtime=@0 -cf ../app.tar src'

investigate 1 'umask 022; n=$(ls -U src); tar --mtime=@0 -C src -cf x.tar $n' --only x.tar
expect_lines 'Caused by file creation order' '  x.tar: members are in another order'

# This differs in the third build alone, which is the first with another creation order.
investigate 1 "umask 022; echo >> '$PWD/count'; wc -l < '$PWD/count' | grep -cx 3 > fluke; true"
expect_findings \
  "Unexplained: seen with file creation order changed, but that couldn't be confirmed as the cause: fluke"
has out 'file creation order (reversed): UNCLEAR'

# The command in the report reproduces the difference.
investigate 1 "mkdir -m 755 dist; echo \$\$ > log
  ls -U src > 'dist/the list'; chmod 644 dist/*" --only dist --timeout 90s
expect_findings "Caused by file creation order: 'dist/the list'"

expect_exit 1 sh -c "cd / && $(reproduction)"
has out 'Differences with file creation order changed'
has out "'dist/the list': contents differ from line 1"
lacks out 'log:'
for build in first second; do has out "$(echo "$scratch"/*/$build/app)"; done
[ "$(tac "$scratch"/*/first/app/dist/*)" = "$(cat "$scratch"/*/second/app/dist/*)" ] ||
  die "expected the kept lists to be each other's reverse"
