#!/bin/sh
# --only compares what a path leads to, and the links on the way. A pass says what was compared.
set -eu
. "$(dirname "$0")/helpers.sh"
use_each_scratch
make_source

library='umask 022; pwd > libf.so.1.2; ln -s libf.so.1.2 libf.so.1; ln -s libf.so.1 libf.so; pwd > log'
investigate 1 "$library" --only libf.so --only libf.so.1.2
expect_findings 'Caused by path length: libf.so.1.2'
investigate 1 "$library" --only libf.so
expect_findings 'Caused by path length: libf.so.1.2'
expect_exit 1 sh -c "$(sed -n 's/^  To reproduce: //p' out)"
has out 'libf.so.1.2: contents differ'
lacks out 'log:'
rm -r "$scratch"/*

absolute='umask 022; mkdir real; pwd > real/x; pwd > real/y; ln -s "$PWD/real" dist'
investigate 1 "$absolute" --only dist
expect_findings 'Caused by path length: dist real/x real/y'
has out 'dist: link target differs'
investigate 1 "$absolute" --only dist/x
expect_findings 'Caused by path length: dist real/x'

# The link reads the same in every build, but a longer path leaves it dangling.
investigate 1 'umask 022; touch real; ln -s ../../b/app/real dist' --only dist
expect_findings 'Caused by path length: dist'
has out 'dist: link target reads the same, but leads elsewhere'

for target in missing /bin/sh result; do
  investigate 2 "ln -s $target result" --only ./result
  expect_no_report
  has err ./result
  has err link
done

# With one file in the source, creation order can't take hold.
rm -r app/src
echo a > app/a

investigate 3 'umask 022; mkdir real; cp a real/x; pwd > real/y; ln -s real dist' --only dist/x
expect_tally '(2 of 2): dist, real/x'
investigate 2 'mkdir real; touch real/y; ln -s real dist' --only dist/x
expect_no_report
has err link

# Up to its first link, a path is taken as it's spelled, so there needn't be a lib.
investigate 3 'umask 022; cp a out; pwd > log' --only lib/../out
expect_tally '(1 of 1): out'

# A link further down is compared by its target alone.
investigate 3 'umask 022; mkdir dist; pwd > log; ln -s ../log dist/log' --only dist
expect_tally '(1 of 1): dist/log'

# A pass says what it rests on, with --only or without.
investigate 3 'umask 022; mkdir out; touch out/e out/d out/c out/b out/a Z ../pkg.deb'
expect_tally '(7 of 8): ../pkg.deb, Z, out/a, out/b, out/c, and 2 more'
investigate 3 "umask 022; echo more >> a; ln -s a link; mkdir out; touch out/x out.txt 'read me'"
expect_tally "(5 of 5): a, link, out.txt, out/x, 'read me'"
investigate 3 'umask 022; mkdir out'
expect_tally '(0 of 1): none'

# The source is partly built.
rm app/a
echo old > app/h
investigate 3 'umask 022; [ -e h ] || pwd > h; echo ok > log'
expect_tally '(1 of 2): log'
mkdir app/dist
mv app/h app/dist/old
investigate 3 'umask 022; echo ok > dist/stamp; pwd > log' --only dist --only dist/stamp
expect_tally '(1 of 2): dist/stamp'
