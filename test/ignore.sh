#!/bin/sh
# --ignore leaves paths out of the comparison, and every report says so.
set -eu
. "$(dirname "$0")/helpers.sh"
use_each_scratch
mkdir app
echo a > app/a
echo b > app/b

# expect_before LINE START checks that LINE comes right before the line that begins with START.
expect_before() {
  [ "$(grep -B1 "^$2" out | head -n 1)" = "$1" ] || die "expected '$1' before '$2'"
}

# expect_trouble WORDS SHELL_LINE [OPTION...]
expect_trouble() {
  words=$1
  shift
  investigate 2 "$@"
  expect_no_report
  has err "$words"
}

investigate 1 'umask 022; pwd > log.txt; date +%N > log' --ignore log
expect_findings 'Caused by path length: log.txt'
[ "$(grep -c ': passed$' out)" = $((passes - 1)) ] || die "expected the others to pass"
expect_before 'Note: ignored: log' 'Result: '
expect_exit 1 sh -c "$(reproduction)"
expect_lines 'Differences with path length changed' '  log.txt: contents differ from line 1' \
  'Note: ignored: log'
for build in first second; do [ -s "$scratch"/*/$build/app/log ] || die "expected log in $build"; done
rm -r "$scratch"/*

# Odd names survive the command that reproduces a difference.
export ODD="$(printf "it's \377")"
investigate 1 'umask 022; pwd > out; date +%N | tee -- -n "$ODD" ../log' \
  --ignore=-n --ignore "$ODD" --ignore ../log
expect_findings 'Caused by path length: out'
expect_exit 1 sh -c "$(LC_ALL=C reproduction)"
expect_lines 'Differences with path length changed' '  out: contents differ from line 1' \
  "Note: ignored: -n, ../log, \$'it\\'s \\xff'"
rm -r "$scratch"/*

for path in '' /tmp .. ../../log x/../../../b/app/log; do
  expect_trouble "--ignore ${path:-''} has to be" 'touch out' --ignore "$path"
  lacks err 'build 1'
done

expect_trouble 'wrote nothing' 'date +%N > log' --ignore log

# The folders above an ignored path don't count as written, but they're still compared.
logs='mkdir logs; date +%N > logs/x'
expect_trouble 'wrote nothing' "umask 022; $logs" --ignore logs/x
expect_trouble 'wrote nothing at dist' \
  'umask 022; mkdir -p dist/logs; echo ok > dist/logs/x; cp a out' --only dist --ignore dist/logs/x
investigate 1 "$logs; umask 022; cp a out" --ignore logs/x
expect_findings 'Caused by umask: logs'

# It doesn't name an archive's members.
investigate 1 'umask 022; pwd > m; tar --mtime=@0 -cf x.tar m' --ignore m --ignore x.tar/m
expect_findings 'Caused by path length: x.tar > m'

# With --only, it can leave out a part of a folder, but can't hide a difference by ignoring it all.
dist='umask 022; mkdir real; cp a real/x; date +%N > real/log; ln -s "$PWD/real" dist'
investigate $no_difference "$dist" --only real --ignore real/log
expect_passes
expect_trouble "--ignore real/log can't be obeyed" "$dist" --only real --only dist/log \
  --ignore real/log --replay nothing
expect_trouble "--ignore dist/libf.so.1 can't be obeyed" \
  'umask 022; mkdir dist; cp a dist/x; date +%N > dist/libf.so.1; ln -s libf.so.1 dist/libf.so' \
  --only dist --only dist/libf.so --ignore dist/libf.so.1
expect_trouble "--ignore ./real/ can't be obeyed" "$dist" --only dist/log --ignore ./real/ \
  --replay nothing
expect_trouble 'left out by --ignore real' "$dist" --only real/x --ignore real
investigate 1 "$dist" --only dist --ignore real/log
expect_findings 'Caused by path length: dist'
investigate $no_difference "$dist" --only dist/x --ignore dist --ignore real/log
expect_passes

# With one file in the source, creation order can't take hold.
rm app/b

investigate 3 'umask 022; cp a out; date +%N > log' --ignore log
expect_tally '(1 of 2): out' 'ignored: log'
investigate 3 'mkdir tmp; touch tmp/$(date +%N); umask 022; cp a tmp.txt' \
  --ignore ./tmp/ --ignore none --ignore x/../tmp
expect_tally '(1 of 2): tmp.txt' 'ignored: none, tmp'
investigate 3 '[ $(umask) = 0022 ] || mkdir -p extra/deep; umask 022; pwd > ../build.log; cp a ../pkg' \
  --ignore extra --ignore ../build.log
expect_tally '(1 of 2): ../pkg' 'ignored: ../build.log, extra'
investigate 3 'umask 022; cp a out; ln -s "$PWD/out" here' --ignore here
expect_tally '(1 of 2): out' 'ignored: here'
investigate 3 'umask 022; cp a out && date +%N >> a' --ignore a
expect_tally '(1 of 1): out' 'ignored: a'
investigate 3 'pwd > junk; umask 022; cp a ../pkg' --ignore .
expect_tally '(1 of 1): ../pkg' 'ignored: .'
investigate 3 "umask 022; $logs; cp a logs/out" --ignore logs/x
expect_tally '(1 of 2): logs/out' 'ignored: logs/x'
investigate 3 "umask 022; $logs; mkdir log" --ignore logs/x
expect_tally '(0 of 1): none' 'ignored: logs/x'
investigate 3 'umask 022; mkdir dist; cp a dist/x; date +%N > dist/log' --only dist --ignore dist/log
expect_tally '(1 of 1): dist/x' 'ignored: dist/log'
investigate 3 'umask 022; cp a out; date +%N > log' --only . --ignore log
expect_tally '(1 of 2): out' 'ignored: log'
investigate 3 'umask 022; mkdir real; cp a real/x; date +%N > real/log; ln -s real result' \
  --only result --ignore real/log
expect_tally '(2 of 2): real/x, result' 'ignored: real/log'

# A new hard link counts as writing its file, even if the link is ignored. The sleep lets the clock
# move, so that the file's change time does.
investigate 3 'sleep 0.1; ln a log' --ignore log
expect_tally '(1 of 1): a' 'ignored: log'
