#!/bin/sh
# A run stops if a build changes a place that a link in the source leads out to.
set -eu
. "$(dirname "$0")/helpers.sh"
use_each_scratch
here=$(pwd -P)

# Starts again with an empty folder named build, and a source that has a link to it.
reset() {
  rm -rf app build
  make_source
  mkdir build
  ln -s ../build app/build
}

# expect_stopped BUILDS LINK PATH SHELL_LINE [OPTION...]. A replay doesn't count its builds.
expect_stopped() {
  builds=$1 link=$2 changed=$3
  shift 3
  investigate 2 "$@"
  expect_no_report
  [ "$(grep -c '^build ' err)" = "$builds" ] || die "expected $builds builds"
  has err "the link $link "
  has err " $here/$changed "
  has err 'replace the link with a real file or folder, or name the outputs with --only'
}

reset
through_link='umask 022; pwd > build/h; echo done > log'
expect_stopped 1 build build/h "$through_link"

# Now h is already there.
expect_stopped 1 build build/h "$through_link"
expect_stopped 0 build build/h "$through_link" --replay path

# Ignoring the link, or a path through it, doesn't stop the watch.
for path in build build/h ../build log; do
  expect_stopped 1 build build/h "$through_link" --ignore $path
  has err "in spite of --ignore $path"
done

investigate $no_difference "$through_link" --only log
expect_passes
investigate 2 "$through_link" --only build
has err "--only build leads through a link to somewhere that's neither in the copy nor beside it"

reset
ln -s ../not-yet app/out
expect_stopped 1 out not-yet 'umask 022; pwd > out; echo done > log'

under_umask='[ $(umask) = 0022 ] || touch build/x; umask 022; echo done > log'
expect_stopped 5 build build/x "$under_umask"
expect_stopped 0 build build/x "$under_umask" --replay umask

reset
mkdir vendor
echo v > vendor/v
ln -s ../vendor app/vendor
ln -s /dev/null app/null
ln -s /dev/stdout app/say
ln -s "$scratch" app/scratch
investigate $no_difference 'umask 022; cat vendor/v > out; echo x > null; echo x > say'
expect_passes

# A build that fails or runs out of time is checked too.
reset
expect_stopped 1 build build/x 'touch build/x; exit 1'
expect_stopped 1 build build/x 'rm build/x; sleep 60' --timeout 2s
expect_stopped 5 build build/y 'touch log; [ $(umask) = 0022 ] || { touch build/y; exit 1; }' --rounds 1

# A file that has come and gone shows in its folder's times.
expect_stopped 1 build build 'touch log build/temp; rm build/temp'

# Pipes and sockets come in one build and go in the next, and a link out there isn't followed.
reset
mkdir far
ln -s ../far build/hop
ln -s ../pipe app/pipe
ln -s /proc app/proc
ln -s /sys/kernel app/sys
ln -s "../$(printf '%0300d' 0)" app/long
investigate $no_difference 'set -e; umask 022; echo done > log; date +%N > build/hop/x
  for pipe in build/p "$(readlink pipe)"; do rm "$pipe" || mkfifo "$pipe"; done
  rm build/s || python3 -c "import socket; socket.socket(socket.AF_UNIX).bind(\"build/s\")"'
expect_passes

if obey_permissions; then
  reset
  mkdir build/shut build/drop build/names locked
  touch build/names/a locked/a
  ln -s ../locked app/locked
  ln -s ../locked/a app/hidden
  chmod 0 build/shut locked
  chmod 300 build/drop
  chmod 400 build/names
  investigate $no_difference 'umask 022; touch log build/drop/$$'

  # What's beside them is still watched, and so is a file that a link names in one.
  investigate 2 'touch log build/z'
  has err "$here/build/z "
  ln -s ../build/drop/h app/h
  investigate 2 'touch log h'
  has err "the link h "
  chmod 700 build/* locked
fi
