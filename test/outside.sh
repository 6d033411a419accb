#!/bin/sh
# A run stops if a build changes a place that a link in the source leads out to.
set -eu
. "$(dirname "$0")/helpers.sh"
use_each_scratch
here=$(pwd -P)

# Starts again with an empty folder named build, and a source that has a link to it.
reset() {
  rm -rf app build
  make_source
  mkdir build
  ln -s ../build app/build
}

# expect_stopped BUILDS LINK PATH SHELL_LINE [OPTION...]. A replay doesn't count its builds.
expect_stopped() {
  builds=$1 link=$2 changed=$3
  shift 3
  investigate 2 "$@"
  [ ! -s out ] || die "expected no report"
  [ "$(grep -c '^build ' err)" = "$builds" ] || die "expected $builds builds"
  has err "the link $link "
  has err " $here/$changed "
  has err 'replace the link with a real file or folder, or name the outputs with --only'
}

reset
through_link='umask 022; pwd > build/h; echo done > log'
expect_stopped 1 build build/h "$through_link"

# Now h is already there.
expect_stopped 1 build build/h "$through_link"
expect_stopped 0 build build/h "$through_link" --replay path

investigate $no_difference "$through_link" --only log
expect_passes
investigate 2 "$through_link" --only build
has err "--only build leads through a link to somewhere that's neither in the copy nor beside it"

reset
ln -s ../not-yet app/out
expect_stopped 1 out not-yet 'umask 022; pwd > out; echo done > log'

under_umask='[ $(umask) = 0022 ] || touch build/x; umask 022; echo done > log'
expect_stopped 5 build build/x "$under_umask"
expect_stopped 0 build build/x "$under_umask" --replay umask

reset
mkdir vendor
echo v > vendor/v
ln -s ../vendor app/vendor
ln -s /dev/null app/null
ln -s /dev/stdout app/say
ln -s "$scratch" app/scratch
investigate $no_difference 'umask 022; cat vendor/v > out; echo x > null; echo x > say'
expect_passes
