#!/bin/sh
# Runs that can't give an answer say why, and exit with 2.
set -eu
. "$(dirname "$0")/helpers.sh"
scratch=$PWD/scratch
mkdir scratch
make_source

investigate 2 'echo no compiler >&2; exit 3'
has err 'the first build failed with exit code 3'
has err '| no compiler'

investigate 2 'true'
has err 'the build wrote nothing'
investigate 2 'touch made' --only maid
has err 'the build wrote nothing at maid'

expect_exit 2 "$PROGRAM" app no-such-program
has err "the first build couldn't be started (no-such-program: no such file or folder)"
expect_exit 2 "$PROGRAM" missing make
has err 'no such file or folder'
expect_exit 2 "$PROGRAM" app --
has err 'a build command is needed'
expect_exit 2 "$PROGRAM" app --timeout 5s make
has err 'go before SOURCE'
expect_exit 2 "$PROGRAM" --timeout 0s app make
has err 'more than 0s'
expect_exit 2 "$PROGRAM" --rounds 0 app make
has err '--rounds'
