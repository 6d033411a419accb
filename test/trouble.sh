#!/bin/sh
# Runs that can't give an answer say why, and exit with 2.
set -eu
. "$(dirname "$0")/helpers.sh"
scratch=$PWD/scratch
mkdir scratch
make_source

investigate 2 'echo no compiler >&2; exit 3'
has err 'the first build failed with exit code 3'
has err '| no compiler'

# There's no report, even if the first build wrote its output before it went wrong.
investigate 2 'cp src/a out; echo no compiler >&2; exit 7'
expect_no_report
has err '| no compiler'
investigate 2 'cp src/a out; sleep 30' --timeout 1s
expect_no_report
has err 'the first build ran out of time'

investigate 2 'true'
has err 'the build wrote nothing'
investigate 2 'touch made' --only maid
has err 'the build wrote nothing at maid'

expect_exit 2 "$PROGRAM" app no-such-program
has err "the first build couldn't be started (no-such-program: no such file or folder)"

# expect_not_started PROGRAM WHY
expect_not_started() {
  expect_exit 2 "$PROGRAM" app "$1"
  expect_no_report
  [ "$(tail -n +2 err)" = "whydiffer: the first build couldn't be started ($1$2)" ] ||
    die "unexpected message for $1"
}

echo 'touch made' > app/no-first-line
echo '#!/no/such/shell' > app/no-shell
printf '\177ELF' > app/damaged
chmod +x app/no-first-line app/no-shell app/damaged
for program in ./missing ./no-shell; do expect_not_started $program ': no such file or folder'; done
for program in ./src ./src/a; do expect_not_started $program ': access is denied'; done
ln -s loop app/loop
expect_not_started ./loop ': the path or the operation is invalid'
for program in ./no-first-line ./damaged ''; do
  expect_not_started "$program" " isn't a program, or a script with a #! line"
done

# A build that has started isn't taken for one that couldn't be.
investigate 2 'no-such-program'
has err 'the first build failed with exit code 127'
has err 'no-such-program'

expect_exit 2 "$PROGRAM" missing make
has err 'no such file or folder'
expect_exit 2 "$PROGRAM" app --
has err 'a build command is needed'
expect_exit 2 "$PROGRAM" app --timeout 5s make
has err 'go before SOURCE'
expect_exit 2 "$PROGRAM" --timeout 0s app make
has err 'more than 0s'
expect_exit 2 "$PROGRAM" --rounds 0 app make
has err '--rounds'
