#!/bin/sh
# Small archives that unpack to the limits, and past them.
# Run it in an empty folder, with the built program in $PROGRAM.
set -eu
. "$(dirname "$0")/../test/helpers.sh"
scratch=$PWD/scratch
mkdir scratch app
ends='mask=$(umask); umask 022; { cat start; printf $mask | gzip -n; } > x'

# replay SHELL_LINE
replay() {
  expect_exit 1 whydiffer --replay umask app sh -c "$1"
  rm -r "$scratch"/*
}

expect_plain() {
  has out "  $1: contents differ from offset"
  lacks out ' > '
}

# With the umask's four digits, this comes to just 4 GiB.
head -c 16M /dev/zero | gzip -n > zeros
{ cat $(yes zeros | head -255); head -c $((16 * 1024 * 1024 - 4)) /dev/zero | gzip -n; } > app/start
replay "$ends"
expect_lines 'Differences with umask changed' '  x > (unpacked): contents differ from offset 4294967294'

# The archive around it counts that and its own member, so it's past the limit.
replay "$ends; ar rcD x.a x; rm x"
expect_plain x.a

# Ctrl-C doesn't wait for the unpacking, and leaves nothing behind.
expect_exit 124 timeout -s INT -k 5 1 "$PROGRAM" --scratch "$scratch" --pause 0s --replay umask \
  app sh -c "$ends"
[ -z "$(ls -A "$scratch")" ] || die "copies were left in $scratch"

# The gzip's own member makes this one too many.
empty=$(printf '%-16s%-32s%-10s`' a 0 0)
{ echo '!<arch>'; yes "$empty" | head -1000000; } | gzip -1 > app/start
replay 'mask=$(umask); umask 022; { cat start; gzip -n < /dev/null; } > x; [ $mask = 0022 ] || cp start x'
expect_plain x
