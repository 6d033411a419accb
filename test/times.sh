#!/bin/sh
# Old files keep dates that archives can hold, unless that would change which file is newer.
set -eu
. "$(dirname "$0")/helpers.sh"
use_each_scratch
mkdir app
touch -d '1980-01-02 UTC' app/a
touch app/b

# time_of FILE SECONDS prints a source file's time, moved by that much.
time_of() { date -u -d "@$(($(stat -c %Y "app/$1") + $2))" '+%F %T'; }
expect_moved_back() {
  has out "x.tar > $1: time was $(time_of "$1" 0), is $(time_of "$1" $((-397 * 86400 - 3661)))"
}

investigate $no_difference 'umask 022; python3 -m zipfile -c $TMPDIR/x.zip a b && cp a o'
expect_passes

investigate 1 'umask 022; tar -cf x.tar a b'
expect_findings 'Caused by timestamps: x.tar > a x.tar > b'
has out 'x.tar > a: time was 1980-01-02 00:00:00, is 1981-02-02 01:01:01'
expect_moved_back b
has out 'timestamps (397 days earlier): CAUSES DIFFERENCES'

touch -d '1981-12-01 UTC' app/a
touch -d '1982-02-01 UTC' app/b
touch app/c
investigate 1 'umask 022; tar -cf x.tar a b c'
for name in a b c; do expect_moved_back $name; done
