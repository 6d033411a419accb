#!/bin/sh
# Real archives, made by the usual tools. Creation order is in order.sh.
set -eu
. "$(dirname "$0")/helpers.sh"
use_each_scratch
mkdir app
echo a > app/a
echo b > app/b
chmod 644 app/a app/b

investigate 1 '[ $(umask) = 0022 ] || e=b; umask 022; echo 1 > m; ar qcD x.a $e m
  pwd > m; ar qD x.a m' --only x.a
expect_lines 'Caused by umask' '  x.a > b: was missing, is a file' \
  'Caused by path length' '  x.a > m (2): contents differ from line 1'

# Each build writes over the first one's archive, which then can't be opened as it was.
investigate 1 'umask 022; pwd > p; ar rcD new.a p; cat new.a > ../../../cache
  ln ../../../cache x.a' --only x.a --rounds 1
expect_lines 'Caused by path length' '  x.a: contents differed, but one of the files has changed since'
