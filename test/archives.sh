#!/bin/sh
# Real archives, made by the usual tools. Creation order is in order.sh.
set -eu
. "$(dirname "$0")/helpers.sh"
use_each_scratch
mkdir app
echo a > app/a
echo b > app/b
chmod 644 app/a app/b
T='tar --sort=name --mtime=@0 --owner=0 --group=0 --numeric-owner'

investigate 1 "touch 1 2 3 4 5 6 7; umask 022; $T -cf x.tar 7 6 5 4 3 2 1" --only x.tar
set --
for n in 1 2 3 4 5; do set -- "$@" "  x.tar > $n: mode was 0644, is 0660"; done
expect_lines 'Caused by umask' "$@" '  x.tar: and 2 more members differ in mode'

expect_exit 1 sh -c "$(reproduction)"
expect_lines 'Differences with umask changed' "$@" \
  '  x.tar > 6: mode was 0644, is 0660' '  x.tar > 7: mode was 0644, is 0660'
[ "$(ls -A "$scratch"/*)" = "$(printf 'first\nsecond\nwork')" ] || die "expected only the builds"
rm -r "$scratch"/*

# The archive's own mode is judged as any file's is.
investigate 1 "$T --owner=\${#PWD} -cf x.tar a" --only x.tar
expect_lines 'Caused by umask' '  x.tar: mode was 0644, is 0660' \
  'Caused by path length' '  x.tar: packed differently'
has out '      - 00000070  '

long=$(printf '%060d/%060d' 1 2)
for format in ustar gnu 'pax --pax-option=delete=atime,delete=ctime'; do
  investigate 1 "mask=\$(umask); umask 022; mkdir -p $long; pwd > $long/p; ln -s \$mask link
    [ \$mask = 0022 ] && cp a c || ln a c; $T --format=$format -cf x.tar a c link $long" --only x.tar
  expect_lines 'Caused by umask' '  x.tar > c: was a file, is a hard link' \
    '  x.tar > link: link target differs' \
    'Caused by path length' "  x.tar > $long/p: contents differ from line 1"
done

# Neither a hostile name nor an archive that isn't compared makes a difference.
investigate $no_difference "umask 022; echo x > m; $T -P --transform 's,^,../../../,' -cf x.tar m
  pwd > m; $T -cf other.tar m" --only x.tar
has out 'Note: compared files that the first build wrote (1 of 1): x.tar'

investigate 2 "$T -cf x.tar a" --only x.tar/a
has err 'nothing'

investigate 1 '[ $(umask) = 0022 ] || e=b; umask 022; echo 1 > m; ar qcD x.a $e m
  pwd > m; ar qD x.a m' --only x.a
expect_lines 'Caused by umask' '  x.a > b: was missing, is a file' \
  'Caused by path length' '  x.a > m (2): contents differ from line 1'

# Each build writes over the first one's archive, which then can't be opened as it was.
investigate 1 'umask 022; pwd > p; ar rcD new.a p; cat new.a > ../../../cache
  ln ../../../cache x.a' --only x.a --rounds 1
expect_lines 'Caused by path length' '  x.a: contents differed, but one of the files has changed since'
