#!/bin/sh
# Real archives, made by the usual tools. Creation order is in order.sh.
set -eu
. "$(dirname "$0")/helpers.sh"
use_each_scratch
mkdir app
echo a > app/a
echo b > app/b
chmod 644 app/a app/b
touch -d '2020-01-01 UTC' app/a app/b app
T='tar --sort=name --mtime=@0 --owner=0 --group=0 --numeric-owner'

investigate 1 "mkdir s; pwd > s/where; date +%N > s/when; cp a s; umask 022
  $T -cf - s | gzip -n > x.tar.gz" --only x.tar.gz
expect_lines 'Varies on its own, under identical conditions' \
  '  x.tar.gz > s/when: contents differ from line 1' \
  'Caused by umask' '  x.tar.gz > s: mode was 0755, is 0770' \
  '  x.tar.gz > s/a: mode was 0644, is 0640' '  x.tar.gz > s/when: mode was 0644, is 0660' \
  '  x.tar.gz > s/where: mode was 0644, is 0660' \
  'Caused by path length' '  x.tar.gz > s/where: contents differ from line 1'

investigate 1 'umask 022; gzip -k a' --only a.gz
expect_lines 'Caused by timestamps' \
  '  a.gz > (unpacked): time was 2020-01-01 00:00:00, is 2021-02-01 01:01:01'

investigate 1 '[ $(umask) = 0022 ] && n=9 || n=1; umask 022; cat a | gzip -n -$n > a.gz' --only a.gz
expect_lines 'Caused by umask' '  a.gz: packed differently'
has out '      + 00000000  1f 8b 08 00 00 00 00 00 04 03'

investigate 1 'umask 022; pwd > p; ar rcD lib.a a p; touch -d 2020-01-01 lib.a; zip -qX x.zip lib.a' \
  --only x.zip
expect_lines 'Caused by path length' '  x.zip > lib.a > p: contents differ from line 1'

# A zip has no zone, so its times are as the build's own TZ had them.
for option in -0 -9 -fz; do
  investigate 1 "mask=\$(umask); umask 022; ln -s \$mask link; touch -hd 2020-01-01 link
    TZ=XYZ-1 zip -qXy $option x.zip a link" --only x.zip
  expect_lines 'Caused by timestamps' \
    '  x.zip > a: time was 2020-01-01 01:00:00, is 2021-02-01 02:01:02' \
    'Caused by umask' '  x.zip > link: link target differs'
done

# Written to a pipe, a zip has each member's sizes after its data.
investigate 1 'umask 022; pwd > p; touch -d 2020-01-01 p; zip -qX - p | cat > x.zip' --only x.zip
expect_lines 'Caused by path length' '  x.zip > p: contents differ from line 1'

for option in '-P secret' '-Z bzip2'; do
  investigate 1 "umask 022; yes \$PWD | head -99 > p; zip -q $option x.zip p" --only x.zip
  has out '  x.zip: contents differ from offset'
  lacks out 'x.zip > p'
done

investigate 1 'umask 022; pwd | gzip -n | head -c -4 > x.gz' --only x.gz
expect_findings 'Caused by path length: x.gz'
has out '  x.gz: contents differ from offset'

investigate $no_difference "umask 022; mkdir s; touch s/1 s/2 s/3; $T -cf - s | gzip -n > x.tar.gz" \
  --only x.tar.gz
has out 'Note: compared files that the first build wrote (1 of 1): x.tar.gz'

investigate $no_difference 'umask 022; cat a | gzip -n | head -c -4 > cut.gz; echo plain > plain.zip'
has out 'Note: compared files that the first build wrote (2 of 4): cut.gz, plain.zip'

investigate 1 "touch 1 2 3 4 5 6 7; umask 022; $T -cf x.tar 7 6 5 4 3 2 1" --only x.tar
set --
for n in 1 2 3 4 5; do set -- "$@" "  x.tar > $n: mode was 0644, is 0660"; done
expect_lines 'Caused by umask' "$@" '  x.tar: and 2 more members differ in mode'

expect_exit 1 sh -c "$(reproduction)"
expect_lines 'Differences with umask changed' "$@" \
  '  x.tar > 6: mode was 0644, is 0660' '  x.tar > 7: mode was 0644, is 0660'
[ "$(ls -A "$scratch"/*)" = "$(printf 'first\nsecond\nwork')" ] || die "expected only the builds"
rm -r "$scratch"/*

# The archive's own mode is judged as any file's is.
investigate 1 "$T --owner=\${#PWD} -cf x.tar a" --only x.tar
expect_lines 'Caused by umask' '  x.tar: mode was 0644, is 0660' \
  'Caused by path length' '  x.tar: packed differently'
has out '      - 00000070  '

long=$(printf '%060d/%060d' 1 2)
for format in ustar gnu 'pax --pax-option=delete=atime,delete=ctime'; do
  investigate 1 "mask=\$(umask); umask 022; mkdir -p $long; pwd > $long/p; ln -s \$mask link
    [ \$mask = 0022 ] && cp a c || ln a c; $T --format=$format -cf x.tar a c link $long" --only x.tar
  expect_lines 'Caused by umask' '  x.tar > c: was a file, is a hard link' \
    '  x.tar > link: link target differs' \
    'Caused by path length' "  x.tar > $long/p: contents differ from line 1"
done

# The holes are a part of the contents. There are too many runs for one header.
for format in gnu pax 'pax --sparse-version=0.0' 'pax --sparse-version=0.1'; do
  investigate 1 "umask 022; for n in \$(seq 40); do truncate -s \$((n * 20000)) p; echo \$n >> p; done
    echo \${#PWD} >> p; $T --format=$format --sparse -cf x.tar p" --only x.tar --rounds 1
  has out '  x.tar > p: contents differ from offset 80000'
done

# Neither a hostile name nor an archive that isn't compared makes a difference.
investigate $no_difference "umask 022; echo x > m; $T -P --transform 's,^,../../../,' -cf x.tar m
  pwd > m; $T -cf other.tar m" --only x.tar
has out 'Note: compared files that the first build wrote (1 of 1): x.tar'

investigate 2 "$T -cf x.tar a" --only x.tar/a
has err 'nothing'

investigate 1 '[ $(umask) = 0022 ] || e=b; umask 022; echo 1 > m; ar qcD x.a $e m
  pwd > m; ar qD x.a m' --only x.a
expect_lines 'Caused by umask' '  x.a > b: was missing, is a file' \
  'Caused by path length' '  x.a > m (2): contents differ from line 1'

# Each build writes over the first one's archive, which then can't be opened as it was.
investigate 1 'umask 022; pwd > p; ar rcD new.a p; cat new.a > ../../../cache
  ln ../../../cache x.a' --only x.a --rounds 1
expect_lines 'Caused by path length' '  x.a: contents differed, but one of the files has changed since'
