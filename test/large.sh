#!/bin/sh
# Many files, a large one, and a path that's longer than the system's limit.
set -eu
. "$(dirname "$0")/helpers.sh"
scratch=$PWD/scratch
mkdir scratch app
for folder in $(seq 20); do mkdir app/d$folder; (cd app/d$folder && touch $(seq 100)); done

investigate 1 'mkdir out && cp -r d* out' --rounds 1
[ "$(grep -c ': mode was' out)" = 2021 ] || die "expected every new file and folder to be listed"

rm -r app/*
investigate 1 'mask=$(umask); umask 022; head -c 30000000 /dev/zero > large; echo $mask >> large' --rounds 1
expect_findings 'Caused by umask: large'
has out 'contents differ from offset 30000002'

name=$(printf '%0250d' 0)
mkdir -p "app/$(for _ in $(seq 20); do printf '%s/' "$name"; done)"
investigate 1 'find . -type d -name "0*" -execdir touch made ";"' --rounds 1
[ "$(grep -c ': mode was' out)" = 20 ] || die "expected every level to be listed"

# A watched folder is watched all the way down, whatever its names are.
mv app "$(printf 'bad\377')"
mkdir app
ln -s "$(printf '../bad\377')" app/deep
for file in "$(printf 'bad\377')" .hidden.tmp; do
  export FILE="$file"
  find app/deep/ -mindepth 20 -type d -execdir touch "$FILE" ';'
  investigate 2 'touch log; find deep/ -mindepth 20 -type d -execdir touch "$FILE" ";"'
  has err 'the link deep leads out of the source'
done

# A large member, and many members. Those that reach the limits are in slow/bombs.sh.
rm app/deep
investigate 1 'mask=$(umask); umask 022; { head -c 30000000 /dev/zero; echo $mask; } > large
  tar --mtime=@0 -cf - large | gzip -n1 > x.tgz' --only x.tgz --rounds 1
expect_lines 'Caused by umask' '  x.tgz > large: contents differ from offset 30000002'

# A zip with this many needs zip64.
python3 -c 'import zipfile
for mask, mode in [("0022", 0o644), ("0007", 0o660)]:
    with zipfile.ZipFile(f"app/{mask}", "w") as file:
        for number in range(66_000):
            info = zipfile.ZipInfo(str(number))
            info.external_attr = mode << 16
            file.writestr(info, "")'
investigate 1 'mask=$(umask); umask 022; cp $mask x.zip' --only x.zip --rounds 1
has out '  x.zip: and 65995 more members differ in mode'
