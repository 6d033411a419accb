#!/bin/sh
# Many files, a large one, and a path that's longer than the system's limit.
set -eu
. "$(dirname "$0")/helpers.sh"
scratch=$PWD/scratch
mkdir scratch app
for folder in $(seq 20); do mkdir app/d$folder; (cd app/d$folder && touch $(seq 100)); done

investigate 1 'mkdir out && cp -r d* out' --rounds 1
[ "$(grep -c ': mode was' out)" = 2021 ] || die "expected every new file and folder to be listed"

rm -r app/*
investigate 1 'mask=$(umask); umask 022; head -c 30000000 /dev/zero > large; echo $mask >> large' --rounds 1
expect_findings 'Caused by umask: large'
has out 'contents differ from offset 30000002'

name=$(printf '%0250d' 0)
mkdir -p "app/$(for _ in $(seq 20); do printf '%s/' "$name"; done)"
investigate 1 'find . -type d -name "0*" -execdir touch made ";"' --rounds 1
[ "$(grep -c ': mode was' out)" = 20 ] || die "expected every level to be listed"

# A watched folder is watched all the way down, whatever its names are.
mv app "$(printf 'bad\377')"
mkdir app
ln -s "$(printf '../bad\377')" app/deep
for file in "$(printf 'bad\377')" .hidden.tmp; do
  export FILE="$file"
  find app/deep/ -mindepth 20 -type d -execdir touch "$FILE" ';'
  investigate 2 'touch log; find deep/ -mindepth 20 -type d -execdir touch "$FILE" ";"'
  has err 'the link deep leads out of the source'
done
