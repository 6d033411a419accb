#!/bin/sh
# A build's command runs as it would if it were typed in the copy's top folder.
set -eu
. "$(dirname "$0")/helpers.sh"
use_ordered_scratch
mkdir -p app/tools
touch app/README app/tools/README

# write_script PATH LAST_LINE
write_script() { printf '#!/bin/sh\numask 022\n%s\n' "$2" > "app/$1"; chmod +x "app/$1"; }
whydiffer() { "$PROGRAM" --scratch "$scratch" --pause 0s "$@"; }

for script in ./build.sh tools/gen; do
  write_script $script 'echo "Generated by $0" > out'
  expect_exit 0 whydiffer app $script
  has out 'Summary of 7 builds'
  [ "$(grep -c ': passed$' out)" = 4 ] || die "expected four passes"

  expect_exit 0 whydiffer --replay path app $script
  for build in first second; do
    [ "$(cat "$scratch"/*/$build/app/out)" = "Generated by $script" ] || die "wrong name in $build"
  done
  rm -r "$scratch"/*
done

write_script build.sh 'pwd > out'
expect_exit 1 whydiffer app ./build.sh
expect_findings 'Caused by path length: out'
