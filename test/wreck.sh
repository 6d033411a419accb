#!/bin/sh
# Whatever a later build does to the folders around its copy, the run ends in a report.
set -eu
. "$(dirname "$0")/helpers.sh"
scratch=$PWD/scratch
mkdir scratch
make_source
obey_permissions || true

# expect_traced DAMAGE SUBJECT runs DAMAGE under the varied umask, with $at as each folder in turn.
expect_traced() {
  for folder in . .. ../..; do
    line="mask=\$(umask); umask 022; echo \$mask > made; at=\$(realpath $folder); cd /
      [ \$mask = 0022 ] || { $1; }"
    investigate 1 "$line" --rounds 1 --only made
    expect_findings "Caused by umask: $2"

    expect_exit 1 whydiffer --rounds 1 --only made --replay umask app sh -c "$line"
    has out "  $2: "
    chmod -R u+rwx "$scratch"
    rm -r "$scratch"/*
  done
}

for damage in 'rm -r "$at"' 'rm -r "$at"; touch "$at"' 'rm -r "$at"; ln -s /usr "$at"' \
  'chmod 0 "$at"' 'chmod 555 "$at"'
do
  expect_traced "$damage" made
  expect_traced "$damage; exit 1" 'the build itself'
done
