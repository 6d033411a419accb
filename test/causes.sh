#!/bin/sh
# Real builds, whose differences have known causes. Creation order is in order.sh.
set -eu
. "$(dirname "$0")/helpers.sh"
use_each_scratch
make_source

investigate $no_difference 'umask 022; cat src/* > all'
expect_passes

investigate 1 'touch mode; umask 022; stat -c %Y src/a > time; ln -s "$PWD" link'
expect_findings 'Caused by timestamps: time' 'Caused by umask: mode' 'Caused by path length: link'
has out 'mode: mode was 0644, is 0660'
has out 'link: link target differs'

# The special bits are part of a mode.
investigate 1 'mask=$(umask); umask 022; touch tool; [ $mask = 0022 ] || chmod u+s tool'
expect_findings 'Caused by umask: tool'
has out 'tool: mode was 0644, is 4644'

long_path='[ "${PWD#*/b_}" != "$PWD" ]'
investigate 1 "mkdir -m 755 out; if [ \$(umask) = 0007 ] && $long_path; then touch out/both; fi"
expect_findings 'Needs several causes together: umask + path length: out/both'

# The clock is caught by the pause, and doesn't hide what the umask does to the same file.
expect_exit 1 "$PROGRAM" --scratch "$scratch" app sh -c 'date +%s > stamp'
expect_findings 'Varies on its own, under identical conditions: stamp' 'Caused by umask: stamp'
lacks out passed

# Each build's name for this is new, and so it's gone in the next, whatever was changed back.
investigate 1 'umask 022; touch "app-$(date +%s%N).tar"' --rounds 1
has out 'Varies on its own'
lacks out 'Caused by'
lacks out 'CAUSES'

# This differs in the fourth build alone, which is the first with other timestamps.
investigate 1 "umask 022; echo >> '$PWD/count'; wc -l < '$PWD/count' | grep -cx 4 > fluke; true"
expect_findings \
  "Unexplained: seen with timestamps changed, but that couldn't be confirmed as the cause: fluke"
has out 'timestamps (397 days earlier): UNCLEAR'

# This follows the umask only the first two times that it's varied, which is a round too few.
twice="[ \$(umask) = 0022 ] || echo >> '$PWD/varied'
  [ \$(wc -l < '$PWD/varied') -le 2 ] || umask 022"
: > varied
investigate 1 "$twice; touch luck"
expect_findings \
  "Unexplained: seen with umask changed, but that couldn't be confirmed as the cause: luck"

investigate 1 "umask 022; touch made; if $long_path; then echo name too long >&2; exit 7; fi"
expect_findings 'Caused by path length: the build itself'
has out 'failed with exit code 7'
has out '| name too long'

# The folder that holds the copy goes too.
investigate 1 'mask=$(umask); umask 022; touch made; [ $mask = 0022 ] || rm -r "${PWD%/*}"' --only made
expect_findings 'Caused by umask: made'
has out 'made: was a file, is missing'

# Only the first build succeeds, so no variation's files are ever compared.
investigate 1 "mkdir '$PWD/lock' && pwd > made"
expect_findings 'Varies on its own, under identical conditions: the build itself'
lacks out 'no difference'
has out 'path length (65 bytes longer): NOT TESTED'

investigate $no_difference 'umask 022; echo $$ > log; cat src/* > all' --only all

# Each build writes over the first one's output, through a hard link to a cache.
investigate 1 'umask 022; pwd > ../../../cache; ln ../../../cache out' --rounds 1
expect_findings 'Caused by path length: out'
has out "out: contents differed, but one of the files has changed since"

# Names needn't be text.
touch "app/$(printf 'bad\377')"
investigate 1 'cat bad* > "$(printf "two\nlines\377")"'
has out 'mode was 0644, is 0660'

# Nor need a link's targets, and the report still shows how they differ.
investigate 1 '[ $(umask) = 0022 ] && byte=350 || byte=351; ln -s "$(printf "caf\\$byte")" link'
has out "- \$'caf\\xe8'"
has out "+ \$'caf\\xe9'"
