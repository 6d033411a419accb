#!/bin/sh
# The source stays untouched, and no build sees what another left.
set -eu
. "$(dirname "$0")/helpers.sh"
use_each_scratch
make_source
mkdir vendor
echo zlib > vendor/z
ln -s "$PWD/app/src/a" app/absolute
ln -s "$PWD/app/not-yet" app/dangling
ln -s "../../../../../../../../../../../../../../../..$PWD/app/src" app/climbing
ln -s ../vendor app/vendor
ln -s /dev/stdout app/log
ln app/src/b app/hard
mkfifo app/pipe

describe_source() { find app -printf '%p %y %m %i %s %T@ %C@ %l\n' | sort; cat app/src/*; }
describe_source > before

investigate $no_difference 'set -e; umask 022; cat vendor/z > z
  for file in absolute dangling climbing/c hard; do echo changed >> $file; done
  grep -q changed src/a; chmod 600 src/b; rm -r src'
has out 'the link absolute points to src/a'
has out 'the copies leave out pipe'

investigate $no_difference 'set -e; umask 022; mkdir once ../once ../../once "$TMPDIR/once"'

# Started from the source, with it open, the program passes on no way back to it.
(
  cd app && exec 7< .
  OLDPWD=$PWD "$PROGRAM" --scratch "$scratch" --pause 0s --replay path . sh -c \
    'umask 022; touch made; touch /proc/self/fd/7/made ${OLDPWD:+"$OLDPWD/made"} 2> /dev/null
    touch "$(tr "\0" "\n" < /proc/$$/environ | sed -n "s/^PWD=//p")/made"'
) > out 2> err || die "expected the build to stay in its copy"
rm -r "$scratch"/*

# Any link into /proc or /dev is kept as it is, unless it comes back to the source.
mkdir system
for target in /proc/self /proc/self/* /proc/thread-self/fd/1 /proc/mounts /proc/1/exe /dev/fd/1 \
  /dev/std* /dev/null
do
  [ "$target" = /proc/self/root ] || ln -s "$target" "system/$(echo "$target" | tr / _)"
done
ln -s "/proc/self/root$PWD/system/new" system/back
expect_exit 0 whydiffer --replay path system touch back
[ ! -e system/new ] || die "the build wrote to the source"
for link in system/_*; do
  [ "$(readlink "$scratch"/*/first/"$link")" = "$(readlink "$link")" ] || die "$link was changed"
done
rm -r "$scratch"/*

# Outputs are read and removed even if the build locks them.
(
  obey_permissions || exit 0
  investigate 1 'mkdir -p shut/in; pwd > shut/in/secret; chmod 0 shut/in/secret shut/in shut; chmod 555 .'
  expect_findings 'Caused by path length: shut/in/secret'
)

# Two runs at once each keep to their own copies.
"$PROGRAM" --scratch "$scratch" app sh -c 'umask 022; echo 1 >> made' > other 2>&1 &
expect_exit $no_difference "$PROGRAM" --scratch "$scratch" app sh -c 'umask 022; echo 2 >> made'
code=0
wait $! || code=$?
[ $code = $no_difference ] || die "the other run exited with $code: $(cat other)"

expect_exit 2 "$PROGRAM" --scratch app/src app touch made
has err 'inside the source'
expect_exit 2 env TMPDIR="$PWD/app" "$PROGRAM" app touch made
has err 'inside the source'
investigate 2 "touch $(pwd -P)/app/made"
has err 'use relative paths'

# The same goes for a path to it through a link, as $PWD often is, or one that's joined to an option.
ln -s app alias
investigate 2 "touch $PWD/alias/made"
has err 'use relative paths'
investigate 2 "env -C$PWD/app touch made"
has err 'use relative paths'

# /proc/self/cwd is the source for the program here, but the copy for the build.
(cd app && whydiffer --replay path . touch /proc/self/cwd/made) > out 2> err ||
  die "expected /proc/self/cwd to be allowed"
rm -r "$scratch"/*

describe_source | diff before -

# A build that finds the source anyway is stopped and reported.
export ORIGINAL="$PWD/app"
investigate 2 'touch made "$ORIGINAL/src/a"'
has err 'the source changed during the run'
has err 'app/src/a'
lacks err 'build 2'
