#!/bin/sh
# Builds are stopped at their time limit, and nothing that one starts is there for the next.
set -eu
. "$(dirname "$0")/helpers.sh"
use_each_scratch
make_source
export PIDS="$PWD/pids"
: > pids

expect_all_stopped() {
  [ -s pids ] || die "no process was started"
  for pid in $(cat pids); do ! kill -0 "$pid" 2> /dev/null || die "$pid is still running"; done
  : > pids
}

# Fails if an earlier build's process is alive, and then leaves three of its own: one in the
# background, one in a session of its own, and one that ignores SIGTERM.
cat > app/litter.sh <<'END'
for pid in $(cat "$PIDS"); do if kill -0 "$pid" 2> /dev/null; then exit 9; fi; done
umask 022
touch made
sleep 60 &
echo $! >> "$PIDS"
setsid sh -c 'sleep 60 > /dev/null 2>&1 & echo $! >> "$PIDS"'
(trap '' TERM; exec sleep 60) &
echo $! >> "$PIDS"
END

investigate $no_difference 'sh litter.sh'
has out 'processes were left running by 7 builds'
[ "$(tail -n 2 out | head -n 1)" = 'Note: compared files that the first build wrote (1 of 5): made' ] ||
  die "expected the note on compared files to be the last"
expect_all_stopped

investigate 2 'sh litter.sh; trap "" TERM; echo $$ >> "$PIDS"; exec sleep 60' --timeout 2s
has err 'the first build ran out of time'
expect_all_stopped

investigate 1 'mask=$(umask); sh litter.sh; [ $mask = 0022 ] || sleep 60' --timeout 3s --rounds 1
expect_findings 'Caused by umask: the build itself'
has out 'ran out of time'
expect_all_stopped

# A build that kills the process that's watching it.
investigate 2 'sh litter.sh; echo $$ >> "$PIDS"; kill -9 $PPID; exec sleep 60' --timeout 3s
expect_all_stopped

# And one that kills the keeper above that too.
investigate 2 'sh litter.sh; echo $$ >> "$PIDS"
  kill -9 $(cut -d " " -f 4 /proc/$PPID/stat) $PPID; exec sleep 60' --timeout 3s
has err "the process that keeps a build's time limit was killed by signal 9"
expect_all_stopped

# Nor does it get past the limit by pausing its parent or itself, or by closing its output.
for trick in 'kill -STOP $PPID' 'kill -STOP $$' 'exec >&- 2>&-'; do
  started=$(date +%s)
  investigate 2 "echo \$\$ >> \"\$PIDS\"; $trick; exec sleep 60" --timeout 1s
  has err 'the first build ran out of time'
  [ $(($(date +%s) - started)) -lt 30 ] || die "$trick: the build wasn't stopped in time"
  expect_all_stopped
done

# Endless output doesn't keep the time limit from working.
investigate 2 'yes' --timeout 1s
has err 'ran out of time'

# A signal stops the build, which has a moment to clean up, and removes the copies.
"$PROGRAM" --scratch "$scratch" app sh -c 'clean() { sleep 0.1; touch "$PIDS.cleaned"; }
  trap clean TERM; sh litter.sh; touch "$PIDS.ready"; sleep 60' > out 2> err &
program=$!
for _ in $(seq 300); do [ -e pids.ready ] || sleep 0.1; done
kill -TERM $program
code=0
wait $program || code=$?
[ $code = 143 ] || die "expected to end by SIGTERM, but got $code"
[ -z "$(ls -A "$scratch")" ] || die "copies were left after a signal"
[ -e pids.cleaned ] || die "the build had no time to clean up"
expect_all_stopped

# Ctrl-Z doesn't suspend the run, so the time limit is kept with no SIGCONT. In case it does,
# timeout ends it.
timeout -s KILL 9 sh -c 'echo $$ > program; exec "$@"' - "$PROGRAM" --scratch "$scratch" \
  --timeout 2s app sh -c 'echo $$ >> "$PIDS"; exec sleep 10' > out 2> err &
for _ in $(seq 80); do [ -s pids ] || sleep 0.1; done
sleep 1
kill -TSTP "$(cat program)"
code=0
wait $! || code=$?
[ $code = 2 ] || die "expected exit code 2 after SIGTSTP, but got $code"
has err "whydiffer: can't be suspended, since builds have a time limit. Ctrl-C stops it"
has err 'the first build ran out of time'
expect_all_stopped

# The whole report, with the note on leftovers.
rm -r app/*
echo a > app/a
investigate 3 'umask 022; sleep 30 & cp a out'
expect_tally '(1 of 2): out' 'processes were left running by 7 builds, and were stopped.'
