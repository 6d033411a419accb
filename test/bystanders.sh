#!/bin/sh
# Processes that no build started aren't stopped, waited for or counted as leftovers.
set -eu
. "$(dirname "$0")/helpers.sh"
use_each_scratch
mkdir app
touch app/a app/b
export PIDS="$PWD/pids"

# wait_until COMMAND...
wait_until() {
  for _ in $(seq 100); do "$@" && return || sleep 0.1; done
  die "gave up waiting for: $*"
}

# The tee is whydiffer's own child.
expect_exit 1 bash -c '"$@" > >(tee report.txt); exit $?' - \
  "$PROGRAM" --scratch "$scratch" --pause 0s app sh -c 'pwd > o'
wait_until grep -q 'Result: the builds differ' out
wait_until grep -q 'Result: the builds differ' report.txt

# Makes the file done, but only if it outlives the run.
cat > job.sh <<'END'
for _ in $(seq 300); do [ -e over ] && exec touch done || sleep 0.1; done
END

# beside SCRIPT EXIT_CODE SHELL_LINE [OPTION...] runs a script that ends by becoming whydiffer.
beside() {
  script=$1 exit_code=$2 line=$3
  shift 3
  rm -f over done
  : > pids
  expect_exit "$exit_code" sh -c "$script"'
    exec "$@"' - "$PROGRAM" --scratch "$scratch" --pause 0s "$@" app sh -c "$line"
  touch over
  wait_until test -e done
  for pid in $(cat pids); do ! kill -0 "$pid" 2> /dev/null || die "$pid is still running"; done
}

beside 'sh job.sh &' $no_difference 'umask 022; touch o'
lacks out processes

daemon='for pid in $(cat "$PIDS"); do ! kill -0 $pid || exit 9; done
  setsid sleep 60 & echo $! >> "$PIDS"; umask 022; touch o'
beside 'sh job.sh &' $no_difference "$daemon"
has out 'processes were left running by 7 builds'

# The same goes for what those processes start, however the build ends. Each of these jobs loses
# its parent while the first build runs.
for start in '' setsid; do
  orphan="(for _ in \$(seq 300); do [ -s pids ] || sleep 0.1; done; $start sh job.sh &) &"
  beside "$orphan" 0 "$daemon; sleep 0.3" --replay nothing
  beside "$orphan" 2 "$daemon; sleep 0.3; exit 1"
  beside "$orphan" 2 "$daemon; sleep 60" --timeout 1s
  beside "$orphan" 2 "$daemon; sleep 0.3; kill -9 \$PPID; sleep 60" --timeout 3s
done
