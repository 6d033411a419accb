# Shared by the scripts here. Each runs in an empty folder, with the built program in $PROGRAM.

die() { echo "$*"; echo "--- stdout"; cat out; echo "--- stderr"; cat err; exit 1; }

# Runs a command, saves what it prints in the files out and err, and checks its exit code.
expect_exit() {
  expected=$1
  shift
  code=0
  "$@" > out 2> err || code=$?
  [ "$code" = "$expected" ] || die "$*: expected exit code $expected, but got $code"
}

has() { grep -qF -- "$2" "$1" || die "expected '$2' in $1"; }
lacks() { ! grep -qF -- "$2" "$1" || die "didn't expect '$2' in $1"; }
expect_no_report() { [ ! -s out ] || die "expected no report"; }

# Checks every heading of the report and the names below it, given as "Heading: name name".
expect_findings() {
  found=$(awk '/^Summary/ { exit }
    /^  To reproduce/, /^$/ { next }
    /^[A-Z]/ { printf "%s%s:", sep, $0; sep = "\n" }
    /^  [^ ]/ { sub(/:.*/, ""); printf " %s", substr($0, 3) }' out)
  [ "$found" = "$(printf '%s\n' "$@")" ] || die "unexpected findings: $found"
}

# Checks every heading of a report or a replay and the first line of each difference, less any sizes.
expect_lines() {
  found=$(awk '/^(Summary|Both builds)/ { exit }
    /^  To reproduce/, /^$/ { next }
    !/^   / { sub(/, and the size goes .*/, ""); print }' out)
  [ "$found" = "$(printf '%s\n' "$@")" ] || die "unexpected lines: $found"
}

# Prints the command that the report gives to reproduce its one finding.
reproduction() { sed -n '/^  To reproduce: /,/^$/p' out | sed 's/^  To reproduce: //'; }

# Whether the folder $1 lists names according to the order in which they were made. There are enough
# names that a file system which shuffles each folder won't pass by luck.
follows_creation_order() {
  probe=$(mktemp -d -p "$1") || return 1
  mkdir "$probe/1" "$probe/2"
  (cd "$probe/1" && touch a b c d e f g h i j && cd ../2 && touch j i h g f e d c b a)
  one=$(ls -U "$probe/1") two=$(ls -U "$probe/2" | tac)
  rm -r "$probe"
  [ "$one" = "$two" ]
}

# Whether programs can be run from the folder $1. Containers often forbid that in /dev/shm.
runs_programs() {
  probe=$(mktemp -p "$1") || return 1
  chmod +x "$probe"
  [ -x "$probe" ] && answer=0 || answer=1
  rm "$probe"
  return $answer
}

# Makes $scratch in the folder $1. A run there that finds no difference exits with $no_difference,
# and $passes of its variations pass.
use_scratch_in() {
  scratch=$(mktemp -d -p "$1")
  trap 'rm -rf "$scratch"' EXIT
  if follows_creation_order "$1"; then no_difference=0 passes=4; else no_difference=3 passes=3; fi
}

# Runs the rest of the script with $scratch in the working folder, and again on a tmpfs if there's
# one. It's never skipped, so it suits whatever doesn't depend on creation order.
use_each_scratch() {
  if [ -n "${SCRATCH_PLACE:-}" ]; then
    use_scratch_in "$SCRATCH_PLACE"
    return
  fi

  rerun_with_scratch_in "$PWD"
  if runs_programs /dev/shm; then rerun_with_scratch_in /dev/shm; fi
  exit 0
}

rerun_with_scratch_in() {
  echo "With the scratch folder in $1:"
  (cd "$(mktemp -d -p "$PWD")" && SCRATCH_PLACE=$1 sh "$0")
}

# Makes $scratch on a file system where all four variations take hold, or skips the script.
use_ordered_scratch() {
  for place in /dev/shm "$PWD"; do
    if follows_creation_order "$place"; then
      use_scratch_in "$place"
      return
    fi
  done

  echo "needs a file system that lists names by creation order, such as a tmpfs" > "$SKIP_FILE"
  exit 0
}

# Checks the report of a run that found no difference.
expect_passes() {
  expect_findings
  has out 'Summary of 7 builds'
  [ "$(grep -c ': passed$' out)" = $passes ] || die "expected $passes passes"
  [ $passes = 4 ] || has out 'file creation order (reversed): NOT TESTED'
}

# expect_tally TALLY [NOTE] checks the whole report of a run that found no difference, in a source
# whose one file has no creation order. TALLY ends the note on what the first build wrote.
expect_tally() {
  diff - out <<EOF
Summary of 7 builds
  file creation order (reversed): NOT TESTED
    It never took hold: every folder listed its files in the same order. If any has two files, try --scratch on a tmpfs, such as /dev/shm.
  timestamps (397 days earlier): passed
  umask (007 instead of 022): passed
  path length (65 bytes longer): passed
$(printf 'Note: %s\n' ${2:+"$2"} "compared files that the first build wrote $1")
Result: inconclusive. No difference was found, but not every variation took hold.
EOF
}

make_source() {
  mkdir -p app/src
  for name in a b c; do echo "$name" > "app/src/$name"; done
}

# Runs the program in $scratch, with no pause between the first two builds.
drop_rights=
whydiffer() { $drop_rights "$PROGRAM" --scratch "$scratch" --pause 0s "$@"; }

# Root needs no permissions, so from here on `whydiffer` gives up that right. Fails if it can't.
obey_permissions() {
  [ "$(id -u)" = 0 ] || return 0
  without_rights='setpriv --bounding-set=-dac_override,-dac_read_search'
  $without_rights true && drop_rights=$without_rights
}

# investigate EXIT_CODE SHELL_LINE [OPTION...] builds ./app, and checks that no copy is left.
investigate() {
  exit_code=$1 line=$2
  shift 2
  expect_exit "$exit_code" whydiffer "$@" app sh -c "$line"
  [ -z "$(ls -A "$scratch")" ] || die "copies were left in $scratch"
}
