# Shared by the scripts here. Each runs in an empty folder, with the built program in $PROGRAM.

die() { echo "$*"; echo "--- stdout"; cat out; echo "--- stderr"; cat err; exit 1; }

# Runs a command, saves what it prints in the files out and err, and checks its exit code.
expect_exit() {
  expected=$1
  shift
  code=0
  "$@" > out 2> err || code=$?
  [ "$code" = "$expected" ] || die "$*: expected exit code $expected, but got $code"
}

has() { grep -qF -- "$2" "$1" || die "expected '$2' in $1"; }
lacks() { ! grep -qF -- "$2" "$1" || die "didn't expect '$2' in $1"; }

# Checks every heading of the report and the names below it, given as "Heading: name name".
expect_findings() {
  found=$(awk '/^Summary/ { exit }
    /^  To reproduce/, /^$/ { next }
    /^[A-Z]/ { printf "%s%s:", sep, $0; sep = "\n" }
    /^  [^ ]/ { sub(/:.*/, ""); printf " %s", substr($0, 3) }' out)
  [ "$found" = "$(printf '%s\n' "$@")" ] || die "unexpected findings: $found"
}

# Whether the folder $1 lists names according to the order in which they were made.
follows_creation_order() {
  probe=$(mktemp -d -p "$1") || return 1
  mkdir "$probe/1" "$probe/2"
  (cd "$probe" && touch 1/a 1/b 1/c 2/c 2/b 2/a)
  one=$(ls -U "$probe/1") two=$(ls -U "$probe/2")
  rm -r "$probe"
  [ "$one" != "$two" ]
}

# Makes $scratch on a file system where all four variations take hold, or skips the script.
use_ordered_scratch() {
  if ! follows_creation_order /dev/shm; then
    echo "needs a tmpfs at /dev/shm" > "$SKIP_FILE"
    exit 0
  fi
  scratch=$(mktemp -d -p /dev/shm)
  trap 'rm -rf "$scratch"' EXIT
}

make_source() {
  mkdir -p app/src
  for name in a b c; do echo "$name" > "app/src/$name"; done
}

# investigate EXIT_CODE SHELL_LINE [OPTION...] builds ./app, and checks that no copy is left.
investigate() {
  exit_code=$1 line=$2
  shift 2
  expect_exit "$exit_code" "$PROGRAM" --scratch "$scratch" --pause 0s "$@" app sh -c "$line"
  [ -z "$(ls -A "$scratch")" ] || die "copies were left in $scratch"
}
