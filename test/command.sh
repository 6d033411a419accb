#!/bin/sh
# A build's command runs as it would if it were typed in the copy's top folder.
set -eu
. "$(dirname "$0")/helpers.sh"
use_each_scratch
mkdir -p app/tools
touch app/README app/tools/README

# write_script PATH LAST_LINE
write_script() { printf '#!/bin/sh\numask 022\n%s\n' "$2" > "app/$1"; chmod +x "app/$1"; }

for script in ./build.sh tools/gen; do
  write_script $script 'echo "Generated by $0" > out'
  expect_exit $no_difference whydiffer app $script
  expect_passes

  expect_exit 0 whydiffer --replay path app $script
  for build in first second; do
    [ "$(cat "$scratch"/*/$build/app/out)" = "Generated by $script" ] || die "wrong name in $build"
  done
  rm -r "$scratch"/*
done

write_script build.sh 'pwd > out'
expect_exit 1 whydiffer app ./build.sh
expect_findings 'Caused by path length: out'

# Whatever the command is and however it's named, it sees just what it sees when a shell starts it.
# The record has no absolute path of the copy's, so any in it would be our doing.
cat > app/record <<'EOF'
#!/bin/sh
umask 022
{
  tr '\0' '\n' < /proc/$$/cmdline
  tr '\0' '\n' < /proc/$$/environ | grep -E '^(PATH|odd\.name|IFS)=' | sort
  grep -E '^(SigBlk|NoNewPrivs|Seccomp)' /proc/self/status
  cat /proc/self/limits
  ls /proc/self/fd
} > seen 2>&1
EOF
chmod +x app/record
not_text=$(printf 'bad\377')
for name in tools/record 'tools/two words' tools/a=b tools/echo "tools/$not_text"; do
  cp app/record "app/$name"
done
ln -s tools app/linked
ln -s ../record app/tools/alias
ln -s "$(command -v sh)" app/tools/binary
printf '#!tools/binary -e\n. ./record\n' > app/interpreted
chmod +x app/interpreted
mkdir elsewhere
cp app/record elsewhere/installed

# A build gets none of the files that are open here, so the command that's run by hand mustn't.
without_open_files() {
  bash -c 'for fd in $(ls /proc/$$/fd); do [ $fd -le 2 ] || exec {fd}>&-; done; exec "$@"' - "$@"
}

# expect_as_typed PATH COMMAND...
expect_as_typed() {
  search=$1
  shift
  rm -rf by-hand
  mkdir by-hand
  cp -a app by-hand
  # timeout finds and starts a program as a shell does, but has no built-in commands to prefer.
  (cd by-hand/app && without_open_files env odd.name=1 IFS=: PATH="$search" timeout 60 "$@")

  expect_exit 0 env odd.name=1 IFS=: PATH="$search" \
    "$PROGRAM" --scratch "$scratch" --pause 0s --replay path app "$@"
  for build in first second; do
    diff by-hand/app/seen "$scratch"/*/$build/app/seen || die "$*: the $build build saw something else"
  done
  rm -r "$scratch"/*
}

for program in ./record .//record ../app/record tools/../record linked/record tools/alias \
  'tools/two words' tools/a=b "tools/$not_text" ./interpreted "$PWD/elsewhere/installed"
do
  expect_as_typed "$PATH" "$program"
done
for folder in tools ./tools ../app/tools linked missing:tools; do
  for program in record a=b echo; do expect_as_typed "$folder:$PATH" $program; done
done
expect_as_typed ".:$PATH" record
expect_as_typed "$PATH:tools" record
expect_as_typed "$PWD/elsewhere:$PATH" installed
expect_as_typed "$PATH" tools/binary record
expect_as_typed "tools:$PATH" binary record
expect_as_typed "$PATH" ./record '' 'two words' '$HOME' '*' a=b -- --help --scratch "$not_text"

# Each build has an empty TMPDIR, which isn't compared, and no input.
rm -r app/*
echo a > app/a
echo typed | investigate 3 \
  'umask 022; mkdir "$TMPDIR/once" && pwd > "$TMPDIR/once/where" && cat a - > out'
expect_tally '(1 of 2): out'
