#!/bin/sh
# PATH can't lead a build back to the source.
set -eu
. "$(dirname "$0")/helpers.sh"
use_each_scratch
mkdir -p app/bin app2/bin linked
touch app/a app/b
cat > app/bin/tool <<'END'
#!/bin/sh
umask 022; dirname "$(readlink -f "$0")" > o
END
chmod +x app/bin/tool
cp app/bin/tool app2/bin
ln -s ../app/bin/tool linked/tool

# with_path EXIT_CODE ENTRIES ARGUMENT...
with_path() {
  exit_code=$1 entries=$2
  shift 2
  expect_exit "$exit_code" env PATH="$entries:$PATH" "$PROGRAM" --scratch "$scratch" --pause 0s "$@"
}

# expect_refused ENTRY ARGUMENT...
expect_refused() {
  with_path 2 "$@"
  for words in PATH "$1" relative; do has err "$words"; done
  lacks err 'build 1'
}

for entry in "$PWD/app/bin" "$PWD/linked"; do
  expect_refused "$entry" app tool
  expect_refused "$entry" --replay path app tool
done
expect_refused "$PWD/app/not/yet" app touch o

for entries in bin "$PWD:bin:$PWD/app2/bin:$PWD/linked"; do
  with_path 1 "$entries" app tool
  expect_lines 'Caused by path length' '  o: contents differ from line 1'
done

with_path $no_difference "$PWD/app2/bin:$PWD/linked" app tool
with_path $no_difference "$PWD/linked" app sh -c 'umask 022; touch o'
