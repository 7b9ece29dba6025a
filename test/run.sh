#!/bin/sh
# Tests the output and exit codes of the built program, $PROGRAM. It runs in an empty folder.
set -eu

# Runs a command, saves what it prints in the files out and err, and checks its exit code.
expect_exit() {
  expected_code=$1
  shift
  code=0
  "$@" > out 2> err || code=$?
  if [ "$code" != "$expected_code" ]; then
    echo "$*: expected exit code $expected_code, but got $code: $(cat err)"
    exit 1
  fi
}

expect_text() {
  grep -qF -- "$2" "$1" || { echo "expected '$2' in $1, but got: $(cat "$1")"; exit 1; }
}

echo 'w(n) = w(n - 1) + w(n - 2); w(0) = 1; w(1) = 1; w(6)' > stairs
expect_exit 0 "$PROGRAM" stairs
expect_text err 'w(6) = 13'

expect_exit 2 "$PROGRAM" missing
expect_text err 'no such file or folder'

expect_exit 0 "$PROGRAM" --help
expect_text out usage
expect_text out '--table FILE'

# The formula's own file is never overwritten, even under another name.
ln -s stairs soft
ln stairs hard
for name in stairs soft hard; do
  expect_exit 2 "$PROGRAM" stairs -o "$name"
  expect_exit 2 "$PROGRAM" -o "$name" < stairs
  expect_text err "the formula's own file"
  expect_text stairs 'w(0) = 1'
done

# Nor is a formula that the program can't know to be its own.
for name in stairs soft hard; do
  cat stairs | expect_exit 2 "$PROGRAM" -o "$name"
  expect_text err "isn't a picture"
  expect_text "$name" 'w(0) = 1; w(1) = 1; w(6)'
  cmp stairs hard
done
(echo '# Stairs'; cat stairs) > titled
{ read -r _; expect_exit 2 "$PROGRAM" -o titled; } < titled
expect_text err "isn't a picture"
expect_text titled '# Stairs'

# Devices, pipes and the standard streams are written, and never read.
expect_exit 0 "$PROGRAM" stairs -o /dev/null
mkfifo pipe
timeout 60 cat pipe > piped &
expect_exit 0 timeout 60 "$PROGRAM" stairs -o pipe
wait
expect_text piped '</svg>'
for stream in /dev/stdout /dev/stderr /dev/fd/1 /dev/fd/2; do
  echo 'an earlier line' > log
  "$PROGRAM" stairs -o "$stream" >> log 2>&1
  expect_text log 'an earlier line'
  expect_text log '</svg>'
done

# A picture is written, whether or not one is there already.
for _ in new again; do
  expect_exit 0 "$PROGRAM" -o other.svg < stairs
  expect_text other.svg 'w(6) = 13'
done
expect_exit 3 "$PROGRAM" -o missing/other.svg < stairs
expect_exit 3 "$PROGRAM" -o . < stairs
ln -s loop loop
expect_exit 3 "$PROGRAM" -o loop < stairs
expect_exit 3 "$PROGRAM" stairs -o loop

# A key never replaces a formula either.
for name in stairs soft hard; do
  expect_exit 2 "$PROGRAM" stairs --table "$name"
  expect_exit 2 "$PROGRAM" --table "$name" < stairs
  expect_text err "--table is the formula's own file"
  cat stairs | expect_exit 2 "$PROGRAM" --table "$name"
  expect_text err "isn't an answer key"
  expect_text "$name" 'w(0) = 1; w(1) = 1; w(6)'
done

# Not even one that's saved while the picture, which is more than a pipe holds, is being read.
timeout 60 sh -c '{ head -c 1; cp stairs late; cat; } < pipe' > piped &
expect_exit 2 timeout 60 "$PROGRAM" stairs --ask 'w(12)' -o pipe --table late
wait
cmp stairs late

# A key is printed to a stream, and never replaces the file that the stream goes to.
for stream in /dev/stdout /dev/stderr /dev/fd/1 /dev/fd/2; do
  echo 'an earlier line' > log
  "$PROGRAM" stairs -o other.svg --table "$stream" >> log 2>&1
  expect_text log 'an earlier line'
  expect_text log 'w(5) = 8'
done
for name in missing/key . loop /dev/full; do
  expect_exit 3 "$PROGRAM" stairs --table "$name"
done

# The key and the picture can't share a place, whatever it's called, and even if it isn't there yet.
expect_clash() {
  expect_exit 2 timeout 60 "$PROGRAM" stairs "$@"
  expect_text err 'the table and the picture need different files'
  test ! -s out
  test ! -e folder/both
}

mkdir folder
ln -s folder shortcut
ln -s folder/both dangling
ln -s dangling chained
for name in folder/both "$PWD/folder/both" folder/../folder/both shortcut/both dangling chained; do
  expect_clash -o folder/both --table "$name"
  expect_clash -o "$name" --table dangling
done
touch empty
ln empty twin
expect_clash -o empty --table twin
expect_clash -o pipe --table pipe
expect_clash -o /dev/null --table /dev/null

# expect_exit sends standard output to the file out.
ln -s /dev/stdout printed
for name in /dev/stdout /dev/fd/1 printed out; do
  expect_clash --table "$name"
  expect_clash -o "$name" --table /dev/stdout
done

# Places that only look alike are both written, and so are two pipes.
expect_exit 0 "$PROGRAM" stairs -o both --table dangling
expect_text both '</svg>'
expect_text folder/both 'Answers for w(6)'
{ "$PROGRAM" stairs --table /dev/fd/3 | cat > out; } 3>&1 2> err | cat > piped
expect_text out '</svg>'
expect_text piped 'Answers for w(6)'
