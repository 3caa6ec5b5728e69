#!/bin/sh
# Tests the output and exit codes of the built program, $PROGRAM. It runs in an empty folder.
set -eu

# Runs a command, saves what it prints in the files out and err, and checks its exit code.
expect_exit() {
  expected_code=$1
  shift
  code=0
  "$@" > out 2> err || code=$?
  if [ "$code" != "$expected_code" ]; then
    echo "$*: expected exit code $expected_code, but got $code: $(cat err)"
    exit 1
  fi
}

expect_text() {
  grep -qF -- "$2" "$1" || { echo "expected '$2' in $1, but got: $(cat "$1")"; exit 1; }
}

printf 'b = 1\na = 2\n' > in
printf 'a = 2\nb = 1\n' > expected
expect_exit 0 "$PROGRAM" in
diff expected out

# The input may also be a redirected file, or a pipe that has a name.
expect_exit 0 "$PROGRAM" < in
diff expected out
expect_exit 0 sh -c 'cat in | "$PROGRAM" /dev/stdin'
diff expected out
mkfifo pipe
cat in > pipe &
expect_exit 0 "$PROGRAM" pipe
diff expected out

# So may the output.
expect_exit 0 "$PROGRAM" in -o /dev/stdout
diff expected out
expect_exit 0 sh -c '"$PROGRAM" in -o /dev/stdout | cat'
diff expected out
expect_exit 0 sh -c '"$PROGRAM" in -o /dev/fd/3 3>&1 | cat'
diff expected out

# A small file needs no temporary folder, and a large one says which folder it couldn't use.
expect_exit 0 env TMPDIR="$PWD/nowhere" "$PROGRAM" in
seq 200000 | sed 's/$/ = text/' > large
expect_exit 2 env TMPDIR="$PWD/nowhere" "$PROGRAM" large --memory 4M
expect_text err nowhere

expect_exit 0 "$PROGRAM" large --memory 4M -o large
seq 200000 | LC_ALL=C sort | sed 's/$/ = text/' | cmp - large

# --natural takes no value, so the file may come right after it.
expect_exit 0 "$PROGRAM" --natural large --memory 4M
seq 200000 | sed 's/$/ = text/' | cmp - out
printf 'a10 =\na9 =\n' > numbered
expect_exit 0 "$PROGRAM" --natural < numbered
printf 'a9 =\na10 =\n' | diff - out

# Duplicates that can't be reported fail the run.
cat in in > twice
expect_exit 0 "$PROGRAM" twice
expect_text err 'line 3: duplicate key "b", first on line 1'
if [ -e /dev/full ]; then
  expect_exit 2 sh -c '"$PROGRAM" twice 2> /dev/full'
fi

# Either export of a comparison may be a pipe or a redirected file.
printf 'a = 3\nb = 1\n' > new
printf 'changed a\n- 2\n+ 3\n' > changes
expect_exit 3 sh -c 'cat in | "$PROGRAM" --compare - new'
diff changes out
expect_exit 3 "$PROGRAM" --compare in -o report < new
diff changes report
mkfifo other
{ cat in > pipe; cat new > other; } &
expect_exit 3 "$PROGRAM" --compare pipe other
diff changes out
expect_exit 3 env TMPDIR="$PWD/nowhere" "$PROGRAM" --compare in new

# One input can't be both exports, and the report can't replace a redirected one.
expect_exit 2 "$PROGRAM" --compare /dev/stdin < in
expect_text err 'standard input'
expect_exit 2 sh -c 'cat in | "$PROGRAM" --compare /dev/fd/3 3<&0'
expect_text err 'one pipe'
for command in '--compare in -o new < new' '--compare - in -o new < new' '--compare in -o new <> new'; do
  expect_exit 2 sh -c "\"\$PROGRAM\" $command"
  expect_text err 'one of the exports'
  expect_text new 'a = 3'
done

if [ -e /dev/full ]; then
  expect_exit 2 sh -c '"$PROGRAM" --compare in new > /dev/full'
  expect_exit 2 sh -c '"$PROGRAM" --compare twice in 2> /dev/full'
  expect_text out 'removed b'
fi

expect_exit 2 "$PROGRAM" missing
expect_text err 'no such file or folder'

expect_exit 0 "$PROGRAM" --help
expect_text out usage
