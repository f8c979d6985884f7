#!/bin/sh
# Tests the output and exit codes of the built program, $PROGRAM. It runs in an empty folder.
set -eu

# Runs a command, saves what it prints in the files out and err, and checks its exit code.
expect_exit() {
  expected_code=$1
  shift
  code=0
  "$@" > out 2> err || code=$?
  if [ "$code" != "$expected_code" ]; then
    echo "$*: expected exit code $expected_code, but got $code: $(cat err)"
    exit 1
  fi
}

expect_text() {
  grep -qF -- "$2" "$1" || { echo "expected '$2' in $1, but got: $(cat "$1")"; exit 1; }
}

# Prints the bytes of a Python expression, which may use the names in support.py.
print_bytes() {
  PYTHONPATH=$(dirname "$0") python3 -c "import sys; from support import *; sys.stdout.buffer.write($1)"
}

print_bytes 'header(host(0)._replace(version=6), length=1500)' > in
expect_exit 0 "$PROGRAM" in
expect_text out '::,0,::,0,17,1,1500,end'
expect_text err 'records: packets=1 bytes=1500 count=1'

# A header may arrive through a pipe in pieces.
cp out expected
{ head -c 20 in; sleep 0.2; tail -c 30 in; } | expect_exit 0 "$PROGRAM" -
diff expected out

head -c 49 in > short
expect_exit 1 "$PROGRAM" short
expect_text err 'the file ends partway through it'

# Two rejected headers stop the run, even if they come apart and the pipe's writer stays.
head -c 50 /dev/zero > zeros
cat in zeros zeros in > damaged
mkfifo pipe
for input in - pipe; do
  { cat in zeros; sleep 0.2; cat zeros; exec sleep 60; } > pipe &
  writer=$!
  expect_exit 3 timeout 30 "$PROGRAM" "$input" < pipe
  kill "$writer"
  wait "$writer" 2> /dev/null || true
  diff expected out
  expect_text err 'flowmeter: stopped at byte 50, after two rejected headers in a row'
done

# A stopped pipe is closed before the next is opened, so one writer can go on from it to the next.
mkfifo next
timeout 30 sh -c 'cat /dev/zero > pipe; cat in > next' 2> /dev/null &
writer=$!
expect_exit 3 timeout 20 "$PROGRAM" pipe next
wait "$writer"
diff expected out

# The table has 65,536 slots by default, so one flow more evicts one.
print_bytes 'one_from_each(range(65537))' > crowd
expect_exit 0 "$PROGRAM" crowd
expect_text err 'evicted=1 end=65536'

expect_exit 2 "$PROGRAM" missing
expect_text err 'no such file or folder'

# Records that couldn't be written mustn't be reported as written.
if [ -w /dev/full ]; then
  expect_exit 2 sh -c '"$PROGRAM" in > /dev/full'
  if grep -q 'records:' err; then echo "printed totals for lost output"; exit 1; fi

  # The totals are output too, though they go to standard error.
  expect_exit 2 sh -c '"$PROGRAM" in 2> /dev/full'
  expect_exit 2 sh -c '"$PROGRAM" short 2> /dev/full'

  # A failure to write outranks a stop.
  expect_exit 2 sh -c '"$PROGRAM" damaged > /dev/full'
  expect_exit 2 sh -c '"$PROGRAM" damaged 2> /dev/full'
  diff expected out

  # With no headers to read, only the last flush can notice.
  expect_exit 2 sh -c '"$PROGRAM" - < /dev/null > /dev/full'

  # The run stops there, even if its input never ends.
  endless='import sys
header = open("in", "rb").read()
while True: sys.stdout.buffer.write(header * 1000)'
  python3 -c "$endless" 2> /dev/null | expect_exit 2 sh -c 'timeout 60 "$PROGRAM" - > /dev/full'
fi

# A reader that is slow to start still gets every record.
"$PROGRAM" crowd --table-size 1 2> err | { sleep 3; wc -l; } > out
expect_text out 65538
expect_text err 'count=65537'

# There are no totals after a failure to read.
expect_exit 2 "$PROGRAM" .
if grep -q 'records:' err; then echo "printed totals for unread input"; exit 1; fi

expect_exit 0 "$PROGRAM" --help
expect_text out usage
