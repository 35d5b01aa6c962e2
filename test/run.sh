#!/bin/sh
# Tests the output and exit codes of the built program, $PROGRAM. It runs in an empty folder.
set -e

# Runs a command, saves what it prints in the files out and err, and checks its exit code.
expect_exit() {
  expected_code=$1
  shift
  code=0
  "$@" > out 2> err || code=$?
  if [ "$code" != "$expected_code" ]; then
    echo "$*: expected exit code $expected_code, but got $code: $(cat err)"
    exit 1
  fi
}

expect_text() {
  grep -qF -- "$2" "$1" || { echo "expected '$2' in $1, but got: $(cat "$1")"; exit 1; }
}

cat > streets.csv <<'END'
street,block,left_from,left_to,right_from,right_to,line
Oak,1,1,99,2,98,"100 0, 0 0"
END
printf 'number,street,x,y\n1,Oak,10,5\n2,Oak,10,-5\n3,Oak,20,5\n' > addresses.csv
expect_exit 1 "$PROGRAM" streets.csv addresses.csv
expect_text out "Reverse the line of block 1. The street's errors fall from 3 to 0."

# Following the advice leaves nothing to correct.
sed 's/100 0, 0 0/0 0, 100 0/' streets.csv > mended.csv
expect_exit 0 "$PROGRAM" mended.csv addresses.csv
expect_text out '3 addresses: 3 correct'

# A house that's only undecided isn't correct.
printf 'number,street,x,y\n1,Oak,10,0\n' > on_line.csv
expect_exit 1 "$PROGRAM" mended.csv on_line.csv
expect_text out '0 to correct, 1 undecided'

if [ -c /dev/full ]; then
  expect_exit 3 sh -c '"$PROGRAM" mended.csv addresses.csv > /dev/full'
  expect_text err 'the output is incomplete'
fi

# Of two runs at once, the one that has no room leaves the other's file whole.
for _ in $(seq 100); do
  rm -f fixed.csv
  expect_exit 1 "$PROGRAM" --repair fixed.csv streets.csv addresses.csv &
  (ulimit -f 0; "$PROGRAM" --repair fixed.csv streets.csv addresses.csv > /dev/null 2>&1) || true
  wait $!
  cmp fixed.csv mended.csv
done

expect_exit 2 "$PROGRAM" missing addresses.csv
expect_text err 'no such file or folder'

expect_exit 0 "$PROGRAM" --help
expect_text out usage
