#!/bin/sh
# Tests the output and exit codes of the built program, $PROGRAM. It runs in an empty folder.
set -eu

# Runs a command, saves what it prints in the files out and err, and checks its exit code.
expect_exit() {
  expected_code=$1
  shift
  code=0
  "$@" > out 2> err || code=$?
  if [ "$code" != "$expected_code" ]; then
    echo "$*: expected exit code $expected_code, but got $code: $(cat err)"
    exit 1
  fi
}

expect_text() {
  grep -qF -- "$2" "$1" || { echo "expected '$2' in $1, but got: $(cat "$1")"; exit 1; }
}

# A surprise of 1000 is 67.79 deviations of 25 past 100, where erfc has long been 0.
printf 'interval 100\nend 9000\nbeat db 0\ncrash db 50\n' > in
expect_exit 0 "$PROGRAM" alarms in normal:1000
expect_text out 'db                0   1795        -  detected the crash at 50, with a delay of 1745'

expect_exit 2 "$PROGRAM" alarms missing fixed:1
expect_text err 'no such file or folder'

# A report that's cut off must not look finished.
expect_exit 3 sh -c '"$PROGRAM" compare in > /dev/full'
expect_text err 'the output is incomplete'
expect_exit 3 sh -c '"$PROGRAM" tune in --check in > /dev/full'
expect_text err 'the output is incomplete'

expect_exit 0 "$PROGRAM" --help
expect_text out usage
expect_exit 0 "$PROGRAM" tune --help
expect_text out '--check TRACE'

# Help that can't be written fails as a report does, however it's asked for.
for command in '' generate compare tune alarms watch; do
  for arguments in "$command --help" "$command -h" "help $command"; do
    expect_exit 3 sh -c '"$PROGRAM" $0 > /dev/full' "$arguments"
    expect_text err 'the output is incomplete: "standard output": the disk is full'
  done
done
