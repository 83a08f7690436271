#!/bin/sh
# Runs each command on millions of heartbeats, and on the largest ticks.
set -eu

"$PROGRAM" generate --machines 30 --duration 100000000 > long
"$PROGRAM" compare long > out
grep -q '^30 machines, 2,[0-9,]* heartbeats and 15 crashes' out
grep -q '^Best tested: ' out

# The list of alarms agrees with the comparison's count.
counted=$(awk '$1 == "normal:2" { print $2 }' out)
listed=$("$PROGRAM" alarms long normal:2 | grep -c 'false alarm')
test "$counted" -eq "$listed"

"$PROGRAM" watch long m1 normal:8 --from 0 --to 100000000 --step 100000 > out
test "$(grep -c -e healthy -e crashed out)" -eq 1001

# Tuning a day of 100 machines takes about two seconds, and `compare` agrees with each row.
"$PROGRAM" generate --machines 100 --duration 86400000 > day
tune_day() {
  timeout 30 "$PROGRAM" tune day --allow 0,10,1000 "$@" > out
  awk '$2 ~ /:/ { print $2, $3, $4, $5, $6, $7 }' out > tuned
  test "$(wc -l < tuned)" -eq 9
  "$PROGRAM" compare day $(cut -d ' ' -f 1 tuned) "$@" > out
  awk '$1 ~ /:./ { print $1, $2, $3, $4, $5, $6 }' out | cmp - tuned
}
tune_day

# So it does with auto, which changes only the normal rows.
grep -v '^normal' tuned > usual
tune_day --min-deviation auto
grep -v '^normal' tuned | cmp - usual

# These delays add up to more than 64 bits.
{
  echo "interval 1"
  echo "end 4000000000000000"
  seq 5000 | awk '{ print "beat m" $1 " 0"; print "crash m" $1 " 0" }'
} > wide
"$PROGRAM" compare wide fixed:4e15 normal:1e30 > out
grep -q '^fixed:4000000000000000 .* 4000000000000000\.0 ' out
grep -q '^Best tested: normal:1e+30, ' out
"$PROGRAM" tune wide > out
grep -q '^ *0  fixed:1 .* 1\.0 ' out

# Compares the trace whose heartbeats are on standard input. Whatever its shape, that takes about a
# second, unless the work grows faster than the trace.
expect_quick() {
  { printf 'interval 1\nend 2000000\n'; cat; } > shaped
  timeout 30 "$PROGRAM" compare shaped fixed:5 normal:8:2000000 > out ||
    { echo "$1: exit code $?"; exit 1; }
  grep -q "^$2 " out
}

filler() { head -c 2000000 /dev/zero | tr '\0' "$1"; }

seq 2000000 -1 1 | sed 's/^/beat a /' |
  expect_quick 'lines in reverse' '1 machine, 2,000,000 heartbeats'
seq 2000000 | sed 's/.*/beat a 7/' |
  expect_quick 'one tick repeated' '1 machine, 1 heartbeat'
seq 500000 | sed 's/.*/crash m& 9\nbeat m& 7/' |
  expect_quick 'many machines' '500,000 machines, 500,000 heartbeats'
echo "beat a$(filler ' ')$(filler 0)7 $(filler '#')" |
  expect_quick 'long padding' '1 machine, 1 heartbeat'
echo "beat $(filler a) $(seq -s ' ' 2000000)" |
  expect_quick 'a long name with many ticks' '1 machine, 2,000,000 heartbeats'
