#!/bin/sh
# Takes one erasure from request to receipt with the built program, $PROGRAM, on a real disk.
set -eu

expect_exit() {
  expected=$1
  shift
  code=0
  "$@" > out 2> err || code=$?
  if [ "$code" != "$expected" ]; then
    echo "$*: expected exit code $expected, but got $code: $(cat out err)"
    exit 1
  fi
}

expect_exit 0 "$PROGRAM" db init --days 30
expect_exit 0 "$PROGRAM" db put annabel '4 Elm Street'
expect_exit 0 "$PROGRAM" db put robert '9 Oak Lane'
test "$("$PROGRAM" db get annabel)" = '4 Elm Street'
test "$(ls -l db/manifest | cut -c 1-10)" = '-rw-------'

expect_exit 0 "$PROGRAM" db erase annabel
expect_exit 1 "$PROGRAM" db get annabel
expect_exit 0 grep -ra 'Elm Street' db
"$PROGRAM" db receipts | grep -q '^open 1: .* delayed by 000001.log:'
"$PROGRAM" db forecast | grep -q 'finishing 1 of 1 open erasure$'

# A damaged log withholds the receipt, and a good copy lets it through.
cp db/000001.log good.log
printf 'X' | dd of=db/000001.log conv=notrunc 2> /dev/null
expect_exit 3 "$PROGRAM" db maintain --ahead 30
grep -q '000001.log is damaged' err
cp good.log db/000001.log

expect_exit 0 "$PROGRAM" db maintain --ahead 30
grep -q '^receipt 1: .* on time$' out
expect_exit 1 grep -ra -e annabel -e 'Elm Street' db
test "$("$PROGRAM" db scan)" = "$(printf 'robert\t9 Oak Lane')"

expect_exit 2 "$PROGRAM" db maintain --budget -1
expect_exit 3 "$PROGRAM" nowhere get robert

# An erasure's number is the only link to its receipt, so losing it is a failure.
into_full_disk() { "$PROGRAM" db "$@" > /dev/full; }
expect_exit 3 into_full_disk erase robert nobody
grep -q 'standard output' err

# So is losing the output of any other command.
expect_exit 0 "$PROGRAM" db put cy '2 Mill Road'
for command in 'get cy' load scan 'erase cy' 'request A cy --dry-run' 'request A cy' requests \
  maintain receipts forecast files verify; do
  expect_exit 3 into_full_disk $command < /dev/null
  test "$(grep -c 'standard output' err)" -eq 1
done
