#!/bin/sh
# Compares scan and load in a store with many open erasures against the same store with them
# finished. It counts the bytes that $PROGRAM reads and writes, since times vary with the machine.
set -eu
export LC_ALL=C

if [ ! -r /proc/self/io ]; then
  echo "this system doesn't count a process's bytes" > "$SKIP_FILE"
  exit 0
fi

records() {
  awk -v name="$1" 'BEGIN {
    for (i = 0; i < 500000; i++) printf "%s-%07d\t%0100d\n", name, i * 1000003 % 500000, i
  }'
}

# Runs a command on a store, saves its output as STORE.out, and prints the bytes that it moved.
bytes_moved() {
  sh -ec '"$PROGRAM" "$1" "$2" > "$1.out"; cat /proc/$$/io' sh "$1" "$2" < visitors > counts
  awk '/^[rw]char/ { total += $2 } END { printf "%.0f\n", total }' counts
}

# Takes the options for init, the step between erased records, and how many days' merges to make.
compare() {
  rm -rf open finished
  "$PROGRAM" open init --days 30 $1
  "$PROGRAM" open load < residents > /dev/null
  awk -v step="$2" 'NR % step == 0 { print $1 }' residents | "$PROGRAM" open erase > /dev/null
  "$PROGRAM" open maintain --ahead "$3" | tail -1 | grep -Eq ' [0-9]{5,} still open'
  cp -R open finished
  "$PROGRAM" finished maintain --ahead 30 > /dev/null

  for command in scan load scan; do
    cost=$(bytes_moved open $command)
    usual=$(bytes_moved finished $command)
    cmp open.out finished.out
    echo "$command ($*): $cost bytes, against $usual"

    # A scan also has to read the erased records, which the finished store no longer has.
    if [ $command = scan ]; then factor=3; else factor=2; fi
    test "$cost" -le $((factor * usual))
  done

  # However large its batches were, the load leaves no more than a usual one in the log.
  test "$(cat open/*.log | wc -c)" -lt 2200000
}

records resident > residents
records visitor > visitors
compare '' 2 0
compare '--file-size 524288 --fanout 4' 5 6
compare '--file-size 1048576 --levels 2' 10 10
