#!/bin/sh
# Erases 20,000 of 400,000 records with the built program, $PROGRAM, while runs are killed and a
# reader is stalled. Then it searches the store's raw bytes for them, renames some others while those
# commands are killed, and erases the rest by request.
set -eu
export LC_ALL=C

# Each of these records is stored twice, in a scattered order, so old versions get buried.
records() {
  awk -v version="$1" 'BEGIN {
    for (i = 0; i < 400000; i++) {
      n = i * 7919 % 400000
      printf "resident-%06d\tsecret-%06d-%s-%040d\n", n, n, version, i
    }
  }'
}

"$PROGRAM" db init --days 30 --file-size 262144 --fanout 4
records old | "$PROGRAM" db load
records new | "$PROGRAM" db load
awk 'BEGIN { for (n = 0; n < 400000; n += 20) printf "resident-%06d\n", n }' > keys
"$PROGRAM" db erase < keys > numbers
test "$(wc -l < numbers)" -eq 20000
"$PROGRAM" db forecast | tail -1 | grep -q 'finishing 20000 of 20,000 '

for delay in 0.02 0.05 0.1; do
  timeout -s KILL "$delay" "$PROGRAM" db maintain --ahead 30 > /dev/null || true
done

# This reader takes one line, and then nothing until maintenance has finished.
"$PROGRAM" db scan | {
  read -r _
  timeout 300 "$PROGRAM" db maintain --ahead 30 > report
}
tail -1 report | grep -q ' 0 still open, 0 late$'
test "$("$PROGRAM" db receipts | grep -c '^receipt .* on time$')" -eq 20000

sed 's/resident/secret/' keys | cat - keys > erased
if grep -rlaF -f erased db; then
  echo "those files still hold an erased record"
  exit 1
fi

records new | awk -F '[-\t]' '$2 % 20 != 0' | sort > expected
"$PROGRAM" db scan | cmp - expected
"$PROGRAM" db verify

# Each record is renamed and then renamed back. A second try exits with 1 if the first had worked.
for n in $(seq 1 20); do
  key=$(printf 'resident-%06d' $((n * 19980 + 1)))
  value=$("$PROGRAM" db get "$key")
  timeout -s KILL "$(printf '0.%03d' "$n")" "$PROGRAM" db rename "$key" "moved-$n" || true
  found=$(for each in "$key" "moved-$n"; do "$PROGRAM" db get "$each" 2> err || test $? -eq 1; done)
  test "$found" = "$value"
  "$PROGRAM" db rename "$key" "moved-$n" 2> err || test $? -eq 1
  "$PROGRAM" db rename "moved-$n" "$key"
done
"$PROGRAM" db scan | cmp - expected

# One request names half of the rest by key, and an older one then takes them all by 40,000 prefixes.
cut -f 1 expected > rest
awk 'NR % 2' rest | "$PROGRAM" db request A | grep -q ' is open: .*, 0 of 190000 gone$'
"$PROGRAM" db maintain --ahead 4 > /dev/null
cut -c 1-14 rest | uniq > prefixes
"$PROGRAM" db request B --prefixes --dry-run < prefixes | cmp - rest
"$PROGRAM" db request B --prefixes --received 2020-01-01 < prefixes 2> warning \
  | grep -q ' is late: .*, 0 of 380000 gone$'
grep -q 'run maintain now' warning
"$PROGRAM" db maintain > /dev/null
"$PROGRAM" db requests > requests
grep -q '^request A is done: .*, 190000 of 190000 gone by .*, on time$' requests
grep -q '^request B is done: .*, 380000 of 380000 gone by .*, after its deadline$' requests
test "$("$PROGRAM" db receipts --request B | grep -c ' requested 2020-01-01T00:00:00Z, ')" -eq 380000
if grep -rla -e resident -e moved -e secret db; then
  echo "those files still hold an erased record"
  exit 1
fi
