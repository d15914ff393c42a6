#!/bin/sh
# Runs the built program on 180,000 measurements, far more than any plant could take.
set -eu

# The trial is exact. Crunch falls to 6 after 300.6 days, but in batch 77 after 250.5.
awk 'BEGIN {
  print "batch,temperature,day,attribute,value"
  for (batch = 0; batch < 200; batch++) for (t = 35; t <= 45; t += 5) for (day = 0; day < 100; day++) {
    age = day * exp(7000 * (1 / 298.15 - 1 / (t + 273.15)))
    row = batch "," t "," day
    printf "%s,crunch,%.6f\n", row, 9 - 3 * age / (batch == 77 ? 250.5 : 300.6)
    printf "%s,rancidity,%.6f\n", row, exp(0.003 * age)
    printf "%s,vitamin,%.6f\n", row, 100 * exp(-0.0005 * age)
  }
}' > large.csv

estimate() { "$PROGRAM" --min-crunch 6 --max-rancidity 4 --min-vitamin 75 "$@"; }

estimate large.csv > report
printf 'Shelf life at 25 °C: 250 days\nLimited by: crunch in batch 77\n' > expected
head -n 2 report | diff expected -

# A day at 40 °C is worth 3.079 in the room, so the most legs, of two days each, cost 83.2 days.
legs=2@40
for _ in $(seq 19); do legs=$legs,2@40; done
estimate large.csv --journey "$legs" > report
printf '%s\n' 'Shelf life with the journey, then at 25 °C: 167 days' \
  'Limited by: crunch in batch 77' 'Left on arrival: 127 days' > expected
head -n 3 report | diff expected -

# An oven whose readings are nonsense is ignored, and counted in plain digits.
awk -F, -v OFS=, '{ print } $2 == 45 && $3 > 0 { $2 = 55; $5 = NR % 97; print }' large.csv > hot.csv
estimate --max-oven 45 hot.csv > report
printf '%s\n' 'Shelf life at 25 °C: 250 days' 'Limited by: crunch in batch 77' \
  'Ignored: 59400 readings stored above 45 °C' > expected
head -n 3 report | diff expected -

# A report that can't be written is a failure.
if [ -c /dev/full ]; then
  code=0
  head -n 901 large.csv | estimate > /dev/full || code=$?
  [ "$code" = 3 ]
fi
