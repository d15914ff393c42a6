#!/bin/sh
# Runs the built program on 1,000 batches that each take their own shapes. Each has boxes near the
# room's temperature, and every box is listed at a temperature of its own.
set -eu

# Batch 77 goes rancid exponentially, after 250.5 days. The rest do so in a straight line, after 450.
awk 'BEGIN {
  print "batch,temperature,day,attribute,value"
  for (batch = 0; batch < 1000; batch++) for (t = 30; t <= 50; t += 10) for (day = 0; day < 50; day += 10) {
    at = t - day / 100
    age = day * exp(7000 * (1 / 298.15 - 1 / (at + 273.15)))
    row = batch "," at "," day
    printf "%s,crunch,%.6f\n", row, 9 - age / 200
    printf "%s,rancidity,%.6f\n", row, batch == 77 ? 4 ^ (age / 250.5) : 1 + age / 150
    printf "%s,vitamin,%.6f\n", row, 100 - age / 40
  }
}' > many.csv

"$PROGRAM" --min-crunch 6 --max-rancidity 4 --min-vitamin 75 many.csv > report
printf 'Shelf life at 25 °C: 250 days\nLimited by: rancidity in batch 77\n' > expected
head -n 2 report | diff expected -
