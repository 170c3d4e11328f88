#!/bin/sh
# Runs the built program on far more than a season's notes, and on one huge note.
set -eu

expect_total() {
  total=$(awk '/^All sites +All species/ { print $NF }' out)
  [ "$total" = "$1" ] || { echo "expected a total of $1, but got '$total'"; exit 1; }
}

awk 'BEGIN {
  print "cockroach, cockroaches\ngerman cockroach, german cockroaches\nmouse, mice"
  for (i = 0; i < 2000; i++) print "beetle " i ", beetles " i
}' > species

# Each note counts 2 + 1 + 1.
awk 'BEGIN {
  print "site,date,note"
  for (i = 0; i < 200000; i++) {
    printf "Site %d,2026-%02d-15,", i % 997, i % 12 + 1
    print "\"two german cockroaches in trap 4, several mice droppings, one cockroach near sink\""
  }
}' > notes
"$PROGRAM" --species species notes > out
expect_total 800000

# One sentence with 400,000 names, half of them inside others, and then a long run of number words.
awk 'BEGIN {
  printf "site,date,note\nMill,2026-04-01,"
  for (i = 0; i < 200000; i++) printf "3 german cockroaches "
  for (i = 0; i < 200000; i++) printf "hundred "
  print "mice"
}' > notes
"$PROGRAM" --species species notes > out
expect_total 600001

# A range of 200,000 measures, and then one that turns out to be a number and a run of codes.
awk 'BEGIN {
  printf "site,date,note\nMill,2026-04-01,"
  for (i = 0; i < 200000; i++) printf "5 cm-"
  printf "5 cm mice. "
  for (i = 0; i < 200000; i++) printf "3 ST-"
  print "3 mice"
}' > notes
"$PROGRAM" --species species notes > out
expect_total 4

# A range of 200,000 areas, and then 200,000 blank lines in the middle of a name.
awk 'BEGIN {
  printf "site,date,note\nMill,2026-04-01,\""
  for (i = 0; i < 200000; i++) printf "5 m2-"
  printf "5 m2 mice. 3 german"
  for (i = 0; i < 200000; i++) printf "\r\n "
  print "cockroaches\""
}' > notes
"$PROGRAM" --species species notes > out
expect_total 2
