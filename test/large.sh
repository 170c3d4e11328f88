#!/bin/sh
# Runs the built program on far more than a season's notes, and on one huge note.
set -eu

# Checks the totals of the main table and of any group's, with spaces between them.
expect_totals() {
  totals=$(awk '/^All sites +All species/ { printf "%s%s", gap, $NF; gap = " " }' out)
  [ "$totals" = "$1" ] || { echo "expected the totals $1, but got '$totals'"; exit 1; }
}

awk 'BEGIN {
  print "cockroach, cockroaches\ngerman cockroach, german cockroaches\nmouse, mice"
  for (i = 0; i < 2000; i++) print "beetle " i ", beetles " i
}' > species

# Each note counts 2 + 1 + 1.
awk 'BEGIN {
  print "site,date,note"
  for (i = 0; i < 200000; i++) {
    printf "Site %d,2026-%02d-15,", i % 997, i % 12 + 1
    print "\"two german cockroaches in trap 4, several mice droppings, one cockroach near sink\""
  }
}' > notes
"$PROGRAM" --species species notes > out
expect_totals 800000

# One sentence with 400,000 names, half of them inside others, and then a long run of number words.
awk 'BEGIN {
  printf "site,date,note\nMill,2026-04-01,"
  for (i = 0; i < 200000; i++) printf "3 german cockroaches "
  for (i = 0; i < 200000; i++) printf "hundred "
  print "mice"
}' > notes
"$PROGRAM" --species species notes > out
expect_totals 600001

# A range of 200,000 measures, and then one that turns out to be a number and a run of codes.
awk 'BEGIN {
  printf "site,date,note\nMill,2026-04-01,"
  for (i = 0; i < 200000; i++) printf "5 cm-"
  printf "5 cm mice. "
  for (i = 0; i < 200000; i++) printf "3 ST-"
  print "3 mice"
}' > notes
"$PROGRAM" --species species notes > out
expect_totals 4

# A range of 200,000 areas, and then 200,000 blank lines in the middle of a name.
awk 'BEGIN {
  printf "site,date,note\nMill,2026-04-01,\""
  for (i = 0; i < 200000; i++) printf "5 m2-"
  printf "5 m2 mice. 3 german"
  for (i = 0; i < 200000; i++) printf "\r\n "
  print "cockroaches\""
}' > notes
"$PROGRAM" --species species notes > out
expect_totals 2

# Besides the phrases that match, there are 17,576 on each side of the name that don't.
awk 'BEGIN {
  print "Signs: * droppings, signs of *\nEquipment: * trap, * traps"
  for (i = 0; i < 17576; i++) {
    word = sprintf("z%c%c%c", 97 + i % 26, 97 + int(i / 26) % 26, 97 + int(i / 676))
    print "Other: * trap " word ", " word " *"
  }
}' > groups

awk 'BEGIN {
  print "site,date,note"
  for (i = 0; i < 200000; i++) {
    printf "Site %d,2026-%02d-15,", i % 997, i % 12 + 1
    print "\"two german cockroaches trap 4, 3 mouse droppings, one cockroach near sink\""
  }
}' > notes
"$PROGRAM" --species species --groups groups notes > out
expect_totals '200000 600000 400000 0'
grep -qx 'Notes to check, where a group may hide animals (200000)' out

# One clause with 400,000 grouped mentions.
awk 'BEGIN {
  printf "site,date,note\nMill,2026-04-01,"
  for (i = 0; i < 200000; i++) printf "3 old mouse traps had signs of mice "
  print ""
}' > notes
"$PROGRAM" --species species --groups groups notes > out
expect_totals '0 200000 600000 0'
grep -qx 'Notes to check, where a group may hide animals (1)' out

# Besides the two labels that match, there are 17,576 that don't. Each note counts 1 + 1 + 3.
labels=$(awk 'BEGIN {
  printf "apt,yard"
  for (i = 0; i < 17576; i++) {
    printf ",z%c%c%c", 97 + i % 26, 97 + int(i / 26) % 26, 97 + int(i / 676)
  }
}')

awk 'BEGIN {
  print "site,date,note"
  for (i = 0; i < 200000; i++) {
    printf "Site %d,2026-%02d-15,", i % 997, i % 12 + 1
    print "\"Apt 12, german cockroaches. Yard 7 had mice, and in the apt, 3 cockroaches\""
  }
}' > notes
"$PROGRAM" --species species --labels "$labels" notes > out
expect_totals 1000000
grep -qx "Quantities that couldn't be read (200000)" out

# One clause with 200,000 places, and a range of 200,000 measures whose unit is a label.
awk 'BEGIN {
  printf "site,date,note\nMill,2026-04-01,"
  for (i = 0; i < 200000; i++) printf "yard 7 "
  for (i = 0; i < 200000; i++) printf "5 yard-"
  print "5 yard mice"
}' > notes
"$PROGRAM" --species species --labels "$labels" notes > out
expect_totals 1

# Each note counts 1 + 1 + 1 + 1, and lists two of them as unread and two to check.
awk 'BEGIN {
  print "site,date,note"
  for (i = 0; i < 200000; i++) {
    printf "Site %d,2026-%02d-15,", i % 997, i % 12 + 1
    print "\"* The unit 214 has mice * 100\047s of cockroaches. Mice, cockroaches: none\""
  }
}' > notes
"$PROGRAM" --species species notes > out
expect_totals 800000
grep -qx "Quantities that couldn't be read (400000)" out
grep -qx "Numbers to check, which weren't next to a species (400000)" out

# One sentence with 200,000 mentions before its "none", and then 200,000 bullets inside a name.
echo 'roach, c/roach' >> species
awk 'BEGIN {
  printf "site,date,note\nMill,2026-04-01,\""
  for (i = 0; i < 100000; i++) printf "c/roach, c, roach * "
  printf "none. 3 german"
  for (i = 0; i < 200000; i++) printf " **"
  print " cockroaches\""
}' > notes
"$PROGRAM" --species species notes > out
expect_totals 200003
grep -qx "Numbers to check, which weren't next to a species (200001)" out
