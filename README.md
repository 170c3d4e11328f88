# pest-tally

Counts the species in free-text trap inspection notes, by site and by month. It marks the notes that
mention no known species, and lists the quantities that it couldn't read.

Build it with `stet build -o tmp/pest-tally`, and try it on the sample season:

    $ tmp/pest-tally --species sample/species.txt sample/notes.csv
    Site         Species           2026-04  2026-05  Total
    Harbor Cafe  cockroach               1        0      1
    Harbor Cafe  german cockroach        2       12     14
    Harbor Cafe  mouse                   1        0      1
    Harbor Cafe  All species             4       12     16

    Old Mill     mouse                   -        2      2
    Old Mill     norway rat              -        3      3
    Old Mill     All species             -        5      5

    All sites    cockroach               1        0      1
    All sites    german cockroach        2       12     14
    All sites    mouse                   1        2      3
    All sites    norway rat              0        3      3
    All sites    All species             4       17     21

    Notes that mention no known species (1)
    line 5  Old Mill  2026-05-18  "Bait replaced"

    Quantities that couldn't be read (1)
    line 2  Harbor Cafe  2026-04-02  "several": mouse counted as 1

    Numbers to check, which weren't next to a species (1)
    line 6  Old Mill  2026-05-25  "2": applied to no species

A dash means that the site has no notes for that month. `--each-note` adds what every note counted.

## Input
All the files are UTF-8.

- **The species list** has a line for each species: its name, and then its variants and plurals,
  with commas between them. `#` starts a comment. Plurals aren't guessed, so list them for the long
  names too, or "german roaches" will count as plain "roaches". The list is refused if a name has
  one of `( ) [ ]` or a slash, except for a slash straight after its first letter, as in "c/roach".
  A comment may hold anything.
- **The notes** are a CSV file, or `-` for standard input. The first row names the columns `site`,
  `date` (as 2026-04-30) and `note` (or `notes`), in any order. A file with both `note` and `notes`
  is refused. Other columns are ignored.
- **The groups file** is optional. Each line has a title, a colon, and phrases with commas between
  them, and `#` starts a comment. A phrase is one or more words of letters with one `*`, first or
  last, which stands for any species' name. Lines with the same title, in any case, are one group.
  The file is refused if a line has no title or no phrase, if a phrase has any other form or is in
  two groups, or if there are no groups.

It exits with 0 if it printed the table, 1 if a file's contents are invalid, 2 for a wrong option or
a file that can't be read, and 3 if the output was lost, or 141 if that's because a pipe was closed.
After 1 or 2 there's no table.

## How a note is counted
The longest name wins. A name may run over one line break, but never over a blank line. A slash in a
name matches only a slash, with or without spaces. A run of asterisks that's first on its line, or
has white space on both sides, is punctuation, as "•" is. Other asterisks are ignored.

A quantity, such as 3, "twenty-five", "a dozen" or "no", applies only to the nearest species after
it in its sentence. A species counts as one if it has no quantity, or one that can't be read, such
as "several", "2-3" or "100's". The 4 of "trap 4" or "the trap 4", or of a code such as "B4" or
"ST4", isn't a quantity.

A species with no quantity is listed with the numbers to check if its sentence has "no" or "none".
So "Rats: none" and "No mouse/rat activity" each count a rat, and list it. NOTES.md has the details.

A number straight before one of these units is neither counted nor listed, in any case and with or
without a space, as in "30g" or "5 LB". "(s)" means both forms.

- **Weight:** mg, g, gram(s), kg(s), kilo(s), kilogram(s), oz, ounce(s), lb(s), pound(s)
- **Volume:** ml, l, litre(s), liter(s), gal(s), gallon(s), qt, quart(s), pint(s), fl
- **Size:** mm, cm, m, metre(s), meter(s), inch, inches, ft, foot, feet, yd(s), yard(s), sq, square
- **Area and volume:** mm2, cm2, cm3, m2, m3, ft2, ft3, yd2, yd3. Anywhere but straight after a
  number, these are codes
- **Time:** am, pm, min(s), minute(s), hr(s), hour(s), day(s), night(s), wk(s), week(s), month(s),
  yr(s), year(s)
- **Other:** °, f, c, degree(s), %, percent
- **Endings of ordinals:** st, nd, rd, th

A number before any other word is taken as a quantity, so "4 bags rat bait" counts four rats. A unit
inside a name on the species list, such as "G roaches", is part of that name. If a unit begins
a code, as in "3 ST4 mice" or "5 lb-3 mice", the number is counted, and listed to check.

These are the limits that you're likeliest to meet:

| The note says | It counts | Listed? | Why |
|-|-|-|-|
| 3 M2 mice | one mouse | no | "3 M2" is an area, even if you meant trap M2 |
| 3 F mice | one mouse | no | "3 F" is a temperature, even if you meant females |
| 3 day-old mice | one mouse | no | "3 day" is a time |
| 2 - 3 mice | three mice | the 2, to check | With spaces it isn't a range. Write "2-3" |
| heavy mouse activity | one mouse | no | "Heavy" isn't known as a quantity |
| "Checked the house", and "Mouse seen" on the next line | one house mouse | no | A name runs over one line break. End the line with a period |
| `* Bait taken no *Mice seen` | no mice | no | In the middle of a line, a bullet needs a space on both sides |
| 25 C / roaches | 25 roaches, if "c/roaches" is on the list | no | A name's slash may have spaces |
| 3 c-roaches | one roach | no | "C/roaches" doesn't match, and "3 c" is a temperature. List both forms |
| The couple's flat has mice | one mouse | "couple's", as unread | Any quantity with 's is listed |
| a quarter million roaches | a million roaches | no | "A quarter" isn't known as a fraction |
| Roaches in trap 4-several | one roach | no | The hyphen makes "several" part of the trap's number |
| Since 2025 rats in yard, or May 12 mice seen | 2025 rats, or twelve mice | no | Years and such dates are numbers like any other |
| 2" rat hole, or At 10 o'clock mice seen | two rats, or ten mice | no | Only the units above are known |

With places:

| The note says | It counts | Listed? | Why |
|-|-|-|-|
| In the trap 3 mice | one mouse | "trap 3", as unread | The 3 may be the place or the count. Put a comma before it |
| In one trap 3 mice | three mice | the "one", to check | After "one", a place's word takes no number |
| Trap 4 and 5 had mice | five mice | no | A place's word takes just one number |
| Room 101, 102 have roaches | 102 roaches | no | Likewise |
| Rooms 101,102 have roaches | 101,102 roaches | no | "Rooms" isn't known as a place. Give it as a label |
| Trap - 4 had mice, or Trap A 14 had mice | four mice, or fourteen | no | The number has to come straight after the place's word |
| Room a hundred has roaches | 100 roaches | no | The "a" stands between |

With "no" and "none":

| The note says | It counts | Listed? | Why |
|-|-|-|-|
| Mouse droppings, no bait taken | one mouse | the "no", to check | It can't be told from "Mice: no" |
| Rats? None. | one rat | no | The "none" is in another sentence, as it is on another line |
| Zone A rats: none | one rat | no | The "A" is taken as the rat's quantity |
| Rats: nil, or Didn't see rats | one rat | no | Only "no" and "none" get a species listed |
| Zero mice or rats | no mice, but one rat | no | Likewise |
| No mouse bait left | no mice | no | The "no" is taken as the mouse's quantity |

## Your own words for numbered places
Only "trap", "station", "room" and "unit" are known as places, so "Apt 12 roaches" is twelve
roaches. `--labels` adds more, with commas between them. The notes in sample/place_notes.csv come to
22 without it. With it:

    $ tmp/pest-tally --species sample/species.txt --labels board,apt,bay sample/place_notes.csv
    Site          Species      2026-07  Total
    Harbor Flats  cockroach          2      2
    Harbor Flats  mouse              3      3
    Harbor Flats  All species        5      5

    All sites     cockroach          2      2
    All sites     mouse              3      3
    All sites     All species        5      5

    Quantities that couldn't be read (1)
    line 2  Harbor Flats  2026-07-06  "board 7": cockroach counted as 1

A label is one word of letters, and matches whole words in any case. Spaces around it, a spare comma
and a repeat are ignored. A label such as "glue board" or "bay2", or a value with no label, is
refused as a wrong option.

A label is read as "trap" where a number comes straight after it, in its clause. Anywhere else the
word means what it does without the option. So with `--labels lot`, "Lot 12, mice" is one mouse, and
"a lot of mice" is still listed. The lists quote the note's own words. A group's phrases match its
own words too, so `* trap` doesn't match "mouse board 7".

These are the limits that you're likeliest to meet:

| Label | The note says | It counts | Listed? | Why |
|-|-|-|-|-|
| apt | Apt. 12 roaches | twelve roaches | no | The period ends a sentence. Write "Apt 12" |
| apt | Apt: 12 roaches | twelve roaches | no | A label only takes a number in its own clause |
| bay | Bays 3 mice | three mice | no | Plurals aren't guessed. Give both forms |
| bay | In the bay 3 mice | one mouse | "bay 3", as unread | "The" makes no difference. Put a comma before the 3 |
| bay | Bay 3 and 4 mice | four mice | no | A label takes just one number |
| apt | Apt 12 roaches | one roach | "Apt 12", as unread | The 12 may be the place or the count |
| drain | 2 drain flies | two drain flies, if that name is on the list | no | A label inside a name is part of it |
| yard | 5 yard rat run | one rat | no | A number before a unit is never counted, even if that's a label |
| two | two dozen mice | one mouse | "two dozen", as unread | Before a number, any label loses its own meaning |

## Keeping signs and equipment out of the counts
By those rules, "Replaced 6 mouse traps" is six mice. `--groups FILE` moves such mentions to tables
of their own. sample/groups.txt is a file to start from, with lines like these:

    Signs: * droppings, * bait taken, signs of *
    Equipment: * trap, * traps, * bait, for *

The notes in sample/service_notes.csv come to 34 without it. With it:

    $ tmp/pest-tally --species sample/species.txt --groups sample/groups.txt sample/service_notes.csv
    Site       Species           2026-06  Total
    Old Mill   german cockroach        3      3
    Old Mill   mouse                   2      2
    Old Mill   All species             5      5

    All sites  german cockroach        3      3
    All sites  mouse                   2      2
    All sites  All species             5      5

    Signs
    Site       Species      2026-06  Total
    Old Mill   mouse             20     20
    Old Mill   All species       20     20

    All sites  mouse             20     20
    All sites  All species       20     20

    Equipment
    Site       Species      2026-06  Total
    Old Mill   mouse              8      8
    Old Mill   rat                1      1
    Old Mill   All species        9      9

    All sites  mouse              8      8
    All sites  rat                1      1
    All sites  All species        9      9

    Notes to check, where a group may hide animals (1)
    line 5  Old Mill  2026-06-22  "Caught 2 in mouse trap"

Names and quantities are found just as without groups, and a mention takes its count with it, so the
tables add up to the one that's printed without the option. The lists give a grouped mention with
its title, as in "20 mouse (Signs)".

A phrase matches if its words stand straight beside the name, all in its clause, and none is part of
another name. Case and spacing don't matter, and a hyphen is like a space. If several match, one
that follows the name beats one before it, and then the one with the most words wins. A mention that
none matches stays in the main table.

A group can take real animals out of the main table. So a note is listed to check if digits, a code
or "#" come straight after a grouped name and its phrase, as in "2 mice trap 4". It's listed too if
a word that isn't in the phrase stands between the name and its number, as in "Caught 2 in mouse
trap".

These are the limits that you're likeliest to meet, with the two lines above as the file:

| The note says | It counts | Listed? | Why |
|-|-|-|-|
| rat and mouse droppings | one rat, and one mouse in Signs | no | A phrase only moves the name that it's beside |
| droppings from mice | one mouse | no | Only the file's phrases are known. Add `droppings from *` |
| one mouse dropping | one mouse | no | Plurals aren't guessed. List both forms |
| signs of 2 rats | two rats | no | The 2 stands between the phrase and the name |
| rat's droppings | one rat | no | So does the "s" |
| "mouse", and "traps" on the next line | one mouse | no | A line break ends a clause |
| 3 rats bait replaced | three rats in Equipment | no | With no comma, "rats bait" is a phrase |
| mouse trap had one in it | one mouse in Equipment | the "one", to check | The catch has no name of its own |
| mouse trap full | one mouse in Equipment | no | Nor has this one |
| 2 mice trap four, or trap no. 4 | two mice in Equipment | no | Only digits, a code or "#" get it listed |
| set 6 new mouse traps | six mice in Equipment | yes | It can't be told from "Caught 2 in mouse trap" |

## What's proved, and what's tested
The proofs start from what was read, and the reading is only tested. That means the files and the
options, each row's site and month, and in a note, its words, sentences and names, and what each
word means. So a misread note can give a wrong count even though every rule below holds. Printing is
only tested too. The proofs cover every input on which the program finishes.

Proved, of names:
- A name inside a longer one is never counted, and no two names that are counted overlap.
- A name is only dropped for an overlapping one that's at least as long, though that one may be
  dropped too.
- Reading a quantity, a unit or a trap's number never swallows a species or the end of a sentence.

Proved, of quantities. Which words make up a quantity, and what it's worth, is only tested.
- A quantity applies to at most one species, the nearest after it in its sentence.
- Each mention is counted once: as the nearest quantity that applies, or as one if there's none or
  it can't be read.
- A vague quantity, such as "several" or "2-3", is listed as unread. This leaves out one that's
  joined to the word before, one straight before a unit, and digits after a label or a word such as
  "trap" or "no".
- A number before a unit is never counted as animals, but only part of that is proved: a quantity
  that stops just before a unit has no count, or is marked to be checked if the unit begins a code,
  as in "3 ST4". That "5 lb" isn't taken whole as a count is only tested. "A" and "no" are left out.

Proved, of totals:
- Notes are read from the only column that's headed `note` or `notes`, and each one that was read is
  counted once, from its own text.
- Given each note's site, month and counts, every total is the sum of the counts that belong in it,
  and reordering the notes changes no total.

Proved, of labels. That a note is then counted and listed as it would be with "trap", or without the
option if no label was replaced, is only tested.
- Labels never add or lose a mention, or change its species.
- Among the words between two names, a label is replaced with "trap" exactly where a number comes
  straight after it, and no other word changes. Which words are numbers is only tested.

Proved, of groups:
- Groups never add or lose a mention, or change its species or its count. Each mention is in exactly
  one table, so the tables add up to the one without groups, for each site, month and species.
- A mention is moved exactly when a phrase stands straight beside its name, in its clause and
  outside any name that's counted. A phrase after the name wins, and then the longest.

Proved, of the lists. Each has its entries once, in the file's order.
- A note is marked exactly when no species was found in it.
- The quantities listed as unread are exactly those that were found but have no value.
- The numbers to check are exactly those, in notes with a species, that applied to none or were
  marked to be checked. Which get that mark is only tested, apart from the rule on units above.
- That list also has exactly the mentions that have no quantity, and a "no" or "none" in their
  sentence. Any "none" outside a name counts. Which "no" does, and that the first such word is the
  one quoted, is only tested.
- Each listed quantity is given with the mention that it applied to.
- A note is listed as one where a group may hide animals exactly when one of its grouped mentions is
  in doubt. Deciding which are in doubt is only tested.

Only tested:
- Splitting a note, finding its names and knowing its words. The names are compared with a slow
  search on generated lists, and none runs over any kind of blank line. Every unit, vague word and
  word allowed after "no" is tried, and so are mixes of marks around an asterisk or a name's slash.
- That a number straight after a place's word is only counted if its note is listed, and that one
  with 's never is. Both are tried in generated notes.
- Where a quantity starts and ends, what it's worth, which species it stands before and whether it's
  next to it, and the rules for "a", "no", trap numbers, codes and units. Counts and lists are
  compared with a separate model on generated notes that mix all of these with nested names, areas,
  ordinals, bullets, line breaks and blank lines. Hyphens, "3x", "one trap", fractions, powers and
  numbers such as "a dozen" aren't in that model. They have examples, and generated tests of codes,
  units, ranges and sentence ends.
- Which grouped mentions are in doubt. That's compared with the model, on generated notes and
  phrases. "#", hyphens and "3x" have examples.
- Reading the labels, and that their order changes nothing. Generated notes with a label are
  compared with the same notes with "trap" for each label before a number, and with the model, even
  where the label is a word that the tool knows. Every unit of letters is tried as a label.
- Reading the three files, including that a bad row anywhere stops the run, and that a bracket or a
  slash in a name does, or a bad or shared phrase.
- Printing the tables and the lists. Both are compared with the model, with and without groups. The
  printed tables are added up, and compared with themselves after the notes and the phrases are
  shuffled.

Indexes and overflow are checked at run time where they aren't proved.

The notes are held in memory. 200,000 of them take about a second and 260 MB.
