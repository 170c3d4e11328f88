# pest-tally

Pest control technicians check traps and write free-text notes, such as "two german cockroaches in
trap 4". Site managers and regulators want counts. A supervisor runs pest-tally on a season's
exported notes, and gets a table of each species by site and by month, with lists of what to check
by hand.

## Counting a season's notes
Build the tool with `stet build -o tmp/pest-tally`. It needs two files, both in UTF-8.

The species list has a line for each species, with its name and then its variants. Plurals aren't
guessed, so list them too, even for the long names. A `#` starts a comment.

    $ cat sample/species.txt
    # One species on each line: its name, and then its variants and plurals.
    cockroach, cockroaches, roach, roaches
    german cockroach, german cockroaches, german roach, german roaches, B. germanica
    mouse, mice
    rat, rats
    norway rat, norway rats, brown rat, brown rats

The notes are a CSV file, or `-` for standard input. Its first row names the columns `site`, `date`
and `note` (or `notes`), in any order. Other columns are ignored.

    $ cat sample/notes.csv
    site,date,note
    Harbor Cafe,2026-04-02,"two german cockroaches in trap 4, several mice droppings, one cockroach near sink"
    Harbor Cafe,2026-05-06,A dozen German roaches behind oven. No sign of mice.
    Old Mill,2026-05-11,3 brown rats and a mouse at station 12
    Old Mill,2026-05-18,Bait replaced
    Old Mill,2026-05-25,Door seal chewed. Mice: 2

Give the tool both files:

    $ tmp/pest-tally --species sample/species.txt sample/notes.csv
    Site         Species           2026-04  2026-05  Total
    Harbor Cafe  cockroach               1        0      1
    Harbor Cafe  german cockroach        2       12     14
    Harbor Cafe  mouse                   1        0      1
    Harbor Cafe  All species             4       12     16

    Old Mill     mouse                   -        2      2
    Old Mill     norway rat              -        3      3
    Old Mill     All species             -        5      5

    All sites    cockroach               1        0      1
    All sites    german cockroach        2       12     14
    All sites    mouse                   1        2      3
    All sites    norway rat              0        3      3
    All sites    All species             4       17     21

    Notes that mention no known species (1)
    line 5  Old Mill  2026-05-18  "Bait replaced"

    Quantities that couldn't be read (1)
    line 2  Harbor Cafe  2026-04-02  "several": mouse counted as 1

    Numbers to check, which weren't next to a species (1)
    line 6  Old Mill  2026-05-25  "2": applied to no species

A dash means that the site has no notes for that month. Add `--each-note` to see what every note
counted.

The tool exits with 0 if it printed the table. It prints no table and exits with 1 if a file's
contents are invalid, or with 2 if an option is wrong or a file can't be read. It exits with 3 if
the output was lost, or with 141 if that's because a pipe was closed.

## What to do about each list
Each entry gives the note's line in the file. Read that note, correct it if it was misread, and run
the tool again. A list that's empty isn't printed.

- **Notes that mention no known species** added nothing to the table. If one does name a pest, add
  that name or spelling to the species list. "Bait replaced" needs no change.
- **Quantities that couldn't be read** are vague, as "several" and "2-3" are, or may be a place's
  number, as in "trap 4 mice". Their species counted as one, which may be too few. Ask the
  technician for the number, and write it just before the species.
- **Numbers to check** may have gone to the wrong species, or to none. "Mice: 2" counted one mouse,
  so rewrite it as "2 mice". A species with no quantity is listed here too if its sentence has "no"
  or "none". "Rats: none" counts one rat, so rewrite it as "no rats".
- **Notes to check, where a group may hide animals** only appear with `--groups`. "Caught 2 in mouse
  trap" counted as two traps, so rewrite it as "Caught 2 mice in trap".

## How a note is counted
The longest name wins, so a german cockroach isn't also counted as a cockroach. A quantity, such as
3, "twenty-five", "a dozen" or "no", applies only to the nearest species after it in its sentence. A
species counts as one if it has no quantity, or one that can't be read. The numbers in "trap 4",
"B4" and "5 lb" aren't quantities.

Some notes are misread without being listed. "Since 2025 rats in yard", for example, is 2025 rats.
[LIMITS.md](LIMITS.md) has the likeliest of these and the list of units, and [NOTES.md](NOTES.md)
has the detailed rules.

## Your own words for numbered places
Only "trap", "station", "room" and "unit" are known as places, so "Apt 12 roaches" is twelve
roaches. `--labels` adds your own words, with commas between them. A label is one word of letters,
and matches whole words in any case. It's read as "trap" is where a number comes straight after it,
and keeps its usual meaning anywhere else. These notes come to 22 without the option:

    $ cat sample/place_notes.csv
    site,date,note
    Harbor Flats,2026-07-06,Glue board 7 had roaches
    Harbor Flats,2026-07-13,"Apt 12, roaches in kitchen"
    Harbor Flats,2026-07-20,"In the bay, 3 mice"

    $ tmp/pest-tally --species sample/species.txt --labels board,apt,bay sample/place_notes.csv
    Site          Species      2026-07  Total
    Harbor Flats  cockroach          2      2
    Harbor Flats  mouse              3      3
    Harbor Flats  All species        5      5

    All sites     cockroach          2      2
    All sites     mouse              3      3
    All sites     All species        5      5

    Quantities that couldn't be read (1)
    line 2  Harbor Flats  2026-07-06  "board 7": cockroach counted as 1

## Keeping signs and equipment out of the counts
By the rules above, "Replaced 6 mouse traps" is six mice. `--groups FILE` moves such mentions, with
their counts, to tables of their own. Start from sample/groups.txt, which has lines like this one:

    Equipment: * trap, * traps, for *

Each line has a title, a colon, and phrases with commas between them, and a `#` starts a comment. A
phrase is one or more words of letters with one `*`, first or last, which stands for any species'
name. It matches if its words stand straight beside the name, with no punctuation between. If
several match, one that follows the name beats one before it, and then the one with the most words
wins. These notes come to 34 without the option:

    $ cat sample/service_notes.csv
    site,date,note
    Old Mill,2026-06-01,Replaced 6 mouse traps. 2 mice in trap 4
    Old Mill,2026-06-08,"20 mouse droppings behind hopper, 3 german roaches on monitor"
    Old Mill,2026-06-15,Treated perimeter for rats
    Old Mill,2026-06-22,Caught 2 in mouse trap

    $ tmp/pest-tally --species sample/species.txt --groups sample/groups.txt sample/service_notes.csv
    Site       Species           2026-06  Total
    Old Mill   german cockroach        3      3
    Old Mill   mouse                   2      2
    Old Mill   All species             5      5

    All sites  german cockroach        3      3
    All sites  mouse                   2      2
    All sites  All species             5      5

    Signs
    Site       Species      2026-06  Total
    Old Mill   mouse             20     20
    Old Mill   All species       20     20

    All sites  mouse             20     20
    All sites  All species       20     20

    Equipment
    Site       Species      2026-06  Total
    Old Mill   mouse              8      8
    Old Mill   rat                1      1
    Old Mill   All species        9      9

    All sites  mouse              8      8
    All sites  rat                1      1
    All sites  All species        9      9

    Notes to check, where a group may hide animals (1)
    line 5  Old Mill  2026-06-22  "Caught 2 in mouse trap"

## What's proved, and what's only tested
The proofs start from what was read, and cover every input on which the program finishes. The
reading and the printing are only tested, so a misread note can give a wrong count even though all
of these hold.

- **Names.** No two names that are counted overlap, and a name inside a longer one is never counted.
  A name is only dropped for an overlapping one that's at least as long. Reading a quantity, a unit
  or a place's number never swallows a species or the end of a sentence.
- **Quantities.** A quantity applies to at most one species, the nearest after it in its sentence.
  Each mention is counted once: as its nearest quantity, or as one if it has none that can be read.
- **Vague quantities.** One such as "several" or "2-3" is listed as unread. The proof leaves out one
  that's joined to the word before, one straight before a unit, and digits after a word such as
  "trap" or "no".
- **Units.** A quantity that stops just before a unit has no count, or is marked to be checked if
  the unit begins a code, as in "3 ST4". The proof leaves out "a" and "no", and that "5 lb" isn't
  taken whole as a count is only tested.
- **Totals.** Notes come from the only column that's headed `note` or `notes`, and each one that was
  read is counted once, from its own text. Every total is the sum of the counts that belong in it,
  and reordering the notes changes no total.
- **Labels.** They never add or lose a mention, or change its species. Among the words between two
  names, a label is recognized exactly where a number comes straight after it. That the note is then
  counted as it would be with "trap", and otherwise as without the option, is only tested.
- **Groups.** They never add or lose a mention, or change its species or its count, so the tables
  add up to the one without groups. A mention is moved exactly when a phrase stands beside its name,
  in its clause and outside any name that's counted, and the winning phrase decides where.
- **The lists.** Each has its entries once, in the file's order, and gives a quantity with the
  mention that it applied to. They hold exactly the following:
  - The first has the notes in which no species was found.
  - The second has the quantities that were found but have no value.
  - The third has the numbers, in notes with a species, that applied to none or were marked to be
    checked. It also has the mentions with no quantity whose sentence has a "no" or a "none". Any
    "none" outside a name counts.
  - The fourth has the notes with a grouped mention that was marked as perhaps hiding animals.

The rest is only tested:
- The tests cover reading the files and the options, including that a bad row stops the run.
- They cover splitting a note into words and sentences, finding its names, and deciding which words
  are numbers, where a quantity starts and ends, and what it's worth.
- They cover which numbers and grouped mentions are marked, which "no" gets a mention listed, and
  which word is quoted for it.
- They check that a number straight after a place's word is only counted if its note is listed, and
  that the order of the labels changes nothing.
- They compare the printed tables and lists with those of a separate, slow model, on generated
  notes. That model has no hyphens, fractions, powers, "3x", "one trap" or "a dozen", so those have
  tests of their own.
- They run every example on this page.

Indexes and overflow are checked at run time where they aren't proved. To check a change, run
`stet prove` and `stet test --scripts`.

The notes are held in memory, and 200,000 of them take about a second and 270 MB.
