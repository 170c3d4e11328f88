# Reviews

## 2027-01-07, at 308e132
Tried on the built program: some 500 notes by hand, with and without labels and groups; CSV files
that were empty, cut short, joined, badly quoted, piped or linked; odd sites and dates; and 240,000
random notes with odd Unicode, with no panic. On about 100,000 more, a label counted just as "trap"
does, and groups changed no count. Totals matched sums made apart from the program, and survived a
shuffle. 200,000 notes, 100,000 sites, 100,000 species and huge single notes each took under two
seconds.

### Bugs, worst first
Each input is the note in a file of one row. The list is sample/species.txt unless one is given.

1. **After "that", a place's number is counted as animals, and nothing is listed.**
   - Input: `Tenant reports that unit 214 has roaches`
   - Right: one cockroach, with "unit 214" listed as unread, which is what the note gives without
     "that". README.md says that the 4 of "trap 4" isn't a quantity. NOTES.md makes an exception for
     "that" used like "the" ("in that trap 3 mice"), but here it only begins what was reported.
   - Got: 214 cockroaches, and no list.
   - Likewise `Noted that trap 12 had mice` is 12, `Confirmed that station 7 had rat activity` is 7,
     and with `--labels apt`, `Tenant says that apt 12 has roaches` is 12.
2. **A name with a slash is found where the note has a comma, a colon or a dash, so a measure is
   counted as animals, and nothing is listed.**
   - Input: `Kitchen 25 C, roaches seen`, with the list `cockroach, roach, roaches, c/roach,
     c/roaches`. README.md itself offers "c/roach".
   - Right: one cockroach, as it is without the two slashed names. The note doesn't say "c/roaches",
     and a number before a unit is never counted (rule 8).
   - Got: 25 cockroaches, and no list.
   - It can change the species too. With a second line `german cockroach, g/roach, g/roaches`,
     `Used 30 g, roaches still active` is 30 german cockroaches, and `Block G: roaches in hall` is
     one. Each should be one plain cockroach.
3. **A vague word that's hyphenated to a trap's number isn't listed.**
   - Input: `Roaches in trap 4-several`, or `Roaches at B4-hundreds`
   - Right: one cockroach, with the vague word listed as unread. SPEC.md asks for that, and NOTES.md
     says "even if no species follows". `trap 4 - several` and `kitchen-several` are both listed.
   - Got: one cockroach, and no list.

### For the owner to decide
Most of these follow a written rule, but each can mislead, and none is listed unless it says so.

| The note says | It counts | The question |
|-|-|-|
| No rat/mouse activity; No rats and mice; No rats, mice, roaches | no rats, but one of each other species | A clean site shows pests. List these, as "no mice or rats" is? |
| Didn't see mice; Not a single mouse | one mouse | List other negations? |
| Mice: no Rats: yes | one mouse, no rats | List a "no" that comes after a colon? |
| The room 214 roaches are back; Block a unit 12 has roaches | 214; 12 | List a number after "the room" or "a unit"? |
| Trap 4 and 5 had mice; Trap 4 & 5 had mice | five mice | List the second number? |
| Trap A 14 had mice; Trap No: 14 had mice; with `--labels apt`, Apt. 12 roaches | 14; 14; 12 | List these places' numbers? |
| Since 2025 rats in yard; May 12 mice seen; 2" rat hole; 70˚F mice seen (a ring for °) | 2025; 12; 2; 70 | List years, dates and these measures? |
| Roaches found-15; Roaches in trap 4-15 | one cockroach | These are read as codes. List them, as "found - 15" is? |
| Glue trap 2 dozen roaches | twelve | It may be 24. List it? |
| Visit at 10 am. Cockroach seen, if "Am. cockroach" is on the list | ten of that species | List a name that runs over a period and takes a unit? |
| With sample/groups.txt, 3 rats bait station 4; 2 mice trap number 4 | all in Equipment | List them, as "2 mice trap 4" is? |
| With `--labels lot,no`, a lot of mice; no mice | one mouse | Refuse such labels? This is open in NOTES.md |

- If `--species` or `--groups` is given twice, the first file is ignored with no message, though
  two `--labels` are joined. Refuse that?
- The sites "Joe's" and "Joe’s", with a curly apostrophe, get separate totals. Join them?
- Already settled by the owner, and still as README.md says: "3 F mice", "heavy mouse activity" and
  "2 mice trap four".

### What's called proved
README.md said that a number before a unit is proved to have no count. The claim only looks at the
word after whatever was taken as the quantity. In a scratch copy that took "5 lb" whole as a count,
"5 lb rat bait" was five rats, and every claim in src/clues.stet was still proved. The committed
program gets that note right. README.md now says which part is proved.

## 2027-01-07, second review, at cb298d7
The code is as it was for the review above, so its three bugs are still open. This one looked
elsewhere, on the built program:
- Some 300 notes by hand, with apostrophes, bullets, checklists, lists of rooms and fractions, and
  with groups and labels. Species lists that were numbered, quoted or had the wrong separator.
- 580,000 notes built from a known number, in words or digits, and 12,000 with a room's number in
  words. Every count was right.
- CSV files with bare CRs, stray quotes and control characters, a full disk, closed streams and wrong
  options. None gave a panic.
- 29 notes that each repeat a phrase 100,000 times, and 5,000 sites over 144 months with groups. Each
  took under two seconds.

What README.md calls proved wasn't checked again.

### Bugs, worst first
Each input is the note in a file of one row, and the list is sample/species.txt.

1. **"100's of" is counted as exactly 100, and nothing is listed.**
   - Input: `100's of roaches behind fridge`
   - Right: one cockroach, with "100's" listed as unread, as "100s" and "hundreds" are. It's the same
     vague quantity, and SPEC.md asks for those to be listed.
   - Got: 100 cockroaches, and no list.
   - Likewise `1000’s of roaches`, with a curly apostrophe, is 1000, and `dozen's of mice` is 12.
2. **An asterisk between two items is read as a space, so one item changes the next one's species,
   count or table, and nothing is listed.**
   - Input: `* Bait was brown`, and `* Rat seen` on the note's next line
   - Right: one rat, as it is with `-` or `•` for the bullets. NOTES.md says that a name only runs
     over punctuation that it has itself, and that a clause ends at any punctuation.
   - Got: one norway rat, and no list. A line of `*****` between the two does the same.
   - On one line, `* Bait taken no * Mice seen` is no mice, and should be one.
     `* Traps checked 12 * Mice seen` doesn't list the 12 to check. With sample/groups.txt,
     `* 3 mice * Traps reset` moves the three mice to Equipment. Each is right with `-` for `*`.
3. **In a building called A, a unit's number is counted as animals if punctuation comes before the
   A, and nothing is listed.**
   - Input: `Building: A Unit 214 has roaches`
   - Right: one cockroach, with "Unit 214" listed as unread, as it is for building B, or without the
     colon. NOTES.md says that an "A" that names a place doesn't make the number a quantity.
   - Got: 214 cockroaches, and no list.
   - Likewise `Bldg. A unit 12 has roaches` is 12, though `Bldg. B unit 12 has roaches` is one.
4. **"A quarter" of a number is counted as the whole number, and nothing is listed.**
   - Input: `A quarter of a million roaches`, or `a quarter million roaches`
   - Right: one cockroach, with the quantity listed as unread. NOTES.md says that fractions can't be
     read, and "one quarter of a million" and "half a million" are both listed.
   - Got: 1,000,000 cockroaches, and no list.

### For the owner to decide
These follow the written rules, but each can mislead, and nothing is listed.

| The note says | It counts | The question |
|-|-|-|
| Rats: none. Mice: none. | one rat and one mouse | A clean checklist shows pests. List these, as "Rats: 0" is? |
| Trap 4 no activity dead mouse in trap 5; No mouse bait left | no mice | A pest becomes a zero. List these? |
| Zero mice or rats | no mice, but one rat | List the "or", as it is after "no"? |
| Rooms 101,102 have roaches; Room 101, 102 have roaches | 101,102; 102 | List a number after "rooms", or one in a list of rooms? |
| Trap - 4 had mice; Trap no. four had mice; ST_4 mice; Room two fourteen has roaches | 4; 4; 4; 14 | List these places' numbers? |
| At 10 o'clock mice seen; 50 per cent mouse bait taken; $20 rat trap | 10; 50; 20 | Take these as units? |
| Elderly couple reports mice | two mice | List "couple" when it has no "a" or "of"? |
| Several c/roaches; 3 c/roaches; 3 G. roaches, if those names aren't on the list | one cockroach | The letter is taken as a unit. List the quantity? |
| With sample/groups.txt, Traps positive for mice; 3 mice trap A | all in Equipment | These are real catches. Drop `for *` from the sample, and list a trap's letter? |

- A species list with numbered lines, such as `1. mouse, mice`, is accepted, but "mouse" then never
  matches. So `a mouse and 2 rats` loses the mouse, and isn't marked. A line such as `mouse - mice`
  is accepted too, and matches neither word. Refuse these, as `mouse/mice` is?
