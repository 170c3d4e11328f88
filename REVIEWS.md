# Reviews

## 2027-01-07, at 308e132
Tried on the built program: some 500 notes by hand, with and without labels and groups; CSV files
that were empty, cut short, joined, badly quoted, piped or linked; odd sites and dates; and 240,000
random notes with odd Unicode, with no panic. On about 100,000 more, a label counted just as "trap"
does, and groups changed no count. Totals matched sums made apart from the program, and survived a
shuffle. 200,000 notes, 100,000 sites, 100,000 species and huge single notes each took under two
seconds.

### Bugs, worst first
Each input is the note in a file of one row. The list is sample/species.txt unless one is given.

1. **After "that", a place's number is counted as animals, and nothing is listed.**
   - Input: `Tenant reports that unit 214 has roaches`
   - Right: one cockroach, with "unit 214" listed as unread, which is what the note gives without
     "that". README.md says that the 4 of "trap 4" isn't a quantity. NOTES.md makes an exception for
     "that" used like "the" ("in that trap 3 mice"), but here it only begins what was reported.
   - Got: 214 cockroaches, and no list.
   - Likewise `Noted that trap 12 had mice` is 12, `Confirmed that station 7 had rat activity` is 7,
     and with `--labels apt`, `Tenant says that apt 12 has roaches` is 12.
2. **A name with a slash is found where the note has a comma, a colon or a dash, so a measure is
   counted as animals, and nothing is listed.**
   - Input: `Kitchen 25 C, roaches seen`, with the list `cockroach, roach, roaches, c/roach,
     c/roaches`. README.md itself offers "c/roach".
   - Right: one cockroach, as it is without the two slashed names. The note doesn't say "c/roaches",
     and a number before a unit is never counted (rule 8).
   - Got: 25 cockroaches, and no list.
   - It can change the species too. With a second line `german cockroach, g/roach, g/roaches`,
     `Used 30 g, roaches still active` is 30 german cockroaches, and `Block G: roaches in hall` is
     one. Each should be one plain cockroach.
3. **A vague word that's hyphenated to a trap's number isn't listed.**
   - Input: `Roaches in trap 4-several`, or `Roaches at B4-hundreds`
   - Right: one cockroach, with the vague word listed as unread. SPEC.md asks for that, and NOTES.md
     says "even if no species follows". `trap 4 - several` and `kitchen-several` are both listed.
   - Got: one cockroach, and no list.

### For the owner to decide
Most of these follow a written rule, but each can mislead, and none is listed unless it says so.

| The note says | It counts | The question |
|-|-|-|
| No rat/mouse activity; No rats and mice; No rats, mice, roaches | no rats, but one of each other species | A clean site shows pests. List these, as "no mice or rats" is? |
| Didn't see mice; Not a single mouse | one mouse | List other negations? |
| Mice: no Rats: yes | one mouse, no rats | List a "no" that comes after a colon? |
| The room 214 roaches are back; Block a unit 12 has roaches | 214; 12 | List a number after "the room" or "a unit"? |
| Trap 4 and 5 had mice; Trap 4 & 5 had mice | five mice | List the second number? |
| Trap A 14 had mice; Trap No: 14 had mice; with `--labels apt`, Apt. 12 roaches | 14; 14; 12 | List these places' numbers? |
| Since 2025 rats in yard; May 12 mice seen; 2" rat hole; 70˚F mice seen (a ring for °) | 2025; 12; 2; 70 | List years, dates and these measures? |
| Roaches found-15; Roaches in trap 4-15 | one cockroach | These are read as codes. List them, as "found - 15" is? |
| Glue trap 2 dozen roaches | twelve | It may be 24. List it? |
| Visit at 10 am. Cockroach seen, if "Am. cockroach" is on the list | ten of that species | List a name that runs over a period and takes a unit? |
| With sample/groups.txt, 3 rats bait station 4; 2 mice trap number 4 | all in Equipment | List them, as "2 mice trap 4" is? |
| With `--labels lot,no`, a lot of mice; no mice | one mouse | Refuse such labels? This is open in NOTES.md |

- If `--species` or `--groups` is given twice, the first file is ignored with no message, though
  two `--labels` are joined. Refuse that?
- The sites "Joe's" and "Joe’s", with a curly apostrophe, get separate totals. Join them?
- Already settled by the owner, and still as README.md says: "3 F mice", "heavy mouse activity" and
  "2 mice trap four".

### What's called proved
README.md said that a number before a unit is proved to have no count. The claim only looks at the
word after whatever was taken as the quantity. In a scratch copy that took "5 lb" whole as a count,
"5 lb rat bait" was five rats, and every claim in src/clues.stet was still proved. The committed
program gets that note right. README.md now says which part is proved.
