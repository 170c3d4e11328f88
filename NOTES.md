# Notes

## Rules that must always hold
1. A mention of a longer name, such as german cockroach, is never also counted as a shorter name
   that it contains.
2. A quantity applies to at most one species: the nearest one after it in the same sentence.
3. A species with no quantity before it counts as one.
4. A site's total equals the sum of the counts from that site's notes. With `--groups`, that's so of
   each table and the mentions in it.
5. Reordering the notes, or the groups file's phrases, never changes any total.
6. Nothing is passed over in silence: a note with no known species is marked, a quantity that can't
   be read is listed, and a row that can't be read stops the run.
7. A code such as "ST4" or "G12" counts the same as "B12" would in its place. This leaves out
   mm2, cm2, cm3, m2, m3, ft2, ft3, yd2 and yd3 straight after a number, where they're units. It
   also leaves out codes such as X12, RAT3 and OR2, whose letters are part of a quantity or a name.
8. A number straight before a listed unit is never counted as animals. If that unit begins a code,
   the number is never counted without being listed.
9. No list is accepted if a name has one of `( ) [ ]`, or a slash anywhere but straight after its
   first letter.
10. A name never runs over a blank line: two line breaks with only white space between them. CR LF
    is one break.
11. No file is accepted with both a `note` and a `notes` column.
12. Groups only move mentions between tables. They never change which names and quantities are
    found, or which species a quantity applies to. Every mention is in exactly one table, so for
    each site, month and species, the tables add up to the count that's printed without `--groups`.
13. A word is only read as a label if `--labels` gives it and a number comes straight after it.
    Anywhere else a label changes no answer, and the order of the labels never does.
14. A species with no quantity, in a sentence that says "none", is always listed.
15. A number straight after a place's word is never counted as animals unless its note is listed.
    "A dozen" isn't such a number, since the "a" stands between, so "in the trap a dozen mice" is
    twelve mice.

## Other rules
Names
- Names match whole words, whatever the case or spacing. A hyphen, a line break, or a line break
  straight after a hyphen, is like a space. A name only runs over other punctuation if it has some
  there itself, as "B. germanica" does. The slash of "c/roach" matches only one slash on the same
  line, with or without spaces, but the "&" of "black & white moth" matches a slash or a comma too.
- A name that overlaps a longer one in a note isn't counted, even if that one is dropped too. Of two
  as long, the first is. If "black rat", "rat snake" and "snake" are all on the list, "black rat
  snake" is just a black rat.
- A quantity word, a unit or a label inside a name is part of it, as in "two-spotted mite", "G
  roaches" and, with `--labels drain`, "drain fly".
- The list is refused if it's empty, if two species share a name, or if a name has no letter or has
  a tab or one of `: ; | =`. A comment may hold anything.
- Lines of the list and of the groups file may end in LF, CR LF, CR or any other line break, such as
  U+2028.

Sentences and clauses
- A sentence ends at `.`, `!`, `?` or a line break, except inside a name, a number such as 2.5 or
  .5, or "no. 4" on one line. Any other abbreviation's period ends one too, and so does the one in
  "empty.5 mice". So "Trap" at the end of one line, and "4 mice" on the next, is four mice.
- A clause ends with its sentence, and at any other punctuation, such as `,`, `;` or a spaced or
  long dash. So "2 - 3 lb rat bait" has no range, and is two rats, with the 2 listed to check.
- Quotation marks, apostrophes, underscores and asterisks are read as spaces. But a run of asterisks
  that's first on its line, even if it's indented, or has white space on both sides, is punctuation,
  as "•" is.

Quantities
- Of two quantities before one species, the nearer counts, so "1 200 ants" is 200. A number reaches
  a species even if it plainly isn't about it, so "12 traps, mouse seen" is twelve mice.
- These are read: digits (1200 or 1,200), English number words, "single", "pair" and "couple" (2),
  "dozen", "half a dozen", "3x" and "x3". "About", "at least" and the like are ignored.
- These can't be read: vague words, ranges, fractions, decimals, dates, times, powers ("10²",
  "10^2"), raised or circled digits, a number joined to another word ("100s"), one with 's joined on
  by a straight or curly apostrophe ("dozen's") and one above 2^63 - 1. Each is listed, even if no
  species follows. A misspelled number word is just an ordinary word.
- The vague words are several, some, few, many, multiple, numerous, various, countless, plenty,
  lots, loads, tons, handful, bunch, cluster(s), swarm(s), pairs, tens, dozens, scores, hundreds,
  thousands, millions, billion(s), half, "a lot", "a load", "a ton", "a number" and "number(s) of".
  No others are, so "a whole lot of mice" and "mice in large numbers" are each one mouse, and aren't
  listed.
- A fraction may be in words: a number and then "quarter", or a plural from "halves" to "tenths".
  That number can't be "a", or end in a word such as "dozen" or "hundred". A number that goes on
  with "of" and a larger one, as in "a couple of hundred", can't be read either.
- "1/2 a dozen" and "½ a dozen" can't be read, like "1/2 dozen". After any other digits, such as
  the date "4/12", "a dozen" is twelve.
- One of "twenty" to "ninety", straight before one of "first" to "ninth", can't be read, with or
  without a hyphen, and is quoted whole. "Three first instar roaches" is three.
- "A" and "an" mean one if a species is next in their clause. But the "a" of "a trap 3" is no
  quantity, so "2 in a trap 3 were rats" is two rats.
- "No", "none", "neither" and "nor" mean zero if only these come before the species: sign(s),
  evidence, trace(s), activity, sighting(s), of, from, a, an, any, live, dead, or, new, fresh, more,
  further, other and visible. With other words between, they can't be read. They don't reach past
  their clause, and no other negation is understood.
- "No" applies to one species, like any quantity. So "no mice or rats" counts a rat, and the "or" is
  listed as unread.
- If a clause has several of "a", "no" and an identifier before a species, the last is taken. But
  after a "no" in the sentence, "a" gives way to the others, so "no marks from a mouse" is listed.

Identifiers, which are places' numbers and codes
- A number straight after a place's word, "number" or "#" is an identifier, and not a quantity, so
  "trap 4, mice droppings" is one mouse. So are digits after "no" or "no.", or joined to the end of
  a word ("B12"), even a unit ("ST4"). If a species follows in its clause with no other quantity,
  the identifier is listed as unread.
- A place's number in words is taken whole, as in "trap twenty five". It may start with any number
  word, even "pair", "dozen" or "hundred", but not with "a", "half" or "x". An 's after it is just a
  word, so "unit 4's" is quoted as "unit 4".
- On one line, "no. 3" is always an identifier. So "12 traps, bait taken: no. 3 mice" is one
  sentence, and is twelve mice, with the 12 listed to check.
- "X12 mice" is twelve mice, as "x12" is. "3 OR2 mice" and "3 TEN4 mice" are listed as unread. "RAT3
  mice" is a rat and three mice.
- An identifier that runs on with "to" or "or" and a quantity, as in "station 3 to 7", is one
  quantity that can't be read. But "trap 4 and 3 mice" is three mice.
- After "one" and a place's word, as in "one trap 3 mice", a number is a quantity, and the "one" is
  listed. The "one" of "twenty one", or of an identifier such as "room one", doesn't do this.

Measures
- A number before one of LIMITS.md's units ("5 cm", "30g", "two weeks", "10 am", "2nd") is ignored,
  even if the unit may be a word about the animals. That includes "2 1/2 lb", "a couple of lbs",
  "20 m²" and "20 m^2". A phrase that isn't one number, as in "two or three lb", "twenty two-inch"
  or "two-hundred-50 g", is listed as unread.
- A hyphen after a unit makes a code ("ST-4"), so "5 kg-3 mice" is five mice, with the 5 listed to
  check. Only a range with a unit at each end, such as "5 kg-10 kg" or "9am-5pm", is a measure.
- "20 m2" is read and listed as "20 m" is, even in "a couple of m2", "room 20 m2", "5 m2-10 m2" and
  "20 m2,12 ants". The "m2" is a code after a vague word ("several m2") or another code ("B12 M2"),
  and so are "m25", "m2.5", "m2a" and "m-2".
- The unit of "20 m2" isn't the word "m" to a label or to a group's phrase. A unit's power is
  dropped first, so "m²" is.

Labels
- Spaces around a label, invisible characters, a spare comma and a repeat are ignored. If `--labels`
  is given more than once, its values are joined into one.
- A value with no label is refused as a wrong option, and so is a label that isn't one word of
  letters, such as one with a hyphen or an apostrophe. The message quotes every label that's
  refused, in sorted order.
- The number after a label has just a space or a hyphen before it, or nothing. It's one that "trap"
  would take, and isn't part of a name. So with `--labels no`, "no two-spotted mites" is zero.
- Before such a number, a label loses any meaning of its own, even if it's "lot", "no" or "two". But
  the lists quote the note's own words, and a group's phrases match those.
- A label that's also a unit still keeps a number straight before it from being counted (rule 8).
  With `--labels yard`, "5 yard 3 rats" is read as "yard 3 rats". After a place's number or one that
  can't be read, as in "room 4 yard 3" or "4/12 yard 3", it's just a label.

Groups
- A title runs up to its line's first colon. Lines whose titles differ only in case, spacing or
  invisible characters are one group.
- The file is refused if it has no groups, if a line has no title or no phrase, or if a phrase has
  the wrong form or is in two groups. A phrase may be repeated in its own group, and a spare comma
  is ignored. `* trap` and `trap *` are different phrases.
- Case and spacing don't matter in a phrase, and the space beside the `*` may be left out. A hyphen
  is like a space, and any other punctuation is refused, even an apostrophe.
- No word of a phrase may be part of a name that's counted. A name that was dropped for a longer one
  doesn't stop it.
- A phrase never runs over a line break, though the name itself may.
- Letters and digits are separate words, so `* trap` matches "mouse trap4".
- Two mentions may share a phrase's words, as with `* on` and `on *` in "ants on mice".

Rows and tables
- The notes are refused if a column that's needed is there twice. Other columns may share a name.
- A row with a blank site, a date that isn't like 2026-04-30 or the wrong number of cells stops the
  run. An empty line or a full row of blank cells is skipped, and repeated rows all count. A time
  after the date is ignored, with its zone.
- Sites that differ only in case, spacing or invisible characters are one site. Sites and months are
  sorted, and species are in the list's order.
- Every table has all the sites and months, with the same dashes, and its own column widths. A site
  has a row for each species with a mention in that table, even one that counts as zero.

The lists
- A note is given by the line of the file that it starts on, and a grouped mention with its title,
  as in "20 mouse (Signs)".
- In a note with a species, a number is listed to check if it applied to none, or if punctuation or
  more than two words came between it and its species. "ST4" and "5kg" are two words each. It's
  also listed if it's straight before a code whose letters are a unit, as in "3 ST4 mice".
- A mention that's listed for a "no" or "none" has no quantity, not even an unread one. Its entry
  stands where the mention does, and quotes the first such word in its sentence. Neither word counts
  inside a name. Nor does a "no" that's before digits in its clause, or is read as a label. "None"
  counts even then (rule 14). "Neither" and "nor" list nothing in this way.
- A note is listed, once, as one where a group may hide animals if digits, a code or "#" come
  straight after a grouped name and its phrase, in the same clause. Here a code is any letters with
  digits joined on, as in "B4", "ST-4" and "x3".
- It's also listed so if a grouped mention's quantity is a number that was read, and a word that
  isn't in the phrase stands between that number and the name. "A", "an" and "no" aren't numbers
  here, but "zero", "single" and "a dozen" are. The "x" of "3x" is part of its number, and the "of"
  of "a pair of" isn't. So "3x mouse traps" isn't listed, and "a pair of mouse traps" is.
