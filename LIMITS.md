# Units and limits
This page lists the units that pest-tally knows, and the notes that it's likeliest to misread. Look
here when a count surprises you. [README.md](README.md) says how to run the tool, and
[NOTES.md](NOTES.md) has the rules behind these examples.

## Units
A number straight before one of these units is neither counted nor listed, in any case and with or
without a space, as in "30g" or "5 LB". "(s)" means both forms.

- **Weight:** mg, g, gram(s), kg(s), kilo(s), kilogram(s), oz, ounce(s), lb(s), pound(s)
- **Volume:** ml, l, litre(s), liter(s), gal(s), gallon(s), qt, quart(s), pint(s), fl
- **Size:** mm, cm, m, metre(s), meter(s), inch, inches, ft, foot, feet, yd(s), yard(s), sq, square
- **Area and volume:** mm2, cm2, cm3, m2, m3, ft2, ft3, yd2, yd3. Anywhere but straight after a
  number, these are codes
- **Time:** am, pm, min(s), minute(s), hr(s), hour(s), day(s), night(s), wk(s), week(s), month(s),
  yr(s), year(s)
- **Other:** °, f, c, degree(s), %, percent
- **Endings of ordinals:** st, nd, rd, th

A number before any other word is taken as a quantity, so "4 bags rat bait" counts four rats. A unit
inside a name on the species list, such as "G roaches", is part of that name. If a unit begins
a code, as in "3 ST4 mice" or "5 lb-3 mice", the number is counted, and listed to check.

## Names and quantities
| The note says | It counts | Listed? | Why |
|-|-|-|-|
| 3 M2 mice | one mouse | no | "3 M2" is an area, even if you meant trap M2 |
| 3 F mice | one mouse | no | "3 F" is a temperature, even if you meant females |
| 3 day-old mice | one mouse | no | "3 day" is a time |
| 2 - 3 mice | three mice | the 2, to check | With spaces it isn't a range. Write "2-3" |
| heavy mouse activity | one mouse | no | "Heavy" isn't known as a quantity |
| "Checked the house", and "Mouse seen" on the next line | one house mouse | no | A name runs over one line break. End the line with a period |
| `* Bait taken no *Mice seen` | no mice | no | In the middle of a line, a bullet needs a space on both sides |
| 25 C / roaches | 25 roaches, if "c/roaches" is on the list | no | A name's slash may have spaces |
| 3 c-roaches | one roach | no | "C/roaches" doesn't match, and "3 c" is a temperature. List both forms |
| The couple's flat has mice | one mouse | "couple's", as unread | Any quantity with 's is listed |
| a quarter million roaches | a million roaches | no | "A quarter" isn't known as a fraction |
| Roaches in trap 4-several | one roach | no | The hyphen makes "several" part of the trap's number |
| Since 2025 rats in yard, or May 12 mice seen | 2025 rats, or twelve mice | no | Years and such dates are numbers like any other |
| 2" rat hole, or At 10 o'clock mice seen | two rats, or ten mice | no | Only the units above are known |

## Places
| The note says | It counts | Listed? | Why |
|-|-|-|-|
| In the trap 3 mice | one mouse | "trap 3", as unread | The 3 may be the place or the count. Put a comma before it |
| In one trap 3 mice | three mice | the "one", to check | After "one", a place's word takes no number |
| Trap 4 and 5 had mice | five mice | no | A place's word takes just one number |
| Room 101, 102 have roaches | 102 roaches | no | Likewise |
| Rooms 101,102 have roaches | 101,102 roaches | no | "Rooms" isn't known as a place. Give it as a label |
| Trap - 4 had mice, or Trap A 14 had mice | four mice, or fourteen | no | The number has to come straight after the place's word |
| Room a hundred has roaches | 100 roaches | no | The "a" stands between |

## "No" and "none"
| The note says | It counts | Listed? | Why |
|-|-|-|-|
| Mouse droppings, no bait taken | one mouse | the "no", to check | It can't be told from "Mice: no" |
| Rats? None. | one rat | no | The "none" is in another sentence, as it is on another line |
| Zone A rats: none | one rat | no | The "A" is taken as the rat's quantity |
| Rats: nil, or Didn't see rats | one rat | no | Only "no" and "none" get a species listed |
| Zero mice or rats | no mice, but one rat | no | Likewise |
| No mouse bait left | no mice | no | The "no" is taken as the mouse's quantity |

## Labels
| Label | The note says | It counts | Listed? | Why |
|-|-|-|-|-|
| apt | Apt. 12 roaches | twelve roaches | no | The period ends a sentence. Write "Apt 12" |
| apt | Apt: 12 roaches | twelve roaches | no | A label only takes a number in its own clause |
| bay | Bays 3 mice | three mice | no | Plurals aren't guessed. Give both forms |
| bay | In the bay 3 mice | one mouse | "bay 3", as unread | "The" makes no difference. Put a comma before the 3 |
| bay | Bay 3 and 4 mice | four mice | no | A label takes just one number |
| apt | Apt 12 roaches | one roach | "Apt 12", as unread | The 12 may be the place or the count |
| drain | 2 drain flies | two drain flies, if that name is on the list | no | A label inside a name is part of it |
| yard | 5 yard rat run | one rat | no | A number before a unit is never counted, even if that's a label |
| two | two dozen mice | one mouse | "two dozen", as unread | Before a number, any label loses its own meaning |

## Groups
These examples use this groups file:

    Signs: * droppings, * bait taken, signs of *
    Equipment: * trap, * traps, * bait, for *

| The note says | It counts | Listed? | Why |
|-|-|-|-|
| rat and mouse droppings | one rat, and one mouse in Signs | no | A phrase only moves the name that it's beside |
| droppings from mice | one mouse | no | Only the file's phrases are known. Add `droppings from *` |
| one mouse dropping | one mouse | no | Plurals aren't guessed. List both forms |
| signs of 2 rats | two rats | no | The 2 stands between the phrase and the name |
| rat's droppings | one rat | no | So does the "s" |
| "mouse", and "traps" on the next line | one mouse | no | A line break ends a clause |
| 3 rats bait replaced | three rats in Equipment | no | With no comma, "rats bait" is a phrase |
| mouse trap had one in it | one mouse in Equipment | the "one", to check | The catch has no name of its own |
| mouse trap full | one mouse in Equipment | no | Nor has this one |
| 2 mice trap four, or trap no. 4 | two mice in Equipment | no | Only digits, a code or "#" get it listed |
| set 6 new mouse traps | six mice in Equipment | yes | It can't be told from "Caught 2 in mouse trap" |
