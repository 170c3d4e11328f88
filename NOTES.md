# Notes

## Open questions about the spec
- **Is the 4 of "trap 4, mice droppings" a quantity?** Taken to the letter, the spec makes that four
  mice, but its own example uses the number to name a trap. Here such a number isn't a quantity.
- **Which of two quantities before one species counts?** Here it's the nearer one.
- **What is "several" worth?** Here it's a quantity that can't be read: it's listed, and its species
  counts as one.

## Rules that must always hold
1. A mention of a longer name, such as german cockroach, is never also counted as a shorter name
   that it contains.
2. A quantity applies to at most one species: the nearest one after it in the same sentence.
3. A species with no quantity before it counts as one.
4. A site's total equals the sum of the counts from that site's notes.
5. Reordering the notes never changes any total.
6. Nothing is passed over in silence: a note with no known species is marked, a quantity that can't
   be read is listed, and a row that can't be read stops the run.
