# Each line has a title, a colon and phrases. The * stands for any species' name.
# Plurals aren't guessed, so list both forms.

Signs: * dropping, * droppings, * urine, * hair, * hairs, * tracks, * runs, * smear marks
Signs: * gnaw marks, * gnawing, * damage, * hole, * holes, * burrow, * burrows, * nest, * nests
Signs: * egg case, * egg cases, * bait taken, * bait eaten
Signs: sign of *, signs of *, evidence of *, traces of *, chewed by *, gnawed by *

# What was put down, and what a place was treated or checked for.
Equipment: * trap, * traps, * snap trap, * snap traps, * glue board, * glue boards
Equipment: * bait, * baits, * gel, * poison, * station, * stations, * monitor, * monitors
Equipment: * proofing, * treatment, for *, against *
