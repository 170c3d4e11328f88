# One species on each line: its name, and then its variants and plurals.
cockroach, cockroaches, roach, roaches
german cockroach, german cockroaches, german roach, german roaches, B. germanica
mouse, mice
rat, rats
norway rat, norway rats, brown rat, brown rats
