site,date,note
Harbor Cafe,2026-04-02,"two german cockroaches in trap 4, several mice droppings, one cockroach near sink"
Harbor Cafe,2026-05-06,A dozen German roaches behind oven. No sign of mice.
Old Mill,2026-05-11,3 brown rats and a mouse at station 12
Old Mill,2026-05-18,Bait replaced
Old Mill,2026-05-25,Door seal chewed. Mice: 2
