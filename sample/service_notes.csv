site,date,note
Old Mill,2026-06-01,Replaced 6 mouse traps. 2 mice in trap 4
Old Mill,2026-06-08,"20 mouse droppings behind hopper, 3 german roaches on monitor"
Old Mill,2026-06-15,Treated perimeter for rats
Old Mill,2026-06-22,Caught 2 in mouse trap
