site,date,note
Harbor Flats,2026-07-06,Glue board 7 had roaches
Harbor Flats,2026-07-13,"Apt 12, roaches in kitchen"
Harbor Flats,2026-07-20,"In the bay, 3 mice"
