THE CHANGING VOICES (seed 1)

You have the town's youth choir for 10 years, with a concert every term and
never enough rehearsal. Voices will break, stars will leave, and anyone who's
unsure of a line will sing whatever they hear beside them. Type help for the
commands, or rules for how it all works.

== Year 1, autumn (concert 1 of 30) ==
The choir sings at Lantern Night, which calls for tender songs.
Next term: the Town Wedding (joyful).
Singers: 14. Reputation: 30. Rehearsal hours left: 6.
Program: not chosen yet.
Cup: Bronze, test piece 9, 210 to beat. Not entered.

I don't know "dance". Type help for the commands.

Write it as: song N

There's no song "0". They go from 1 to 9.

There's no song "10". They go from 1 to 9.

Pick a program first, as in: program 1 2 3

Pick a program first, as in: program 1 2 3

A program is two or three songs.

A program is two or three songs.

A song can be in the program only once.

Write it as: assign NAME... PART [in N]

"kazoo" isn't soprano, alto, tenor or bass.

They'd run off the end of the row.

"d1" isn't a place from A1 to C7.

Write it as: swap NAME NAME

"kazoo" isn't soprano, alto, tenor or bass.

Write it as: quit

== Year 1, autumn (concert 1 of 30) ==
The choir sings at Lantern Night, which calls for tender songs.
Next term: the Town Wedding (joyful).
Singers: 14. Reputation: 30. Rehearsal hours left: 6.
Program: not chosen yet.
Cup: Bronze, test piece 9, 210 to beat. Not entered.

