THE CHANGING VOICES (seed 1)

You have the town's youth choir for 10 years, with a concert every term and
never enough rehearsal. Voices will break, stars will leave, and anyone who's
unsure of a line will sing whatever they hear beside them. Type help for the
commands, or rules for how it all works.

== Year 1, autumn (concert 1 of 30) ==
The choir sings at Lantern Night, which calls for tender songs.
Next term: the Town Wedding (joyful).
Singers: 14. Reputation: 30. Rehearsal hours left: 6.
Program: not chosen yet.
Cup: Bronze, test piece 9, 210 to beat. Not entered.

Luca will sing alto in every song.

Kit, Luca and Seth will sing tenor in Daybreak on the North Gate.

Ines will sing alto in every song.

Luca is 12, and a natural. Voice: treble, C#4-G5. Ear 48, confidence 64,
strength 53. Stands at C1, and sings alto, tenor in 2.
This voice will break at thirteen or fourteen.

A singer can stand in only one place.

