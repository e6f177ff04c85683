THE CHANGING VOICES (seed 1)

You have the town's youth choir for 10 years, with a concert every term and
never enough rehearsal. Voices will break, stars will leave, and anyone who's
unsure of a line will sing whatever they hear beside them. Type help for the
commands, or rules for how it all works.

== Year 1, autumn (concert 1 of 30) ==
The choir sings at Lantern Night, which calls for tender songs.
Next term: the Town Wedding (joyful).
Singers: 14. Reputation: 30. Rehearsal hours left: 6.
Program: not chosen yet.
Cup: Bronze, test piece 9, 210 to beat. Not entered.

Cup: Bronze, test piece 9, 210 to beat. Not entered.
Test piece: Lullaby of Tanner's Hill, grade 3.
Rival: Millbrook Juniors.

You aren't entered.

Cup: Bronze, test piece 9, 210 to beat. Entered.

You're already entered.

== Year 1, autumn (concert 1 of 30) ==
The choir sings at Lantern Night, which calls for tender songs.
Next term: the Town Wedding (joyful).
Singers: 14. Reputation: 30. Rehearsal hours left: 6.
Program: not chosen yet.
Cup: Bronze, test piece 9, 210 to beat. Entered.

Cup: Bronze, test piece 9, 210 to beat. Not entered.

== Year 1, autumn (concert 1 of 30) ==
The choir sings at Lantern Night, which calls for tender songs.
Next term: the Town Wedding (joyful).
Singers: 14. Reputation: 30. Rehearsal hours left: 6.
Program: not chosen yet.
Cup: Bronze, test piece 9, 210 to beat. Not entered.

