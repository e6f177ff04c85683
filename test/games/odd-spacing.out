THE CHANGING VOICES (seed 18446744073709551615)

You have the town's youth choir for 10 years, with a concert every term and
never enough rehearsal. Voices will break, stars will leave, and anyone who's
unsure of a line will sing whatever they hear beside them. Type help for the
commands, or rules for how it all works.

== Year 1, autumn (concert 1 of 30) ==
The choir sings at Lantern Night, which calls for tender songs.
Next term: the Town Wedding (joyful).
Singers: 14. Reputation: 30. Rehearsal hours left: 6.
Program: not chosen yet.
Cup: Bronze, test piece 9, 210 to beat. Not entered.

== Year 1, autumn (concert 1 of 30) ==
The choir sings at Lantern Night, which calls for tender songs.
Next term: the Town Wedding (joyful).
Singers: 14. Reputation: 30. Rehearsal hours left: 6.
Program: not chosen yet.
Cup: Bronze, test piece 9, 210 to beat. Not entered.

Program: Lullaby of Crow Lane (1) and Bells over the Marsh (2).

   1         2         3         4         5         6         7
C  Wilf      .         .         Theo      .         .         .
   S 46                          A 47
B  Willa     Cal       .         Kezia     .         Hugo      Ivo
   S 48      S 35                A 47                T 67      B 54
A  Rosa*     Hana      Ada       Rhea      Milo      Uri       Felix
   S 91      S 38      A 43      A 57      A 36      T 61      B 69
   (row A is the front; under each name are the section and the strength)

