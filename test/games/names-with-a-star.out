THE CHANGING VOICES (seed 1)

You have the town's youth choir for 10 years, with a concert every term and
never enough rehearsal. Voices will break, stars will leave, and anyone who's
unsure of a line will sing whatever they hear beside them. Type help for the
commands, or rules for how it all works.

== Year 1, autumn (concert 1 of 30) ==
The choir sings at Lantern Night, which calls for tender songs.
Next term: the Town Wedding (joyful).
Singers: 14. Reputation: 30. Rehearsal hours left: 6.
Program: not chosen yet.
Cup: Bronze, test piece 9, 210 to beat. Not entered.

Ines is 17, and a steady learner. Voice: soprano, C4-Bb5. Ear 92, confidence 90,
strength 91. Stands at A1, and sings soprano.

After an hour with you, Ines has ear 97 and confidence 98. Hours left: 5.

Ines and Juno will sing alto in Daybreak on the North Gate.

   1         2         3         4         5         6         7
C  Luca      .         .         Rory      .         .         .
   S 53                          A 46
B  Juno      Ines*     Kit       Willa     .         Hugo      Tomas
   S 59      S 97      A 34      A 52                T 54      B 57
A  Seth      Esme      Imogen    Lotte     .         Ivo       Wilf
   S 33      S 42      A 34      A 57                T 67      B 75
   (row A is the front; under each name are the section and the strength)

   1         2         3         4         5         6         7
C  Luca      .         .         Rory      .         .         .
   S 53                          A 46
B  Juno      Wilf      Kit       Willa     .         Hugo      Tomas
   S 59      B 75      A 34      A 52                T 54      B 57
A  Seth      Esme      Imogen    Lotte     .         Ivo       Ines*
   S 33      S 42      A 34      A 57                T 67      S 97
   (row A is the front; under each name are the section and the strength)

Nobody in the choir is called "ines**".

Nobody in the choir is called "zed*".

Nobody in the choir is called "*".

A singer can stand in only one place.

