THE CHANGING VOICES (seed 1)

You have the town's youth choir for 10 years, with a concert every term and
never enough rehearsal. Voices will break, stars will leave, and anyone who's
unsure of a line will sing whatever they hear beside them. Type help for the
commands, or rules for how it all works.

== Year 1, autumn (concert 1 of 30) ==
The choir sings at Lantern Night, which calls for tender songs.
Next term: the Town Wedding (joyful).
Singers: 14. Reputation: 30. Rehearsal hours left: 6.
Program: not chosen yet.
Cup: Bronze, test piece 9, 210 to beat. Not entered.

Everyone's place is chalked.

   1         2         3         4         5         6         7
C  Luca      .         .         Rory      .         .         .
   S 53                          A 46
B  Juno      Seth      Kit       Willa     .         Hugo      Tomas
   S 59      S 33      A 34      A 52                T 54      B 57
A  Ines*     Esme      Imogen    Lotte     .         Ivo       Wilf
   S 91      S 42      A 34      A 57                T 67      B 75
   (row A is the front; under each name are the section and the strength)

Kit will sing soprano in every song.

Program: Letter from the Millpond (1) and Letter from the Old Ferry (6).

The choir spends an hour on Letter from the Millpond. Hours left: 5.
Known: sopranos 15%, altos 15%, tenors 15%, basses 15%.

The choir spends an hour on Letter from the Millpond. Hours left: 4.
Known: sopranos 30%, altos 30%, tenors 30%, basses 30%.

The choir spends an hour on Letter from the Millpond. Hours left: 3.
Known: sopranos 45%, altos 45%, tenors 45%, basses 45%.

The choir spends an hour on Letter from the Old Ferry. Hours left: 2.
Known: sopranos 15%, altos 15%, tenors 15%, basses 15%.

The choir spends an hour on Letter from the Old Ferry. Hours left: 1.
Known: sopranos 30%, altos 30%, tenors 30%, basses 30%.

After an hour with you, Kit has ear 34 and confidence 53. Hours left: 0.

   1         2         3         4         5         6         7
C  Luca      .         .         Rory      .         .         .
   S 53                          A 46
B  Juno      Seth      .         Willa     .         Hugo      Tomas
   S 59      S 33                A 52                T 54      B 57
A  Ines*     Esme      Imogen    Lotte     Kit       Ivo       Wilf
   S 91      S 42      A 34      A 57      S 40      T 67      B 75
   (row A is the front; under each name are the section and the strength)

Everyone's place is chalked.

Kit is 10, and a steady learner. Voice: treble, A3-Eb5. Ear 34, confidence 53,
strength 40. Stands at A5, and sings soprano.
This voice will break at thirteen or fourteen.
  Knows Letter from the Millpond (1): soprano 45%
  Knows Letter from the Old Ferry (6): soprano 30%

== Year 1, autumn (concert 1 of 30) ==
The choir sings at Lantern Night, which calls for tender songs.
Next term: the Town Wedding (joyful).
Singers: 14. Reputation: 30. Rehearsal hours left: 0.
Program: Letter from the Millpond (1) and Letter from the Old Ferry (6).
Cup: Bronze, test piece 9, 210 to beat. Not entered.

