THE CHANGING VOICES (seed 1)

You have the town's youth choir for 10 years, with a concert every term and
never enough rehearsal. Voices will break, stars will leave, and anyone who's
unsure of a line will sing whatever they hear beside them. Type help for the
commands, or rules for how it all works.

== Year 1, autumn (concert 1 of 30) ==
The choir sings at Lantern Night, which calls for tender songs.
Next term: the Town Wedding (joyful).
Singers: 14. Reputation: 30. Rehearsal hours left: 6.
Program: not chosen yet.
Cup: Bronze, test piece 9, 210 to beat. Not entered.

Everyone's place is chalked.

   1         2         3         4         5         6         7
C  Luca      .         .         Rory      .         .         .
   S 53                          A 46
B  Juno      Seth      Kit       Willa     .         Hugo      Tomas
   S 59      S 33      A 34      A 52                T 54      B 57
A  Ines*     Esme      Imogen    Lotte     .         Ivo       Wilf
   S 91      S 42      A 34      A 57                T 67      B 75
   (row A is the front; under each name are the section and the strength)

Everyone's place is chalked.

   1         2         3         4         5         6         7
C  Luca      .         .         Rory      .         .         .
   S 53                          A 46
B  Kit       Seth      Juno      Willa     .         Hugo      Tomas
   A 34      S 33      S 59      A 52                T 54      B 57
A  Ines*     Esme      Imogen    Lotte     .         Ivo       Wilf
   S 91      S 42      A 34      A 57                T 67      B 75
   (row A is the front; under each name are the section and the strength)

   1         2         3         4         5         6         7
C  Luca      .         .         Rory      .         .         .
   S 53                          A 46
B  Kit       Seth      Ivo       Willa     .         Hugo      Tomas
   A 34      S 33      T 67      A 52                T 54      B 57
A  Ines*     Esme      Imogen    Lotte     .         Juno      Wilf
   S 91      S 42      A 34      A 57                S 59      B 75
   (row A is the front; under each name are the section and the strength)

   1         2         3         4         5         6         7
C  Luca      .         .         Rory      .         .         .
   S 53                          A 46
B  Juno      Seth      Kit       Willa     .         Hugo      Tomas
   S 59      S 33      A 34      A 52                T 54      B 57
A  Ines*     Esme      Imogen    Lotte     .         Ivo       Wilf
   S 91      S 42      A 34      A 57                T 67      B 75
   (row A is the front; under each name are the section and the strength)

   1         2         3         4         5         6         7
C  Luca      .         .         Rory      .         .         Kit
   S 53                          A 46                          A 34
B  Juno      Seth      .         Willa     .         Hugo      Tomas
   S 59      S 33                A 52                T 54      B 57
A  Ines*     Esme      Imogen    Lotte     .         Ivo       Wilf
   S 91      S 42      A 34      A 57                T 67      B 75
   (row A is the front; under each name are the section and the strength)

   1         2         3         4         5         6         7
C  Luca      .         .         Rory      .         .         .
   S 53                          A 46
B  Juno      Seth      Kit       Willa     .         Hugo      Tomas
   S 59      S 33      A 34      A 52                T 54      B 57
A  Ines*     Esme      Imogen    Lotte     .         Ivo       Wilf
   S 91      S 42      A 34      A 57                T 67      B 75
   (row A is the front; under each name are the section and the strength)

   1         2         3         4         5         6         7
C  Luca      .         .         Rory      .         .         .
   S 53                          A 46
B  Juno      Seth      Kit       Willa     .         Hugo      Tomas
   S 59      S 33      A 34      A 52                T 54      B 57
A  Ines*     Esme      Imogen    Lotte     .         Ivo       Wilf
   S 91      S 42      A 34      A 57                T 67      B 75
   (row A is the front; under each name are the section and the strength)

