THE CHANGING VOICES (seed 1)

You have the town's youth choir for 10 years, with a concert every term and
never enough rehearsal. Voices will break, stars will leave, and anyone who's
unsure of a line will sing whatever they hear beside them. Type help for the
commands, or rules for how it all works.

== Year 1, autumn (concert 1 of 30) ==
The choir sings at Lantern Night, which calls for tender songs.
Next term: the Town Wedding (joyful).
Singers: 14. Reputation: 30. Rehearsal hours left: 6.
Program: not chosen yet.
Cup: Bronze, test piece 9, 210 to beat. Not entered.

The basses spend an hour on Letter from the Millpond. Hours left: 5.
Known: sopranos 0%, altos 0%, tenors 0%, basses 40%.

The basses spend an hour on Letter from the Millpond. Hours left: 4.
Known: sopranos 0%, altos 0%, tenors 0%, basses 80%.

The basses spend an hour on Letter from the Millpond. Hours left: 3.
Known: sopranos 0%, altos 0%, tenors 0%, basses 100%.

There's nothing left to learn there, so keep the hour.

Ivo and Hugo will sing bass in Letter from the Millpond.

Nobody has that part in that song.

The choir spends an hour on Letter from the Millpond. Hours left: 2.
Known: sopranos 15%, altos 15%, tenors -, basses 57%.

The basses spend an hour on Letter from the Millpond. Hours left: 1.
Known: sopranos 15%, altos 15%, tenors -, basses 77%.

After an hour with you, Hugo has ear 64 and confidence 55. Hours left: 0.

This term's rehearsal hours are all gone.

This term's rehearsal hours are all gone.

Hugo is 15, and a quick learner. Voice: tenor, B2-G4. Ear 64, confidence 55,
strength 61. Stands at B6, and sings tenor, bass in 1.
  Knows Letter from the Millpond (1): bass 55%

Name    Age  Leaves  Voice    Range    Ear  Conf  Strength  Place  Sings
Ines*    17  year 1  soprano  C4-Bb5    92    90        91  A1     soprano
Juno     14  year 4  soprano  B3-A5     54    69        59  B1     soprano
Luca     12  year 6  treble   C#4-G5    48    64        53  C1     soprano
Esme     11  year 7  treble   B3-F5     40    46        42  A2     soprano
Seth      9  year 9  treble   C4-F#5    24    51        33  B2     soprano
Lotte    16  year 2  alto     F3-D5     55    61        57  A4     alto
Willa    13  year 5  alto     F3-D5     54    49        52  B4     alto
Rory     12  year 6  treble   Bb3-E5    45    50        46  C4     alto
Imogen   10  year 8  treble   Bb3-E5    21    62        34  A3     alto
Kit      10  year 8  treble   A3-Eb5    29    45        34  A5     alto
Ivo      16  year 2  tenor    C3-Ab4    65    71        67  A6     tenor, bass in 1
Hugo     15  year 3  tenor    B2-G4     64    55        61  B6     tenor, bass in 1
Wilf     17  year 1  bass     F#2-Eb4   79    68        75  A7     bass
Tomas    15  year 3  bass     G2-E4     55    63        57  B7     bass

