THE CHANGING VOICES (seed 8)

You have the town's youth choir for 10 years, with a concert every term and
never enough rehearsal. Voices will break, stars will leave, and anyone who's
unsure of a line will sing whatever they hear beside them. Type help for the
commands, or rules for how it all works.

== Year 1, autumn (concert 1 of 30) ==
The choir sings at Lantern Night, which calls for tender songs.
Next term: the Town Wedding (joyful).
Singers: 14. Reputation: 30. Rehearsal hours left: 6.
Program: not chosen yet.
Cup: Bronze, test piece 9, 210 to beat. Not entered.

Theo will sing bass in every song.

   1         2         3         4         5         6         7
C  Hugo      .         .         Bram      .         .         .
   S 47                          A 56
B  Zoe       Omar      .         Suki      .         Arlo      Jonah
   S 62      T 65                A 48                T 61      B 62
A  Xenia*    Rosa      Thea      Nadia     Idris     Theo      Uri
   S 91      S 35      A 35      A 62      A 36      B 24      B 72
   (row A is the front; under each name are the section and the strength)

   1         2         3         4         5         6         7
C  Hugo      .         .         Bram      .         .         .
   S 47                          A 56
B  Zoe       Omar      .         Suki      .         Arlo      Jonah
   S 62      T 65                A 48                T 61      B 62
A  Xenia*    Rosa      Thea      Nadia     Uri       Theo      Idris
   S 91      S 35      A 35      A 62      B 72      B 24      A 36
   (row A is the front; under each name are the section and the strength)

Program: Jig on the Millpond (3) and Letter from Tanner's Hill (1).

The basses spend an hour on Jig on the Millpond. Hours left: 5.
Known: sopranos 0%, altos 0%, tenors 0%, basses 40%.

THE GAZETTE on Lantern Night (Year 1, autumn)

Jig on the Millpond: singing 51, appeal 56, score 28
  Opening (38): A tangle. The tenors foundered on their quick run. Xenia
    carried Rosa; Uri carried Theo; Nadia carried Thea; Zoe carried Hugo. Arlo
    and Idris followed Jonah onto the bass line. Omar followed Zoe onto the
    soprano line. Theo left gaps where the notes were out of reach. Omar, Arlo
    and Idris had to jump an octave to stay in range. The tenor line was
    missing.
  Verse (63): It held, just. 2 of the 4 sopranos got through their wide leaps.
    Xenia steadied Rosa; Uri steadied Theo; Nadia steadied Suki and Thea. Zoe
    and Hugo drifted after Omar onto the tenor line. Idris drifted after Jonah
    onto the bass line. With nobody to follow, Bram lost the thread. Theo left
    gaps where the notes were out of reach. Zoe, Hugo and Idris had to jump an
    octave to stay in range.
  Bridge (28): A shipwreck. The altos were undone by their high notes. 2 of
    the 3 basses got through their low notes. Xenia led Rosa. Nadia and Suki
    went with Uri onto the bass line. Thea went with Omar onto the tenor line.
    Idris went with Jonah onto the bass line. Theo tried to follow Uri on the
    bass line, but could not reach a single note. With nobody to follow, Bram
    could only mouth the words. Idris left gaps where the notes were out of
    reach. Nadia and Suki had to jump an octave to stay in range. The alto line
    was missing.
  Finale (76): Heads nodded along. Xenia carried Rosa; Uri carried Theo; Nadia
    carried Thea; Zoe carried Hugo; Suki carried Bram. Idris slid after Jonah
    onto the bass line. Idris and Theo left gaps where the notes were out of
    reach. Bram had to jump an octave to stay in range.

Letter from Tanner's Hill: singing 56, appeal 68, score 38
  Opening (79): Handsomely sung. Xenia steadied Rosa; Uri steadied Theo; Nadia
    steadied Thea; Zoe steadied Hugo. Idris drifted after Jonah onto the bass
    line. Theo left gaps where the notes were out of reach. Idris had to jump an
    octave to stay in range.
  Verse (14): A shipwreck. The altos were undone by their off-beat entry. The
    tenors were undone by their quick run. Xenia led Rosa; Uri led Theo; Zoe led
    Hugo. Nadia and Suki went with Uri onto the bass line. Arlo and Idris went
    with Jonah onto the bass line. Omar went with Zoe onto the soprano line.
    With nobody to follow, Bram and Thea could only mouth the words. Nadia,
    Omar, Suki, Idris and Theo had to jump an octave to stay in range. The alto
    and tenor lines were missing.
  Bridge (67): A little muddy. 2 of the 4 sopranos got through their quick
    run. Xenia carried Rosa; Uri carried Theo; Nadia carried Thea; Bram carried
    Suki. Zoe and Hugo slid after Omar onto the tenor line. Idris slid after
    Jonah onto the bass line. Zoe, Hugo, Idris and Theo had to jump an octave to
    stay in range.
  Finale (66): Frayed at the edges. 1 of the 3 basses got through their low
    notes. Xenia steadied Rosa; Nadia steadied Thea; Zoe steadied Hugo. Uri
    followed Nadia onto the alto line. Idris followed Jonah onto the bass line.
    Theo followed Arlo onto the tenor line. Idris left gaps where the notes were
    out of reach. Uri and Theo had to jump an octave to stay in range.

* The refreshments were excellent. Score: 29.

OVER THE HOLIDAYS
- New in the library: Fanfare for the Far Meadow (10), joyful, grade 2.

== Year 1, spring (concert 2 of 30) ==
The choir sings at the Town Wedding, which calls for joyful songs.
Next term: the Leavers' Evening (tender).
Singers: 14. Reputation: 30. Rehearsal hours left: 6.
Program: not chosen yet.
Cup: Bronze, test piece 9, 210 to beat. Not entered.

