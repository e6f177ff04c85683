THE CHANGING VOICES (seed 1)

You have the town's youth choir for 10 years, with a concert every term and
never enough rehearsal. Voices will break, stars will leave, and anyone who's
unsure of a line will sing whatever they hear beside them. Type help for the
commands, or rules for how it all works.

== Year 1, autumn (concert 1 of 30) ==
The choir sings at Lantern Night, which calls for tender songs.
Next term: the Town Wedding (joyful).
Singers: 14. Reputation: 30. Rehearsal hours left: 6.
Program: not chosen yet.
Cup: Bronze, test piece 9, 210 to beat. Not entered.

Cup: Bronze, test piece 9, 210 to beat. Entered.

The choir spends an hour on Lullaby of Tanner's Hill. Hours left: 5.
Known: sopranos 15%, altos 15%, tenors 15%, basses 15%.

The choir spends an hour on Lullaby of Tanner's Hill. Hours left: 4.
Known: sopranos 30%, altos 30%, tenors 30%, basses 30%.

The choir spends an hour on Lullaby of Tanner's Hill. Hours left: 3.
Known: sopranos 45%, altos 45%, tenors 45%, basses 45%.

Program: Letter from the Millpond (1) and Daybreak on the North Gate (2).

THE GAZETTE on Lantern Night (Year 1, autumn)

Letter from the Millpond: singing 56, appeal 68, score 38
  Opening (73): Frayed at the edges. 1 of the 2 basses got through their quick
    run. Ines carried Esme; Lotte carried Imogen; Juno carried Luca and Seth;
    Rory carried Willa. Kit followed Ivo onto the tenor line. Tomas followed
    Hugo onto the tenor line.
  Verse (83): Handsomely sung. Ines steadied Esme; Lotte steadied Imogen; Juno
    steadied Seth; Willa steadied Rory. Kit drifted after Ivo onto the tenor
    line.
  Bridge (40): Heavy going. 4 of the 5 sopranos got through their off-beat
    entry. The tenors were undone by their low notes. Ines led Juno, Esme and
    Seth; Lotte led Imogen and Kit; Willa led Rory. Ivo went with Wilf onto the
    bass line. Hugo went with Tomas onto the bass line. With nobody to follow,
    Luca could only mouth the words. The tenor line was missing.
  Finale (30): The seams showed. The altos foundered on their chromatic slide.
    Ines carried Esme; Juno carried Seth. Kit slid after Ivo onto the tenor
    line. Hugo slid after Tomas onto the bass line. With nobody to follow,
    Lotte, Willa, Rory and Imogen fell silent. Kit had to jump an octave to stay
    in range. The alto line was missing.

Daybreak on the North Gate: singing 66, appeal 56, score 36
  Opening (83): Handsomely sung. Ines steadied Esme; Lotte steadied Imogen;
    Juno steadied Seth; Willa steadied Rory. Kit drifted after Ivo onto the
    tenor line.
  Verse (73): Brave, if blurred. 4 of the 5 sopranos got through their wide
    leaps. 3 of the 5 altos got through their off-beat entry. Ines led Juno,
    Esme and Seth; Lotte led Willa and Imogen. Kit went with Ivo onto the tenor
    line. With nobody to follow, Rory and Luca could only mouth the words.
  Bridge (84): Heads nodded along. Ines carried Esme; Lotte carried Imogen;
    Juno carried Seth. Kit slid after Ivo onto the tenor line.
  Finale (25): It fell apart. The tenors came to grief on their wide leaps.
    The basses came to grief on their wide leaps. Ines steadied Esme; Lotte
    steadied Imogen and Kit; Juno steadied Seth; Rory steadied Willa. With
    nobody to follow, Wilf, Ivo, Tomas and Hugo lost the thread. The tenor and
    bass lines were missing.

* The refreshments were excellent. Score: 32.

OVER THE HOLIDAYS
- New in the library: Daybreak on the Salt Road (10), joyful, grade 2.

== Year 1, spring (concert 2 of 30) ==
The choir sings at the Town Wedding, which calls for joyful songs.
Next term: the Leavers' Evening (tender).
Singers: 14. Reputation: 31. Rehearsal hours left: 6.
Program: not chosen yet.
Cup: Bronze, test piece 9, 210 to beat. Entered.

The choir spends an hour on Lullaby of Tanner's Hill. Hours left: 5.
Known: sopranos 60%, altos 60%, tenors 60%, basses 60%.

Program: Daybreak on the North Gate (2) and Mischief at the Far Meadow (3).

THE GAZETTE on the Town Wedding (Year 1, spring)

Daybreak on the North Gate: singing 55, appeal 41, score 22
  Opening (70): It held, just. Ines steadied Esme; Lotte steadied Willa and
    Imogen; Juno steadied Seth. Kit drifted after Ivo onto the tenor line. Hugo
    drifted after Tomas onto the bass line. With nobody to follow, Rory lost the
    thread.
  Verse (31): Heavy going. 4 of the 5 sopranos got through their wide leaps.
    The altos were undone by their off-beat entry. Ines led Juno, Esme and Seth.
    Kit went with Ivo onto the tenor line. With nobody to follow, Lotte, Willa,
    Rory, Luca and Imogen could only mouth the words. The alto line was missing.
  Bridge (83): Heads nodded along. Ines carried Esme; Lotte carried Imogen;
    Juno carried Seth; Willa carried Rory. Kit slid after Ivo onto the tenor
    line.
  Finale (38): A tangle. The tenors came through their wide leaps. The basses
    came to grief on their wide leaps. Ines steadied Esme; Lotte steadied
    Imogen; Ivo steadied Hugo; Juno steadied Seth. Wilf, Tomas and Kit followed
    Ivo onto the tenor line. Wilf, Tomas and Kit had to jump an octave to stay
    in range. The bass line was missing.

Mischief at the Far Meadow: singing 45, appeal 56, score 25
  Opening (77): A pleasure to hear. 4 of the 5 sopranos got through their wide
    leaps. Ines led Juno, Esme and Seth; Lotte led Imogen; Willa led Rory. Kit
    went with Ivo onto the tenor line. With nobody to follow, Luca could only
    mouth the words. Esme, Kit and Seth had to jump an octave to stay in range.
  Verse (29): Best forgotten. The altos foundered on their high notes. Ines
    carried Esme; Juno carried Luca and Seth. Kit slid after Ivo onto the tenor
    line. Hugo slid after Tomas onto the bass line. With nobody to follow,
    Lotte, Willa, Rory and Imogen fell silent. Kit had to jump an octave to stay
    in range. The alto line was missing.
  Bridge (38): A tangle. The tenors came to grief on their high notes. Juno
    steadied Seth; Willa steadied Lotte, Rory and Kit. Ivo followed Wilf onto
    the bass line. Hugo followed Tomas onto the bass line. Imogen followed Esme
    onto the soprano line. Imogen had to jump an octave to stay in range. The
    tenor line was missing.
  Finale (38): Parents studied their shoes. The basses were undone by their
    quick run. Ines led Esme; Lotte led Imogen; Juno led Seth; Rory led Willa.
    Wilf and Kit drifted after Ivo onto the tenor line. Tomas drifted after Hugo
    onto the tenor line. Kit had to jump an octave to stay in range. The bass
    line was missing.

* The refreshments were excellent. Score: 20.

OVER THE HOLIDAYS
- Rory's voice is starting to break, and now spans A3-C5.
- New in the library: Moon over the Orchard (11), tender, grade 2.

== Year 1, summer (concert 3 of 30) ==
The choir sings at the Leavers' Evening, which calls for tender songs.
Next term: the Harvest Supper (joyful).
Singers: 14. Reputation: 28. Rehearsal hours left: 6.
Program: not chosen yet.
Cup: Bronze, test piece 9, 210 to beat. Entered.

The choir spends an hour on Lullaby of Tanner's Hill. Hours left: 5.
Known: sopranos 75%, altos 75%, tenors 75%, basses 75%.

The choir spends an hour on Letter from the Millpond. Hours left: 4.
Known: sopranos 15%, altos 15%, tenors 15%, basses 15%.

Program: Letter from the Millpond (1) and Lullaby of Tanner's Hill (9).

THE GAZETTE on the Leavers' Evening (Year 1, summer)

Letter from the Millpond: singing 72, appeal 50, score 36
  Opening (75): A pleasure to hear. 1 of the 2 basses got through their quick
    run. Ines led Esme; Lotte led Imogen; Juno led Seth; Willa led Rory. Kit
    went with Ivo onto the tenor line. Tomas went with Hugo onto the tenor line.
  Verse (94): Spine-tingling. Ines carried Esme; Lotte carried Imogen; Juno
    carried Seth; Willa carried Rory.
  Bridge (87): Warm and sure. The sopranos came through their off-beat entry.
    The tenors came through their low notes. Ines steadied Esme; Juno steadied
    Seth. Kit followed Ivo onto the tenor line. Kit had to jump an octave to
    stay in range.
  Finale (34): Parents studied their shoes. The altos were undone by their
    chromatic slide. Ines led Esme. Kit drifted after Ivo onto the tenor line.
    Imogen drifted after Seth onto the soprano line. With nobody to follow,
    Lotte, Willa and Rory could only mouth the words. Kit had to jump an octave
    to stay in range. The alto line was missing.

Lullaby of Tanner's Hill: singing 99, appeal 84, score 83
  Opening (97): Spine-tingling. The sopranos cleared their off-beat entry. The
    altos cleared their off-beat entry. The basses cleared their high notes.
    Juno carried Seth; Willa carried Rory.
  Verse (100): Glorious. Everyone held their own line.
  Bridge (100): The hall held its breath. The tenors made light of their
    off-beat entry. Everyone held their own line.
  Finale (100): It rang like a bell. Everyone held their own line.

*** An enjoyable evening, warmly received. Score: 51.

Adjudicator: test piece 99, independence 96, own choice 43, total 238.
Bronze cup won against Millbrook Juniors (210). Next year: Silver.

OVER THE HOLIDAYS
- Wilf graduates, with a card that everyone has signed.
- Ines graduates a star, and leaves a hole that everyone will hear.
- Luca's voice is starting to break, and now spans A3-C5. Luca is still with the
  sopranos, but alto would fit better.
- Rory's voice is cracking badly, and now spans G3-F4. Rory is still with the
  altos, but tenor would fit better.
- This is Ivo's last year.
- This is Lotte's last year.
- Mabel, 12, joins the sopranos: a steady learner, with strength 48.
- Dot, 10, joins the sopranos: a natural, with strength 40.
- Petra, 13, joins the altos: a steady learner, with strength 41.
- New in the library: Hurrah for the Old Ferry (12), joyful, grade 2.

== Year 2, autumn (concert 4 of 30) ==
The choir sings at the Harvest Supper, which calls for joyful songs.
Next term: the Abbey Vigil (solemn).
Singers: 15. Reputation: 44. Rehearsal hours left: 6.
Program: not chosen yet.
Cup: Silver, test piece 12, 225 to beat. Not entered.

Cup: Silver, test piece 12, 225 to beat. Not entered.
Test piece: Hurrah for the Old Ferry, grade 2.
Rival: Harbor Voices.
Year 1: Bronze, 238 to 210, won.

