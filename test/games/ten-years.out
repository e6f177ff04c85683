THE CHANGING VOICES (seed 1)

You have the town's youth choir for 10 years, with a concert every term and
never enough rehearsal. Voices will break, stars will leave, and anyone who's
unsure of a line will sing whatever they hear beside them. Type help for the
commands, or rules for how it all works.

== Year 1, autumn (concert 1 of 30) ==
The choir sings at Lantern Night, which calls for tender songs.
Next term: the Town Wedding (joyful).
Singers: 14. Reputation: 30. Rehearsal hours left: 6.
Program: not chosen yet.
Cup: Bronze, test piece 9, 210 to beat. Not entered.

Cup: Bronze, test piece 9, 210 to beat. Entered.

The choir spends an hour on Lullaby of Tanner's Hill. Hours left: 5.
Known: sopranos 15%, altos 15%, tenors 15%, basses 15%.

The choir spends an hour on Lullaby of Tanner's Hill. Hours left: 4.
Known: sopranos 30%, altos 30%, tenors 30%, basses 30%.

The choir spends an hour on Lullaby of Tanner's Hill. Hours left: 3.
Known: sopranos 45%, altos 45%, tenors 45%, basses 45%.

Program: Letter from the Millpond (1) and Daybreak on the North Gate (2).

THE GAZETTE on Lantern Night (Year 1, autumn)

Letter from the Millpond: singing 56, appeal 68, score 38
  Opening (73): Frayed at the edges. 1 of the 2 basses got through their quick
    run. Ines carried Esme; Lotte carried Imogen; Juno carried Luca and Seth;
    Rory carried Willa. Kit followed Ivo onto the tenor line. Tomas followed
    Hugo onto the tenor line.
  Verse (83): Handsomely sung. Ines steadied Esme; Lotte steadied Imogen; Juno
    steadied Seth; Willa steadied Rory. Kit drifted after Ivo onto the tenor
    line.
  Bridge (40): Heavy going. 4 of the 5 sopranos got through their off-beat
    entry. The tenors were undone by their low notes. Ines led Juno, Esme and
    Seth; Lotte led Imogen and Kit; Willa led Rory. Ivo went with Wilf onto the
    bass line. Hugo went with Tomas onto the bass line. With nobody to follow,
    Luca could only mouth the words. The tenor line was missing.
  Finale (30): The seams showed. The altos foundered on their chromatic slide.
    Ines carried Esme; Juno carried Seth. Kit slid after Ivo onto the tenor
    line. Hugo slid after Tomas onto the bass line. With nobody to follow,
    Lotte, Willa, Rory and Imogen fell silent. Kit had to jump an octave to stay
    in range. The alto line was missing.

Daybreak on the North Gate: singing 66, appeal 56, score 36
  Opening (83): Handsomely sung. Ines steadied Esme; Lotte steadied Imogen;
    Juno steadied Seth; Willa steadied Rory. Kit drifted after Ivo onto the
    tenor line.
  Verse (73): Brave, if blurred. 4 of the 5 sopranos got through their wide
    leaps. 3 of the 5 altos got through their off-beat entry. Ines led Juno,
    Esme and Seth; Lotte led Willa and Imogen. Kit went with Ivo onto the tenor
    line. With nobody to follow, Rory and Luca could only mouth the words.
  Bridge (84): Heads nodded along. Ines carried Esme; Lotte carried Imogen;
    Juno carried Seth. Kit slid after Ivo onto the tenor line.
  Finale (25): It fell apart. The tenors came to grief on their wide leaps.
    The basses came to grief on their wide leaps. Ines steadied Esme; Lotte
    steadied Imogen and Kit; Juno steadied Seth; Rory steadied Willa. With
    nobody to follow, Wilf, Ivo, Tomas and Hugo lost the thread. The tenor and
    bass lines were missing.

* The refreshments were excellent. Score: 32.

OVER THE HOLIDAYS
- New in the library: Daybreak on the Salt Road (10), joyful, grade 2.

== Year 1, spring (concert 2 of 30) ==
The choir sings at the Town Wedding, which calls for joyful songs.
Next term: the Leavers' Evening (tender).
Singers: 14. Reputation: 31. Rehearsal hours left: 6.
Program: not chosen yet.
Cup: Bronze, test piece 9, 210 to beat. Entered.

The choir spends an hour on Lullaby of Tanner's Hill. Hours left: 5.
Known: sopranos 60%, altos 60%, tenors 60%, basses 60%.

Program: Daybreak on the North Gate (2) and Mischief at the Far Meadow (3).

THE GAZETTE on the Town Wedding (Year 1, spring)

Daybreak on the North Gate: singing 55, appeal 41, score 22
  Opening (70): It held, just. Ines steadied Esme; Lotte steadied Willa and
    Imogen; Juno steadied Seth. Kit drifted after Ivo onto the tenor line. Hugo
    drifted after Tomas onto the bass line. With nobody to follow, Rory lost the
    thread.
  Verse (31): Heavy going. 4 of the 5 sopranos got through their wide leaps.
    The altos were undone by their off-beat entry. Ines led Juno, Esme and Seth.
    Kit went with Ivo onto the tenor line. With nobody to follow, Lotte, Willa,
    Rory, Luca and Imogen could only mouth the words. The alto line was missing.
  Bridge (83): Heads nodded along. Ines carried Esme; Lotte carried Imogen;
    Juno carried Seth; Willa carried Rory. Kit slid after Ivo onto the tenor
    line.
  Finale (38): A tangle. The tenors came through their wide leaps. The basses
    came to grief on their wide leaps. Ines steadied Esme; Lotte steadied
    Imogen; Ivo steadied Hugo; Juno steadied Seth. Wilf, Tomas and Kit followed
    Ivo onto the tenor line. Wilf, Tomas and Kit had to jump an octave to stay
    in range. The bass line was missing.

Mischief at the Far Meadow: singing 45, appeal 56, score 25
  Opening (77): A pleasure to hear. 4 of the 5 sopranos got through their wide
    leaps. Ines led Juno, Esme and Seth; Lotte led Imogen; Willa led Rory. Kit
    went with Ivo onto the tenor line. With nobody to follow, Luca could only
    mouth the words. Esme, Kit and Seth had to jump an octave to stay in range.
  Verse (29): Best forgotten. The altos foundered on their high notes. Ines
    carried Esme; Juno carried Luca and Seth. Kit slid after Ivo onto the tenor
    line. Hugo slid after Tomas onto the bass line. With nobody to follow,
    Lotte, Willa, Rory and Imogen fell silent. Kit had to jump an octave to stay
    in range. The alto line was missing.
  Bridge (38): A tangle. The tenors came to grief on their high notes. Juno
    steadied Seth; Willa steadied Lotte, Rory and Kit. Ivo followed Wilf onto
    the bass line. Hugo followed Tomas onto the bass line. Imogen followed Esme
    onto the soprano line. Imogen had to jump an octave to stay in range. The
    tenor line was missing.
  Finale (38): Parents studied their shoes. The basses were undone by their
    quick run. Ines led Esme; Lotte led Imogen; Juno led Seth; Rory led Willa.
    Wilf and Kit drifted after Ivo onto the tenor line. Tomas drifted after Hugo
    onto the tenor line. Kit had to jump an octave to stay in range. The bass
    line was missing.

* The refreshments were excellent. Score: 20.

OVER THE HOLIDAYS
- Rory's voice is starting to break, and now spans A3-C5.
- New in the library: Moon over the Orchard (11), tender, grade 2.

== Year 1, summer (concert 3 of 30) ==
The choir sings at the Leavers' Evening, which calls for tender songs.
Next term: the Harvest Supper (joyful).
Singers: 14. Reputation: 28. Rehearsal hours left: 6.
Program: not chosen yet.
Cup: Bronze, test piece 9, 210 to beat. Entered.

The choir spends an hour on Lullaby of Tanner's Hill. Hours left: 5.
Known: sopranos 75%, altos 75%, tenors 75%, basses 75%.

The choir spends an hour on Letter from the Millpond. Hours left: 4.
Known: sopranos 15%, altos 15%, tenors 15%, basses 15%.

Program: Letter from the Millpond (1) and Lullaby of Tanner's Hill (9).

THE GAZETTE on the Leavers' Evening (Year 1, summer)

Letter from the Millpond: singing 72, appeal 50, score 36
  Opening (75): A pleasure to hear. 1 of the 2 basses got through their quick
    run. Ines led Esme; Lotte led Imogen; Juno led Seth; Willa led Rory. Kit
    went with Ivo onto the tenor line. Tomas went with Hugo onto the tenor line.
  Verse (94): Spine-tingling. Ines carried Esme; Lotte carried Imogen; Juno
    carried Seth; Willa carried Rory.
  Bridge (87): Warm and sure. The sopranos came through their off-beat entry.
    The tenors came through their low notes. Ines steadied Esme; Juno steadied
    Seth. Kit followed Ivo onto the tenor line. Kit had to jump an octave to
    stay in range.
  Finale (34): Parents studied their shoes. The altos were undone by their
    chromatic slide. Ines led Esme. Kit drifted after Ivo onto the tenor line.
    Imogen drifted after Seth onto the soprano line. With nobody to follow,
    Lotte, Willa and Rory could only mouth the words. Kit had to jump an octave
    to stay in range. The alto line was missing.

Lullaby of Tanner's Hill: singing 99, appeal 84, score 83
  Opening (97): Spine-tingling. The sopranos cleared their off-beat entry. The
    altos cleared their off-beat entry. The basses cleared their high notes.
    Juno carried Seth; Willa carried Rory.
  Verse (100): Glorious. Everyone held their own line.
  Bridge (100): The hall held its breath. The tenors made light of their
    off-beat entry. Everyone held their own line.
  Finale (100): It rang like a bell. Everyone held their own line.

*** An enjoyable evening, warmly received. Score: 51.

Adjudicator: test piece 99, independence 96, own choice 43, total 238.
Bronze cup won against Millbrook Juniors (210). Next year: Silver.

OVER THE HOLIDAYS
- Wilf graduates, with a card that everyone has signed.
- Ines graduates a star, and leaves a hole that everyone will hear.
- Luca's voice is starting to break, and now spans A3-C5. Luca is still with the
  sopranos, but alto would fit better.
- Rory's voice is cracking badly, and now spans G3-F4. Rory is still with the
  altos, but tenor would fit better.
- This is Ivo's last year.
- This is Lotte's last year.
- Mabel, 12, joins the sopranos: a steady learner, with strength 48.
- Dot, 10, joins the sopranos: a natural, with strength 40.
- Petra, 13, joins the altos: a steady learner, with strength 41.
- New in the library: Hurrah for the Old Ferry (12), joyful, grade 2.

== Year 2, autumn (concert 4 of 30) ==
The choir sings at the Harvest Supper, which calls for joyful songs.
Next term: the Abbey Vigil (solemn).
Singers: 15. Reputation: 44. Rehearsal hours left: 6.
Program: not chosen yet.
Cup: Silver, test piece 12, 225 to beat. Not entered.

Program: Nightfall on the Orchard (4) and Jig on the Marsh (8).

The choir spends an hour on Nightfall on the Orchard. Hours left: 5.
Known: sopranos 15%, altos 15%, tenors 15%, basses 15%.

The choir spends an hour on Jig on the Marsh. Hours left: 4.
Known: sopranos 15%, altos 15%, tenors 15%, basses 15%.

The choir spends an hour on Nightfall on the Orchard. Hours left: 3.
Known: sopranos 30%, altos 30%, tenors 30%, basses 30%.

The choir spends an hour on Jig on the Marsh. Hours left: 2.
Known: sopranos 30%, altos 30%, tenors 30%, basses 30%.

The choir spends an hour on Nightfall on the Orchard. Hours left: 1.
Known: sopranos 45%, altos 45%, tenors 45%, basses 45%.

The choir spends an hour on Jig on the Marsh. Hours left: 0.
Known: sopranos 45%, altos 45%, tenors 45%, basses 45%.

THE GAZETTE on the Harvest Supper (Year 2, autumn)

Nightfall on the Orchard: singing 89, appeal 56, score 49
  Opening (94): Spine-tingling. Everyone held their own line.
  Verse (92): Glorious. The basses came through their low notes. Willa
    steadied Rory. Rory had to jump an octave to stay in range.
  Bridge (78): Handsomely sung. 4 of the 6 sopranos got through their low
    notes. 5 of the 6 altos got through their wide leaps. Lotte led Imogen; Juno
    led Mabel; Willa led Rory; Luca led Dot. Kit drifted after Ivo onto the
    tenor line. Rory, Kit, Mabel and Dot had to jump an octave to stay in range.
  Finale (93): It rang like a bell. The tenors cleared their chromatic slide.
    Everyone held their own line. Rory had to jump an octave to stay in range.

Jig on the Marsh: singing 79, appeal 64, score 50
  Opening (78): Warm and sure. 5 of the 6 altos got through their quick run.
    Lotte steadied Imogen; Juno steadied Seth and Mabel; Willa steadied Rory and
    Petra. Kit followed Ivo onto the tenor line. Rory, Imogen and Kit had to
    jump an octave to stay in range.
  Verse (91): The hall held its breath. Lotte led Imogen; Willa led Rory. Rory
    and Luca had to jump an octave to stay in range.
  Bridge (81): A pleasure to hear. The basses cleared their off-beat entry.
    Willa carried Rory and Petra. Kit went with Ivo onto the tenor line. Luca
    and Mabel had to jump an octave to stay in range.
  Finale (69): A little muddy. 4 of the 6 sopranos got through their high
    notes. 1 of the 2 tenors got through their high notes. Lotte steadied
    Imogen; Juno steadied Luca, Esme, Seth, Mabel and Dot. Kit slid after Ivo
    onto the tenor line. Hugo slid after Tomas onto the bass line. Luca and
    Mabel had to jump an octave to stay in range.

** Polite applause, mostly from relatives. Score: 43.

OVER THE HOLIDAYS
- Mabel's voice has settled as soprano, and now spans C4-Bb5.
- Luca's voice is cracking badly, and now spans G3-F4. Luca is still with the
  sopranos, but tenor would fit better.
- Rory's voice has dropped again, and now spans D3-Eb4. Rory is still with the
  altos, but tenor would fit better.
- New in the library: Nightfall on the Salt Road (13), solemn, grade 2.

== Year 2, spring (concert 5 of 30) ==
The choir sings at the Abbey Vigil, which calls for solemn songs.
Next term: the Regatta (playful).
Singers: 15. Reputation: 44. Rehearsal hours left: 6.
Program: not chosen yet.
Cup: Silver, test piece 12, 225 to beat. Not entered.

Program: Bells over the North Gate (5) and Letter from the Millpond (1).

The choir spends an hour on Bells over the North Gate. Hours left: 5.
Known: sopranos 15%, altos 15%, tenors 15%, basses 15%.

The choir spends an hour on Letter from the Millpond. Hours left: 4.
Known: sopranos 25%, altos 27%, tenors 30%, basses 30%.

The choir spends an hour on Bells over the North Gate. Hours left: 3.
Known: sopranos 30%, altos 30%, tenors 30%, basses 30%.

The choir spends an hour on Letter from the Millpond. Hours left: 2.
Known: sopranos 40%, altos 42%, tenors 45%, basses 45%.

The choir spends an hour on Bells over the North Gate. Hours left: 1.
Known: sopranos 45%, altos 45%, tenors 45%, basses 45%.

The choir spends an hour on Letter from the Millpond. Hours left: 0.
Known: sopranos 55%, altos 57%, tenors 60%, basses 60%.

THE GAZETTE on the Abbey Vigil (Year 2, spring)

Bells over the North Gate: singing 71, appeal 64, score 45
  Opening (32): A tangle. The sopranos came to grief on their chromatic slide.
    Esme followed Imogen onto the alto line. Seth and Dot followed Petra onto
    the alto line. With nobody to follow, Juno, Luca and Mabel lost the thread.
    Rory had to jump an octave to stay in range. The soprano line was missing.
  Verse (91): The hall held its breath. Willa led Rory; Dot led Luca. Rory and
    Luca had to jump an octave to stay in range.
  Bridge (81): A pleasure to hear. Willa carried Rory. Kit went with Ivo onto
    the tenor line. Rory and Luca had to jump an octave to stay in range.
  Finale (80): Heads nodded along. 4 of the 6 altos got through their high
    notes. The tenors came through their off-beat entry. The basses came through
    their wide leaps. Lotte steadied Imogen; Willa steadied Rory and Petra. Kit
    slid after Ivo onto the tenor line. Rory had to jump an octave to stay in
    range.

Letter from the Millpond: singing 90, appeal 38, score 34
  Opening (93): The hall held its breath. The basses made light of their quick
    run. Everyone held their own line. Luca left gaps where the notes were out
    of reach.
  Verse (93): It rang like a bell. Everyone held their own line. Luca left
    gaps where the notes were out of reach.
  Bridge (93): Spine-tingling. The sopranos came through their off-beat entry.
    The tenors came through their low notes. Everyone held their own line. Rory
    and Luca had to jump an octave to stay in range.
  Finale (82): Warm and sure. 5 of the 6 altos got through their chromatic
    slide. Willa led Rory. Kit followed Ivo onto the tenor line. Rory, Luca and
    Kit had to jump an octave to stay in range.

* The refreshments were excellent. Score: 34.

OVER THE HOLIDAYS
- Esme's voice has turned breathy for a term, and now spans B3-C5.
- Luca's voice has dropped again, and now spans D3-Eb4. Luca is still with the
  sopranos, but tenor would fit better.
- Rory's voice has settled as bass, and now spans G2-E4. Rory is still with the
  altos, but bass would fit better.
- New in the library: Jig on the Old Ferry (14), playful, grade 2.

== Year 2, summer (concert 6 of 30) ==
The choir sings at the Regatta, which calls for playful songs.
Next term: the Remembrance Service (solemn).
Singers: 15. Reputation: 42. Rehearsal hours left: 6.
Program: not chosen yet.
Cup: Silver, test piece 12, 225 to beat. Entries closed.

Program: Letter from the Old Ferry (6) and Daybreak on the North Gate (2).

The choir spends an hour on Letter from the Old Ferry. Hours left: 5.
Known: sopranos 15%, altos 15%, tenors 15%, basses 15%.

The choir spends an hour on Daybreak on the North Gate. Hours left: 4.
Known: sopranos 15%, altos 15%, tenors 15%, basses 15%.

The choir spends an hour on Letter from the Old Ferry. Hours left: 3.
Known: sopranos 30%, altos 30%, tenors 30%, basses 30%.

The choir spends an hour on Daybreak on the North Gate. Hours left: 2.
Known: sopranos 30%, altos 30%, tenors 30%, basses 30%.

The choir spends an hour on Letter from the Old Ferry. Hours left: 1.
Known: sopranos 45%, altos 45%, tenors 45%, basses 45%.

The choir spends an hour on Daybreak on the North Gate. Hours left: 0.
Known: sopranos 45%, altos 45%, tenors 45%, basses 45%.

THE GAZETTE on the Regatta (Year 2, summer)

Letter from the Old Ferry: singing 91, appeal 64, score 58
  Opening (92): The hall held its breath. The altos made light of their low
    notes. Lotte led Imogen; Dot led Luca. Luca and Esme had to jump an octave
    to stay in range.
  Verse (86): A pleasure to hear. 4 of the 6 sopranos got through their high
    notes. Juno carried Esme, Seth and Mabel; Dot carried Luca. Rory, Luca and
    Esme had to jump an octave to stay in range.
  Bridge (94): Spine-tingling. The tenors came through their quick run.
    Everyone held their own line. Rory and Luca had to jump an octave to stay in
    range.
  Finale (94): Glorious. The basses made light of their chromatic slide.
    Everyone held their own line. Rory and Luca had to jump an octave to stay in
    range.

Daybreak on the North Gate: singing 93, appeal 56, score 52
  Opening (94): It rang like a bell. Everyone held their own line. Rory and
    Luca had to jump an octave to stay in range.
  Verse (91): Spine-tingling. The sopranos came through their wide leaps. The
    altos came through their off-beat entry. Juno steadied Luca, Seth and Dot.
    Luca left gaps where the notes were out of reach. Rory and Esme had to jump
    an octave to stay in range.
  Bridge (93): Glorious. Everyone held their own line. Rory and Luca had to
    jump an octave to stay in range.
  Finale (94): The hall held its breath. The tenors cleared their wide leaps.
    The basses cleared their wide leaps. Everyone held their own line. Rory and
    Luca had to jump an octave to stay in range.

** Polite applause, mostly from relatives. Score: 48.

OVER THE HOLIDAYS
- Ivo graduates, with a card that everyone has signed.
- Lotte graduates, with a card that everyone has signed.
- Esme's voice has settled as soprano, and now spans Bb3-Ab5.
- Luca's voice has settled as tenor, and now spans C#3-A4. Luca is still with
  the sopranos, but tenor would fit better.
- This is Hugo's last year.
- This is Tomas's last year.
- Bea, 9, joins the altos: a steady learner, with strength 43.
- Kofi, 11, joins the altos: a quick learner, with strength 42.
- New in the library: Nightfall on Candle Street (15), solemn, grade 3.

== Year 3, autumn (concert 7 of 30) ==
The choir sings at the Remembrance Service, which calls for solemn songs.
Next term: the April Fools' Gala (playful).
Singers: 15. Reputation: 44. Rehearsal hours left: 6.
Program: not chosen yet.
Cup: Silver, test piece 15, 225 to beat. Not entered.

Program: Psalm of the Marsh (7) and Mischief at the Far Meadow (3).

The choir spends an hour on Psalm of the Marsh. Hours left: 5.
Known: sopranos 15%, altos 15%, tenors 15%, basses 15%.

The choir spends an hour on Mischief at the Far Meadow. Hours left: 4.
Known: sopranos 15%, altos 15%, tenors 15%, basses 15%.

The choir spends an hour on Psalm of the Marsh. Hours left: 3.
Known: sopranos 30%, altos 30%, tenors 30%, basses 30%.

The choir spends an hour on Mischief at the Far Meadow. Hours left: 2.
Known: sopranos 30%, altos 30%, tenors 30%, basses 30%.

The choir spends an hour on Psalm of the Marsh. Hours left: 1.
Known: sopranos 45%, altos 45%, tenors 45%, basses 45%.

The choir spends an hour on Mischief at the Far Meadow. Hours left: 0.
Known: sopranos 45%, altos 45%, tenors 45%, basses 45%.

THE GAZETTE on the Remembrance Service (Year 3, autumn)

Psalm of the Marsh: singing 89, appeal 76, score 67
  Opening (96): It rang like a bell. Everyone held their own line. Rory and
    Luca had to jump an octave to stay in range.
  Verse (92): Spine-tingling. The sopranos came through their wide leaps. Juno
    steadied Seth and Mabel. Rory and Luca had to jump an octave to stay in
    range.
  Bridge (90): Glorious. The tenors made light of their low notes. Kofi
    followed Hugo onto the tenor line. Rory and Kofi had to jump an octave to
    stay in range.
  Finale (79): Handsomely sung. 5 of the 7 altos got through their low notes.
    The basses cleared their quick run. Willa carried Bea. Kit and Kofi drifted
    after Hugo onto the tenor line. Rory, Kit and Kofi had to jump an octave to
    stay in range.

Mischief at the Far Meadow: singing 91, appeal 56, score 50
  Opening (96): Spine-tingling. The sopranos came through their wide leaps.
    Everyone held their own line. Rory, Luca and Seth had to jump an octave to
    stay in range.
  Verse (81): Warm and sure. 4 of the 7 altos got through their high notes.
    Willa led Rory and Bea. Imogen followed Esme onto the soprano line. Rory,
    Luca and Petra had to jump an octave to stay in range.
  Bridge (94): The hall held its breath. The tenors cleared their high notes.
    Everyone held their own line. Rory and Luca had to jump an octave to stay in
    range.
  Finale (95): It rang like a bell. The basses came through their quick run.
    Everyone held their own line. Rory and Luca had to jump an octave to stay in
    range.

*** An enjoyable evening, warmly received. Score: 51.

OVER THE HOLIDAYS
- Imogen's voice has turned breathy for a term, and now spans C#4-D5.
- New in the library: Riddle of the Far Meadow (16), playful, grade 3.

== Year 3, spring (concert 8 of 30) ==
The choir sings at the April Fools' Gala, which calls for playful songs.
Next term: the Midsummer Fair (joyful).
Singers: 15. Reputation: 46. Rehearsal hours left: 6.
Program: not chosen yet.
Cup: Silver, test piece 15, 225 to beat. Not entered.

Program: Jig on the Marsh (8) and Nightfall on the Orchard (4).

The choir spends an hour on Jig on the Marsh. Hours left: 5.
Known: sopranos 60%, altos 47%, tenors 60%, basses 60%.

The choir spends an hour on Nightfall on the Orchard. Hours left: 4.
Known: sopranos 60%, altos 47%, tenors 60%, basses 60%.

The choir spends an hour on Jig on the Marsh. Hours left: 3.
Known: sopranos 75%, altos 62%, tenors 75%, basses 75%.

The choir spends an hour on Nightfall on the Orchard. Hours left: 2.
Known: sopranos 75%, altos 62%, tenors 75%, basses 75%.

The choir spends an hour on Jig on the Marsh. Hours left: 1.
Known: sopranos 90%, altos 77%, tenors 90%, basses 90%.

The choir spends an hour on Nightfall on the Orchard. Hours left: 0.
Known: sopranos 90%, altos 77%, tenors 90%, basses 90%.

THE GAZETTE on the April Fools' Gala (Year 3, spring)

Jig on the Marsh: singing 90, appeal 76, score 68
  Opening (86): Heads nodded along. 6 of the 7 altos got through their quick
    run. Willa steadied Bea. Kofi slid after Hugo onto the tenor line. Rory,
    Imogen, Kit and Kofi had to jump an octave to stay in range.
  Verse (94): Glorious. Everyone held their own line. Rory and Luca had to
    jump an octave to stay in range.
  Bridge (94): The hall held its breath. The basses cleared their off-beat
    entry. Everyone held their own line. Luca and Imogen had to jump an octave
    to stay in range.
  Finale (89): A pleasure to hear. 5 of the 6 sopranos got through their high
    notes. The tenors came to grief on their high notes. Everyone held their own
    line. Hugo, Rory and Luca had to jump an octave to stay in range.

Nightfall on the Orchard: singing 93, appeal 56, score 52
  Opening (94): Glorious. Everyone held their own line. Rory and Imogen had to
    jump an octave to stay in range.
  Verse (95): The hall held its breath. The basses cleared their low notes.
    Everyone held their own line. Rory and Luca had to jump an octave to stay in
    range.
  Bridge (87): A pleasure to hear. 5 of the 6 sopranos got through their low
    notes. 6 of the 7 altos got through their wide leaps. Kofi went with Hugo
    onto the tenor line. Rory, Imogen, Dot and Kofi had to jump an octave to
    stay in range.
  Finale (96): Spine-tingling. The tenors made light of their chromatic slide.
    Everyone held their own line. Rory had to jump an octave to stay in range.

*** An enjoyable evening, warmly received. Score: 52.

OVER THE HOLIDAYS
- Dot's voice has turned breathy for a term, and now spans C#4-D5.
- Imogen's voice has settled as alto, and now spans F#3-Eb5.
- New in the library: Bells over the Old Ferry (17), joyful, grade 4.

== Year 3, summer (concert 9 of 30) ==
The choir sings at the Midsummer Fair, which calls for joyful songs.
Next term: Lantern Night (tender).
Singers: 15. Reputation: 48. Rehearsal hours left: 6.
Program: not chosen yet.
Cup: Silver, test piece 15, 225 to beat. Entries closed.

Program: Letter from the Millpond (1) and Bells over the North Gate (5).

The choir spends an hour on Letter from the Millpond. Hours left: 5.
Known: sopranos 70%, altos 55%, tenors 75%, basses 75%.

The choir spends an hour on Bells over the North Gate. Hours left: 4.
Known: sopranos 60%, altos 47%, tenors 60%, basses 60%.

The choir spends an hour on Letter from the Millpond. Hours left: 3.
Known: sopranos 85%, altos 70%, tenors 90%, basses 90%.

The choir spends an hour on Bells over the North Gate. Hours left: 2.
Known: sopranos 75%, altos 62%, tenors 75%, basses 75%.

The choir spends an hour on Letter from the Millpond. Hours left: 1.
Known: sopranos 96%, altos 82%, tenors 100%, basses 100%.

The choir spends an hour on Bells over the North Gate. Hours left: 0.
Known: sopranos 90%, altos 77%, tenors 90%, basses 90%.

THE GAZETTE on the Midsummer Fair (Year 3, summer)

Letter from the Millpond: singing 97, appeal 56, score 54
  Opening (99): Glorious. The basses made light of their quick run. Everyone
    held their own line.
  Verse (98): The hall held its breath. Everyone held their own line. Luca and
    Dot had to jump an octave to stay in range.
  Bridge (97): It rang like a bell. The sopranos came through their off-beat
    entry. The tenors came through their low notes. Everyone held their own
    line. Luca had to jump an octave to stay in range.
  Finale (96): Spine-tingling. The altos made light of their chromatic slide.
    Willa led Bea. Rory and Luca had to jump an octave to stay in range.

Bells over the North Gate: singing 96, appeal 76, score 72
  Opening (97): The hall held its breath. The sopranos cleared their chromatic
    slide. Everyone held their own line. Rory and Luca had to jump an octave to
    stay in range.
  Verse (96): It rang like a bell. Everyone held their own line. Rory and Luca
    had to jump an octave to stay in range.
  Bridge (97): Spine-tingling. Everyone held their own line. Rory had to jump
    an octave to stay in range.
  Finale (95): Glorious. 6 of the 7 altos got through their high notes. The
    tenors cleared their off-beat entry. The basses cleared their wide leaps.
    Willa carried Bea. Rory had to jump an octave to stay in range.

*** An enjoyable evening, warmly received. Score: 55.

OVER THE HOLIDAYS
- Hugo graduates, with a card that everyone has signed.
- Tomas graduates, with a card that everyone has signed.
- Dot's voice has settled as soprano, and now spans C4-Bb5.
- Luca has become a star.
- This is Juno's last year.
- Piet, 12, joins the sopranos: a natural, with strength 53.
- Uri, 11, joins the sopranos: a steady learner, with strength 43.
- Dev, 12, joins the sopranos: a steady learner, with strength 42.
- New in the library: Lanterns on the Old Ferry (18), tender, grade 3.

== Year 4, autumn (concert 10 of 30) ==
The choir sings at Lantern Night, which calls for tender songs.
Next term: the Town Wedding (joyful).
Singers: 16. Reputation: 50. Rehearsal hours left: 6.
Program: not chosen yet.
Cup: Silver, test piece 17, 225 to beat. Not entered.

Program: Daybreak on the North Gate (2) and Letter from the Old Ferry (6).

The choir spends an hour on Daybreak on the North Gate. Hours left: 5.
Known: sopranos 45%, altos 47%, tenors -, basses -.

The choir spends an hour on Letter from the Old Ferry. Hours left: 4.
Known: sopranos 45%, altos 47%, tenors -, basses -.

The choir spends an hour on Daybreak on the North Gate. Hours left: 3.
Known: sopranos 60%, altos 62%, tenors -, basses -.

The choir spends an hour on Letter from the Old Ferry. Hours left: 2.
Known: sopranos 60%, altos 62%, tenors -, basses -.

The choir spends an hour on Daybreak on the North Gate. Hours left: 1.
Known: sopranos 75%, altos 77%, tenors -, basses -.

The choir spends an hour on Letter from the Old Ferry. Hours left: 0.
Known: sopranos 75%, altos 77%, tenors -, basses -.

THE GAZETTE on Lantern Night (Year 4, autumn)

Daybreak on the North Gate: singing 38, appeal 56, score 21
  Opening (39): Parents studied their shoes. Everyone held their own line.
    Rory had to jump an octave to stay in range. The tenor and bass lines were
    missing.
  Verse (39): Heavy going. The sopranos came through their wide leaps. The
    altos came through their off-beat entry. Everyone held their own line. Rory
    and Luca had to jump an octave to stay in range. The tenor and bass lines
    were missing.
  Bridge (38): The seams showed. Everyone held their own line. Rory and Luca
    had to jump an octave to stay in range. The tenor and bass lines were
    missing.
  Finale (39): A tangle. Everyone held their own line. Rory had to jump an
    octave to stay in range. The tenor and bass lines were missing.

Letter from the Old Ferry: singing 37, appeal 76, score 28
  Opening (39): Heavy going. The altos came through their low notes. Everyone
    held their own line. Luca had to jump an octave to stay in range. The tenor
    and bass lines were missing.
  Verse (32): The seams showed. 6 of the 9 sopranos got through their high
    notes. Uri slid after Rory onto the alto line. Dev slid after Kit onto the
    alto line. Rory and Luca had to jump an octave to stay in range. The tenor
    and bass lines were missing.
  Bridge (39): A tangle. Everyone held their own line. Rory and Luca had to
    jump an octave to stay in range. The tenor and bass lines were missing.
  Finale (39): Parents studied their shoes. Everyone held their own line. Rory
    and Luca had to jump an octave to stay in range. The tenor and bass lines
    were missing.

* The refreshments were excellent. Score: 21.

OVER THE HOLIDAYS
- Kit's voice is starting to break, and now spans Ab3-B4.
- New in the library: Daybreak on Crow Lane (19), joyful, grade 4.

== Year 4, spring (concert 11 of 30) ==
The choir sings at the Town Wedding, which calls for joyful songs.
Next term: the Leavers' Evening (tender).
Singers: 16. Reputation: 43. Rehearsal hours left: 6.
Program: not chosen yet.
Cup: Silver, test piece 17, 225 to beat. Not entered.

Program: Mischief at the Far Meadow (3) and Psalm of the Marsh (7).

The choir spends an hour on Mischief at the Far Meadow. Hours left: 5.
Known: sopranos 45%, altos 60%, tenors -, basses -.

The choir spends an hour on Psalm of the Marsh. Hours left: 4.
Known: sopranos 45%, altos 60%, tenors -, basses -.

The choir spends an hour on Mischief at the Far Meadow. Hours left: 3.
Known: sopranos 60%, altos 75%, tenors -, basses -.

The choir spends an hour on Psalm of the Marsh. Hours left: 2.
Known: sopranos 60%, altos 75%, tenors -, basses -.

The choir spends an hour on Mischief at the Far Meadow. Hours left: 1.
Known: sopranos 75%, altos 90%, tenors -, basses -.

The choir spends an hour on Psalm of the Marsh. Hours left: 0.
Known: sopranos 75%, altos 90%, tenors -, basses -.

THE GAZETTE on the Town Wedding (Year 4, spring)

Mischief at the Far Meadow: singing 37, appeal 56, score 20
  Opening (34): Heavy going. 8 of the 9 sopranos got through their wide leaps.
    Dev went with Kit onto the alto line. Rory, Luca, Seth and Uri had to jump
    an octave to stay in range. The tenor and bass lines were missing.
  Verse (38): The seams showed. 4 of the 7 altos got through their high notes.
    Everyone held their own line. Rory, Luca, Kit and Petra had to jump an
    octave to stay in range. The tenor and bass lines were missing.
  Bridge (38): A tangle. Everyone held their own line. Rory and Luca had to
    jump an octave to stay in range. The tenor and bass lines were missing.
  Finale (38): Parents studied their shoes. Everyone held their own line. Rory
    and Luca had to jump an octave to stay in range. The tenor and bass lines
    were missing.

Psalm of the Marsh: singing 37, appeal 64, score 23
  Opening (39): The seams showed. Everyone held their own line. Rory and Luca
    had to jump an octave to stay in range. The tenor and bass lines were
    missing.
  Verse (32): A tangle. 7 of the 9 sopranos got through their wide leaps. Uri
    followed Rory onto the alto line. Dev followed Kit onto the alto line. Rory
    and Luca had to jump an octave to stay in range. The tenor and bass lines
    were missing.
  Bridge (39): Parents studied their shoes. Everyone held their own line. Rory
    had to jump an octave to stay in range. The tenor and bass lines were
    missing.
  Finale (39): Heavy going. The altos made light of their low notes. Everyone
    held their own line. Rory had to jump an octave to stay in range. The tenor
    and bass lines were missing.

* The refreshments were excellent. Score: 18.

OVER THE HOLIDAYS
- Kit's voice is cracking badly, and now spans F#3-E4. Kit is still with the
  altos, but tenor would fit better.
- New in the library: Lanterns on Candle Street (20), tender, grade 3.

== Year 4, summer (concert 12 of 30) ==
The choir sings at the Leavers' Evening, which calls for tender songs.
Next term: the Harvest Supper (joyful).
Singers: 16. Reputation: 37. Rehearsal hours left: 6.
Program: not chosen yet.
Cup: Silver, test piece 17, 225 to beat. Entries closed.

Program: Nightfall on the Orchard (4) and Jig on the Marsh (8).

The choir spends an hour on Nightfall on the Orchard. Hours left: 5.
Known: sopranos 71%, altos 88%, tenors -, basses -.

The choir spends an hour on Jig on the Marsh. Hours left: 4.
Known: sopranos 71%, altos 88%, tenors -, basses -.

The choir spends an hour on Nightfall on the Orchard. Hours left: 3.
Known: sopranos 76%, altos 92%, tenors -, basses -.

The choir spends an hour on Jig on the Marsh. Hours left: 2.
Known: sopranos 76%, altos 92%, tenors -, basses -.

The choir spends an hour on Nightfall on the Orchard. Hours left: 1.
Known: sopranos 81%, altos 97%, tenors -, basses -.

The choir spends an hour on Jig on the Marsh. Hours left: 0.
Known: sopranos 81%, altos 97%, tenors -, basses -.

THE GAZETTE on the Leavers' Evening (Year 4, summer)

Nightfall on the Orchard: singing 36, appeal 56, score 20
  Opening (39): The seams showed. Everyone held their own line. Kit left gaps
    where the notes were out of reach. Rory had to jump an octave to stay in
    range. The tenor and bass lines were missing.
  Verse (36): A tangle. Everyone held their own line. Kit left gaps where the
    notes were out of reach. Rory and Luca had to jump an octave to stay in
    range. The tenor and bass lines were missing.
  Bridge (34): Parents studied their shoes. 7 of the 9 sopranos got through
    their low notes. The altos came through their wide leaps. Dev drifted after
    Kit onto the alto line. Kit left gaps where the notes were out of reach.
    Rory, Piet and Dev had to jump an octave to stay in range. The tenor and
    bass lines were missing.
  Finale (37): Heavy going. Everyone held their own line. Kit left gaps where
    the notes were out of reach. Rory had to jump an octave to stay in range.
    The tenor and bass lines were missing.

Jig on the Marsh: singing 37, appeal 64, score 23
  Opening (38): A tangle. The altos cleared their quick run. Everyone held
    their own line. Kit left gaps where the notes were out of reach. Rory and
    Kofi had to jump an octave to stay in range. The tenor and bass lines were
    missing.
  Verse (37): Parents studied their shoes. Everyone held their own line. Kit
    left gaps where the notes were out of reach. Rory and Luca had to jump an
    octave to stay in range. The tenor and bass lines were missing.
  Bridge (39): Heavy going. Everyone held their own line. Luca had to jump an
    octave to stay in range. The tenor and bass lines were missing.
  Finale (36): The seams showed. 7 of the 9 sopranos got through their high
    notes. Uri slid after Rory onto the alto line. Kit left gaps where the notes
    were out of reach. Rory and Luca had to jump an octave to stay in range. The
    tenor and bass lines were missing.

* The refreshments were excellent. Score: 18.

OVER THE HOLIDAYS
- Juno graduates, with a card that everyone has signed.
- Piet's voice is starting to break, and now spans A3-C5. Piet is still with the
  sopranos, but alto would fit better.
- Seth's voice is starting to break, and now spans Ab3-B4. Seth is still with
  the sopranos, but alto would fit better.
- Kit's voice has dropped again, and now spans C#3-D4. Kit is still with the
  altos, but tenor would fit better.
- This is Willa's last year.
- New in the library: Bells over the Harbor (21), joyful, grade 3.

== Year 5, autumn (concert 13 of 30) ==
The choir sings at the Harvest Supper, which calls for joyful songs.
Next term: the Abbey Vigil (solemn).
Singers: 15. Reputation: 32. Rehearsal hours left: 6.
Program: not chosen yet.
Cup: Silver, test piece 19, 225 to beat. Not entered.

Program: Bells over the North Gate (5) and Letter from the Millpond (1).

The choir spends an hour on Bells over the North Gate. Hours left: 5.
Known: sopranos 68%, altos 88%, tenors -, basses -.

The choir spends an hour on Letter from the Millpond. Hours left: 4.
Known: sopranos 68%, altos 88%, tenors -, basses -.

The choir spends an hour on Bells over the North Gate. Hours left: 3.
Known: sopranos 73%, altos 92%, tenors -, basses -.

The choir spends an hour on Letter from the Millpond. Hours left: 2.
Known: sopranos 73%, altos 92%, tenors -, basses -.

The choir spends an hour on Bells over the North Gate. Hours left: 1.
Known: sopranos 79%, altos 97%, tenors -, basses -.

The choir spends an hour on Letter from the Millpond. Hours left: 0.
Known: sopranos 79%, altos 97%, tenors -, basses -.

THE GAZETTE on the Harvest Supper (Year 5, autumn)

Bells over the North Gate: singing 35, appeal 76, score 26
  Opening (32): A tangle. 7 of the 8 sopranos got through their chromatic
    slide. Dot carried Piet. Dev followed Kit onto the alto line. Rory, Luca,
    Kit and Seth had to jump an octave to stay in range. The tenor and bass
    lines were missing.
  Verse (37): Parents studied their shoes. Everyone held their own line. Rory,
    Luca and Kit had to jump an octave to stay in range. The tenor and bass
    lines were missing.
  Bridge (37): Heavy going. Everyone held their own line. Rory and Kit had to
    jump an octave to stay in range. The tenor and bass lines were missing.
  Finale (37): The seams showed. 5 of the 7 altos got through their high
    notes. Everyone held their own line. Rory and Kit had to jump an octave to
    stay in range. The tenor and bass lines were missing.

Letter from the Millpond: singing 38, appeal 56, score 21
  Opening (40): Parents studied their shoes. Everyone held their own line. The
    tenor and bass lines were missing.
  Verse (39): Heavy going. Everyone held their own line. Luca, Seth and Piet
    had to jump an octave to stay in range. The tenor and bass lines were
    missing.
  Bridge (38): The seams showed. The sopranos cleared their off-beat entry.
    Everyone held their own line. Luca, Kit, Seth and Piet had to jump an octave
    to stay in range. The tenor and bass lines were missing.
  Finale (38): A tangle. The altos came through their chromatic slide.
    Everyone held their own line. Rory, Luca and Kit had to jump an octave to
    stay in range. The tenor and bass lines were missing.

* The refreshments were excellent. Score: 20.

OVER THE HOLIDAYS
- Dev's voice is starting to break, and now spans A3-C5. Dev is still with the
  sopranos, but alto would fit better.
- Uri's voice is starting to break, and now spans G3-Bb4. Uri is still with the
  sopranos, but alto would fit better.
- Piet's voice is cracking badly, and now spans G3-F4. Piet is still with the
  sopranos, but tenor would fit better.
- Kofi's voice is starting to break, and now spans A3-C5.
- Seth's voice is cracking badly, and now spans F#3-E4. Seth is still with the
  sopranos, but tenor would fit better.
- Kit's voice has settled as bass, and now spans F#2-Eb4. Kit is still with the
  altos, but bass would fit better.
- New in the library: Vigil at Candle Street (22), solemn, grade 4.

== Year 5, spring (concert 14 of 30) ==
The choir sings at the Abbey Vigil, which calls for solemn songs.
Next term: the Regatta (playful).
Singers: 15. Reputation: 29. Rehearsal hours left: 6.
Program: not chosen yet.
Cup: Silver, test piece 19, 225 to beat. Not entered.

Program: Letter from the Old Ferry (6) and Daybreak on the North Gate (2).

The choir spends an hour on Letter from the Old Ferry. Hours left: 5.
Known: sopranos 85%, altos 88%, tenors -, basses -.

The choir spends an hour on Daybreak on the North Gate. Hours left: 4.
Known: sopranos 85%, altos 88%, tenors -, basses -.

The choir spends an hour on Letter from the Old Ferry. Hours left: 3.
Known: sopranos 90%, altos 92%, tenors -, basses -.

The choir spends an hour on Daybreak on the North Gate. Hours left: 2.
Known: sopranos 90%, altos 92%, tenors -, basses -.

The choir spends an hour on Letter from the Old Ferry. Hours left: 1.
Known: sopranos 96%, altos 97%, tenors -, basses -.

The choir spends an hour on Daybreak on the North Gate. Hours left: 0.
Known: sopranos 96%, altos 97%, tenors -, basses -.

THE GAZETTE on the Abbey Vigil (Year 5, spring)

Letter from the Old Ferry: singing 34, appeal 64, score 21
  Opening (36): Parents studied their shoes. The altos came through their low
    notes. Everyone held their own line. Piet left gaps where the notes were out
    of reach. Luca, Seth, Uri and Dev had to jump an octave to stay in range.
    The tenor and bass lines were missing.
  Verse (32): Heavy going. 3 of the 8 sopranos got through their high notes.
    Everyone held their own line. Rory, Luca, Kit, Seth, Piet, Uri and Dev had
    to jump an octave to stay in range. The tenor and bass lines were missing.
  Bridge (35): The seams showed. Dot carried Piet. Piet left gaps where the
    notes were out of reach. Rory, Luca, Kit and Seth had to jump an octave to
    stay in range. The tenor and bass lines were missing.
  Finale (36): A tangle. Everyone held their own line. Seth and Piet left gaps
    where the notes were out of reach. Rory, Luca, Kit and Uri had to jump an
    octave to stay in range. The tenor and bass lines were missing.

Daybreak on the North Gate: singing 36, appeal 56, score 20
  Opening (38): Heavy going. Everyone held their own line. Seth left gaps
    where the notes were out of reach. Rory, Kit and Piet had to jump an octave
    to stay in range. The tenor and bass lines were missing.
  Verse (36): The seams showed. The sopranos cleared their wide leaps. The
    altos cleared their off-beat entry. Everyone held their own line. Seth left
    gaps where the notes were out of reach. Rory, Luca, Kit, Piet, Uri and Dev
    had to jump an octave to stay in range. The tenor and bass lines were
    missing.
  Bridge (34): A tangle. Everyone held their own line. Seth left gaps where
    the notes were out of reach. Rory, Luca, Kit, Piet and Uri had to jump an
    octave to stay in range. The tenor and bass lines were missing.
  Finale (36): Parents studied their shoes. Everyone held their own line. Seth
    left gaps where the notes were out of reach. Rory and Kit had to jump an
    octave to stay in range. The tenor and bass lines were missing.

* The refreshments were excellent. Score: 17.

OVER THE HOLIDAYS
- Dev's voice is cracking badly, and now spans G3-F4. Dev is still with the
  sopranos, but tenor would fit better.
- Uri's voice is cracking badly, and now spans F3-Eb4. Uri is still with the
  sopranos, but tenor would fit better.
- Piet's voice has dropped again, and now spans D3-Eb4. Piet is still with the
  sopranos, but tenor would fit better.
- Kofi's voice is cracking badly, and now spans G3-F4. Kofi is still with the
  altos, but tenor would fit better.
- Seth's voice has dropped again, and now spans C#3-D4. Seth is still with the
  sopranos, but tenor would fit better.
- Dot has become a star.
- New in the library: Riddle of the Old Ferry (23), playful, grade 3.

== Year 5, summer (concert 15 of 30) ==
The choir sings at the Regatta, which calls for playful songs.
Next term: the Remembrance Service (solemn).
Singers: 15. Reputation: 26. Rehearsal hours left: 6.
Program: not chosen yet.
Cup: Silver, test piece 19, 225 to beat. Entries closed.

Program: Psalm of the Marsh (7) and Mischief at the Far Meadow (3).

The choir spends an hour on Psalm of the Marsh. Hours left: 5.
Known: sopranos 85%, altos 100%, tenors -, basses -.

The choir spends an hour on Mischief at the Far Meadow. Hours left: 4.
Known: sopranos 85%, altos 100%, tenors -, basses -.

The choir spends an hour on Psalm of the Marsh. Hours left: 3.
Known: sopranos 90%, altos 100%, tenors -, basses -.

The choir spends an hour on Mischief at the Far Meadow. Hours left: 2.
Known: sopranos 90%, altos 100%, tenors -, basses -.

The choir spends an hour on Psalm of the Marsh. Hours left: 1.
Known: sopranos 96%, altos 100%, tenors -, basses -.

The choir spends an hour on Mischief at the Far Meadow. Hours left: 0.
Known: sopranos 96%, altos 100%, tenors -, basses -.

THE GAZETTE on the Regatta (Year 5, summer)

Psalm of the Marsh: singing 32, appeal 64, score 20
  Opening (32): Heavy going. Everyone held their own line. Dev left gaps where
    the notes were out of reach. Rory, Luca, Kit, Seth, Kofi, Piet and Uri had
    to jump an octave to stay in range. The tenor and bass lines were missing.
  Verse (31): The seams showed. 7 of the 8 sopranos got through their wide
    leaps. Uri slid after Rory onto the alto line. Seth, Kofi, Piet and Uri left
    gaps where the notes were out of reach. Rory, Luca, Kit and Dev had to jump
    an octave to stay in range. The tenor and bass lines were missing.
  Bridge (32): A tangle. Everyone held their own line. Kofi and Dev left gaps
    where the notes were out of reach. Rory, Kit, Seth, Piet and Uri had to jump
    an octave to stay in range. The tenor and bass lines were missing.
  Finale (34): Parents studied their shoes. The altos made light of their low
    notes. Everyone held their own line. Kofi, Uri and Dev left gaps where the
    notes were out of reach. Rory, Kit, Seth and Piet had to jump an octave to
    stay in range. The tenor and bass lines were missing.

Mischief at the Far Meadow: singing 31, appeal 68, score 21
  Opening (33): The seams showed. The sopranos cleared their wide leaps.
    Everyone held their own line. Seth, Piet, Uri and Dev left gaps where the
    notes were out of reach. Rory, Luca, Kit and Kofi had to jump an octave to
    stay in range. The tenor and bass lines were missing.
  Verse (30): A tangle. 3 of the 7 altos got through their high notes.
    Everyone held their own line. Rory, Luca, Kit, Seth, Petra, Kofi, Piet, Uri
    and Dev had to jump an octave to stay in range. The tenor and bass lines
    were missing.
  Bridge (31): Parents studied their shoes. Dot led Seth. Seth, Piet and Uri
    left gaps where the notes were out of reach. Rory, Luca, Kit, Kofi and Dev
    had to jump an octave to stay in range. The tenor and bass lines were
    missing.
  Finale (31): Heavy going. Everyone held their own line. Rory, Luca, Kit,
    Seth, Kofi, Piet, Uri and Dev had to jump an octave to stay in range. The
    tenor and bass lines were missing.

* The refreshments were excellent. Score: 17.

OVER THE HOLIDAYS
- Willa graduates, with a card that everyone has signed.
- Dev's voice has dropped again, and now spans D3-Eb4. Dev is still with the
  sopranos, but tenor would fit better.
- Uri's voice has dropped again, and now spans C3-C#4. Uri is still with the
  sopranos, but bass would fit better.
- Piet's voice has settled as tenor, and now spans C#3-A4. Piet is still with
  the sopranos, but tenor would fit better.
- Kofi's voice has dropped again, and now spans D3-Eb4. Kofi is still with the
  altos, but tenor would fit better.
- Seth's voice has settled as tenor, and now spans C3-Ab4. Seth is still with
  the sopranos, but tenor would fit better.
- This is Petra's last year.
- This is Luca's last year.
- This is Rory's last year.
- New in the library: Psalm of the Old Ferry (24), solemn, grade 4.

== Year 6, autumn (concert 16 of 30) ==
The choir sings at the Remembrance Service, which calls for solemn songs.
Next term: the April Fools' Gala (playful).
Singers: 14. Reputation: 24. Rehearsal hours left: 6.
Program: not chosen yet.
Cup: Silver, test piece 24, 225 to beat. Not entered.

Program: Jig on the Marsh (8) and Nightfall on the Orchard (4).

The choir spends an hour on Jig on the Marsh. Hours left: 5.
Known: sopranos 85%, altos 100%, tenors -, basses -.

The choir spends an hour on Nightfall on the Orchard. Hours left: 4.
Known: sopranos 85%, altos 100%, tenors -, basses -.

The choir spends an hour on Jig on the Marsh. Hours left: 3.
Known: sopranos 90%, altos 100%, tenors -, basses -.

The choir spends an hour on Nightfall on the Orchard. Hours left: 2.
Known: sopranos 90%, altos 100%, tenors -, basses -.

The choir spends an hour on Jig on the Marsh. Hours left: 1.
Known: sopranos 96%, altos 100%, tenors -, basses -.

The choir spends an hour on Nightfall on the Orchard. Hours left: 0.
Known: sopranos 96%, altos 100%, tenors -, basses -.

THE GAZETTE on the Remembrance Service (Year 6, autumn)

Jig on the Marsh: singing 32, appeal 64, score 20
  Opening (35): The seams showed. The altos cleared their quick run. Everyone
    held their own line. Rory, Kit, Kofi, Uri and Dev had to jump an octave to
    stay in range. The tenor and bass lines were missing.
  Verse (31): A tangle. Everyone held their own line. Rory, Luca, Kit, Seth,
    Kofi, Piet, Uri and Dev had to jump an octave to stay in range. The tenor
    and bass lines were missing.
  Bridge (34): Parents studied their shoes. Everyone held their own line. Uri
    left gaps where the notes were out of reach. Luca, Seth, Piet and Dev had to
    jump an octave to stay in range. The tenor and bass lines were missing.
  Finale (29): A shipwreck. 3 of the 8 sopranos got through their high notes.
    Uri went with Rory onto the alto line. Dev went with Kit onto the alto line.
    Rory, Luca, Kit, Seth, Kofi, Piet, Uri and Dev had to jump an octave to stay
    in range. The tenor and bass lines were missing.

Nightfall on the Orchard: singing 33, appeal 68, score 22
  Opening (36): A tangle. Everyone held their own line. Rory, Kit, Seth, Kofi,
    Uri and Dev had to jump an octave to stay in range. The tenor and bass lines
    were missing.
  Verse (30): Parents studied their shoes. Everyone held their own line. Rory,
    Luca, Kit, Seth, Kofi, Piet, Uri and Dev had to jump an octave to stay in
    range. The tenor and bass lines were missing.
  Bridge (36): Heavy going. The sopranos cleared their low notes. The altos
    cleared their wide leaps. Everyone held their own line. Rory, Kit, Kofi, Uri
    and Dev had to jump an octave to stay in range. The tenor and bass lines
    were missing.
  Finale (33): The seams showed. Everyone held their own line. Rory, Kit,
    Kofi, Uri and Dev had to jump an octave to stay in range. The tenor and bass
    lines were missing.

* The refreshments were excellent. Score: 18.

OVER THE HOLIDAYS
- Dev's voice has settled as tenor, and now spans C#3-A4. Dev is still with the
  sopranos, but tenor would fit better.
- Uri's voice has settled as tenor, and now spans B2-G4. Uri is still with the
  sopranos, but tenor would fit better.
- Kofi's voice has settled as bass, and now spans G2-E4. Kofi is still with the
  altos, but bass would fit better.
- Bea's voice has turned breathy for a term, and now spans B3-C5.
- New in the library: Hopscotch to Crow Lane (25), playful, grade 5.

== Year 6, spring (concert 17 of 30) ==
The choir sings at the April Fools' Gala, which calls for playful songs.
Next term: the Midsummer Fair (joyful).
Singers: 14. Reputation: 23. Rehearsal hours left: 6.
Program: not chosen yet.
Cup: Silver, test piece 24, 225 to beat. Not entered.

Program: Letter from the Millpond (1) and Bells over the North Gate (5).

The choir spends an hour on Letter from the Millpond. Hours left: 5.
Known: sopranos 85%, altos 100%, tenors -, basses -.

The choir spends an hour on Bells over the North Gate. Hours left: 4.
Known: sopranos 85%, altos 100%, tenors -, basses -.

The choir spends an hour on Letter from the Millpond. Hours left: 3.
Known: sopranos 90%, altos 100%, tenors -, basses -.

The choir spends an hour on Bells over the North Gate. Hours left: 2.
Known: sopranos 90%, altos 100%, tenors -, basses -.

The choir spends an hour on Letter from the Millpond. Hours left: 1.
Known: sopranos 96%, altos 100%, tenors -, basses -.

The choir spends an hour on Bells over the North Gate. Hours left: 0.
Known: sopranos 96%, altos 100%, tenors -, basses -.

THE GAZETTE on the April Fools' Gala (Year 6, spring)

Letter from the Millpond: singing 36, appeal 56, score 20
  Opening (38): A tangle. Everyone held their own line. Seth and Uri had to
    jump an octave to stay in range. The tenor and bass lines were missing.
  Verse (37): Parents studied their shoes. Everyone held their own line. Luca,
    Seth, Piet, Uri and Dev had to jump an octave to stay in range. The tenor
    and bass lines were missing.
  Bridge (34): Heavy going. The sopranos cleared their off-beat entry.
    Everyone held their own line. Luca, Kit, Seth, Piet, Uri and Dev had to jump
    an octave to stay in range. The tenor and bass lines were missing.
  Finale (36): The seams showed. The altos came through their chromatic slide.
    Everyone held their own line. Rory, Luca, Kit, Seth, Bea, Kofi, Piet, Uri
    and Dev had to jump an octave to stay in range. The tenor and bass lines
    were missing.

Bells over the North Gate: singing 34, appeal 64, score 21
  Opening (35): Parents studied their shoes. The sopranos made light of their
    chromatic slide. Everyone held their own line. Rory, Luca, Kit, Seth, Kofi,
    Piet, Uri and Dev had to jump an octave to stay in range. The tenor and bass
    lines were missing.
  Verse (34): Heavy going. Everyone held their own line. Rory, Luca, Kit,
    Seth, Kofi, Piet, Uri and Dev had to jump an octave to stay in range. The
    tenor and bass lines were missing.
  Bridge (35): The seams showed. Everyone held their own line. Rory, Kit, Kofi
    and Uri had to jump an octave to stay in range. The tenor and bass lines
    were missing.
  Finale (35): A tangle. 3 of the 6 altos got through their high notes.
    Everyone held their own line. Rory, Kit and Kofi had to jump an octave to
    stay in range. The tenor and bass lines were missing.

* The refreshments were excellent. Score: 17.

OVER THE HOLIDAYS
- Bea's voice has settled as alto, and now spans E3-C#5.
- Piet has become a star.
- New in the library: Daybreak on Tanner's Hill (26), joyful, grade 3.

== Year 6, summer (concert 18 of 30) ==
The choir sings at the Midsummer Fair, which calls for joyful songs.
Next term: Lantern Night (tender).
Singers: 14. Reputation: 22. Rehearsal hours left: 6.
Program: not chosen yet.
Cup: Silver, test piece 24, 225 to beat. Entries closed.

Program: Daybreak on the North Gate (2) and Letter from the Old Ferry (6).

The choir spends an hour on Daybreak on the North Gate. Hours left: 5.
Known: sopranos 100%, altos 100%, tenors -, basses -.

The choir spends an hour on Letter from the Old Ferry. Hours left: 4.
Known: sopranos 100%, altos 100%, tenors -, basses -.

There's nothing left to learn there, so keep the hour.

There's nothing left to learn there, so keep the hour.

There's nothing left to learn there, so keep the hour.

There's nothing left to learn there, so keep the hour.

THE GAZETTE on the Midsummer Fair (Year 6, summer)

Daybreak on the North Gate: singing 35, appeal 68, score 23
  Opening (38): Parents studied their shoes. Everyone held their own line.
    Rory, Kit and Kofi had to jump an octave to stay in range. The tenor and
    bass lines were missing.
  Verse (35): Heavy going. The sopranos cleared their wide leaps. The altos
    cleared their off-beat entry. Everyone held their own line. Rory, Luca, Kit,
    Seth, Kofi, Piet, Uri and Dev had to jump an octave to stay in range. The
    tenor and bass lines were missing.
  Bridge (33): The seams showed. Everyone held their own line. Rory, Luca,
    Kit, Seth, Kofi, Piet, Uri and Dev had to jump an octave to stay in range.
    The tenor and bass lines were missing.
  Finale (37): A tangle. Everyone held their own line. Rory, Kit and Kofi had
    to jump an octave to stay in range. The tenor and bass lines were missing.

Letter from the Old Ferry: singing 35, appeal 64, score 22
  Opening (37): Heavy going. The altos cleared their low notes. Everyone held
    their own line. Luca, Seth, Piet, Uri and Dev had to jump an octave to stay
    in range. The tenor and bass lines were missing.
  Verse (29): Best forgotten. 3 of the 8 sopranos got through their high
    notes. Everyone held their own line. Rory, Luca, Kit, Seth, Kofi, Piet, Uri
    and Dev had to jump an octave to stay in range. The tenor and bass lines
    were missing.
  Bridge (36): A tangle. Everyone held their own line. Rory, Luca, Kit, Seth,
    Kofi, Piet, Uri and Dev had to jump an octave to stay in range. The tenor
    and bass lines were missing.
  Finale (38): Parents studied their shoes. Everyone held their own line.
    Rory, Luca, Kit, Seth, Kofi, Piet, Uri and Dev had to jump an octave to stay
    in range. The tenor and bass lines were missing.

* The refreshments were excellent. Score: 19.

OVER THE HOLIDAYS
- Petra graduates, with a card that everyone has signed.
- Luca graduates a star, and leaves a hole that everyone will hear.
- Rory graduates, with a card that everyone has signed.
- This is Mabel's last year.
- This is Esme's last year.
- Suki, 11, joins the altos: a natural, with strength 43.
- Felix, 11, joins the altos: a quick learner, with strength 46.
- Vik, 13, joins the tenors: a steady learner, with strength 41.
- New in the library: Lullaby of the Salt Road (27), tender, grade 5.

== Year 7, autumn (concert 19 of 30) ==
The choir sings at Lantern Night, which calls for tender songs.
Next term: the Town Wedding (joyful).
Singers: 14. Reputation: 21. Rehearsal hours left: 6.
Program: not chosen yet.
Cup: Silver, test piece 22, 225 to beat. Not entered.

Program: Mischief at the Far Meadow (3) and Psalm of the Marsh (7).

The choir spends an hour on Mischief at the Far Meadow. Hours left: 5.
Known: sopranos 100%, altos 71%, tenors 15%, basses -.

The choir spends an hour on Psalm of the Marsh. Hours left: 4.
Known: sopranos 100%, altos 71%, tenors 15%, basses -.

The choir spends an hour on Mischief at the Far Meadow. Hours left: 3.
Known: sopranos 100%, altos 76%, tenors 30%, basses -.

The choir spends an hour on Psalm of the Marsh. Hours left: 2.
Known: sopranos 100%, altos 76%, tenors 30%, basses -.

The choir spends an hour on Mischief at the Far Meadow. Hours left: 1.
Known: sopranos 100%, altos 81%, tenors 45%, basses -.

The choir spends an hour on Psalm of the Marsh. Hours left: 0.
Known: sopranos 100%, altos 81%, tenors 45%, basses -.

THE GAZETTE on Lantern Night (Year 7, autumn)

Mischief at the Far Meadow: singing 42, appeal 56, score 23
  Opening (49): Heavy going. The sopranos cleared their wide leaps. Everyone
    held their own line. Kit, Seth, Kofi, Piet, Uri and Dev had to jump an
    octave to stay in range. The bass line was missing.
  Verse (46): The seams showed. 3 of the 6 altos got through their high notes.
    Kofi steadied Suki. Kit, Seth, Bea, Kofi, Piet, Uri and Dev had to jump an
    octave to stay in range. The bass line was missing.
  Bridge (29): It fell apart. The tenors were undone by their high notes. Vik
    followed Kofi onto the alto line. Vik left gaps where the notes were out of
    reach. Kit, Seth, Kofi, Piet, Uri and Dev had to jump an octave to stay in
    range. The tenor and bass lines were missing.
  Finale (46): Parents studied their shoes. Everyone held their own line. Kit,
    Seth, Kofi, Piet, Uri and Dev had to jump an octave to stay in range. The
    bass line was missing.

Psalm of the Marsh: singing 35, appeal 64, score 22
  Opening (31): The seams showed. Vik slid after Kofi onto the alto line. Kit,
    Seth, Kofi, Piet, Uri, Dev and Vik had to jump an octave to stay in range.
    The tenor and bass lines were missing.
  Verse (31): A tangle. The sopranos made light of their wide leaps. Vik
    followed Kofi onto the alto line. Kit, Seth, Kofi, Piet, Uri, Dev and Vik
    had to jump an octave to stay in range. The tenor and bass lines were
    missing.
  Bridge (33): Parents studied their shoes. The tenors foundered on their low
    notes. Vik drifted after Kofi onto the alto line. Kit, Seth, Kofi, Uri and
    Vik had to jump an octave to stay in range. The tenor and bass lines were
    missing.
  Finale (47): Heavy going. 5 of the 6 altos got through their low notes. Kofi
    steadied Suki. Felix went with Piet onto the soprano line. Kit, Seth, Kofi
    and Uri had to jump an octave to stay in range. The bass line was missing.

* The refreshments were excellent. Score: 19.

OVER THE HOLIDAYS
- Vik's voice has dropped again, and now spans C#3-D4.
- New in the library: Hurrah for the Far Meadow (28), joyful, grade 5.

== Year 7, spring (concert 20 of 30) ==
The choir sings at the Town Wedding, which calls for joyful songs.
Next term: the Leavers' Evening (tender).
Singers: 14. Reputation: 21. Rehearsal hours left: 6.
Program: not chosen yet.
Cup: Silver, test piece 22, 225 to beat. Not entered.

Program: Nightfall on the Orchard (4) and Jig on the Marsh (8).

The choir spends an hour on Nightfall on the Orchard. Hours left: 5.
Known: sopranos 100%, altos 71%, tenors 15%, basses -.

The choir spends an hour on Jig on the Marsh. Hours left: 4.
Known: sopranos 100%, altos 71%, tenors 15%, basses -.

The choir spends an hour on Nightfall on the Orchard. Hours left: 3.
Known: sopranos 100%, altos 76%, tenors 30%, basses -.

The choir spends an hour on Jig on the Marsh. Hours left: 2.
Known: sopranos 100%, altos 76%, tenors 30%, basses -.

The choir spends an hour on Nightfall on the Orchard. Hours left: 1.
Known: sopranos 100%, altos 81%, tenors 45%, basses -.

The choir spends an hour on Jig on the Marsh. Hours left: 0.
Known: sopranos 100%, altos 81%, tenors 45%, basses -.

THE GAZETTE on the Town Wedding (Year 7, spring)

Nightfall on the Orchard: singing 44, appeal 56, score 24
  Opening (52): The seams showed. Everyone held their own line. Kit, Seth,
    Kofi and Uri had to jump an octave to stay in range. The bass line was
    missing.
  Verse (44): A tangle. Everyone held their own line. Kit, Seth, Kofi, Piet,
    Uri and Dev had to jump an octave to stay in range. The bass line was
    missing.
  Bridge (47): Parents studied their shoes. The sopranos cleared their low
    notes. 5 of the 6 altos got through their wide leaps. Kofi carried Suki.
    Felix drifted after Piet onto the soprano line. Kit and Kofi had to jump an
    octave to stay in range. The bass line was missing.
  Finale (33): Heavy going. The tenors came to grief on their chromatic slide.
    Vik went with Kofi onto the alto line. Kit, Kofi and Vik had to jump an
    octave to stay in range. The tenor and bass lines were missing.

Jig on the Marsh: singing 31, appeal 64, score 19
  Opening (32): A tangle. 5 of the 6 altos got through their quick run. Kofi
    led Suki. Vik followed Kofi onto the alto line. Felix followed Piet onto the
    soprano line. Kit, Kofi, Uri and Vik had to jump an octave to stay in range.
    The tenor and bass lines were missing.
  Verse (29): An ordeal for everyone. Vik drifted after Kofi onto the alto
    line. Kit, Seth, Kofi, Piet, Uri, Dev and Vik had to jump an octave to stay
    in range. The tenor and bass lines were missing.
  Bridge (33): Heavy going. Vik went with Kofi onto the alto line. Seth, Piet,
    Uri, Dev and Vik had to jump an octave to stay in range. The tenor and bass
    lines were missing.
  Finale (31): The seams showed. 3 of the 7 sopranos got through their high
    notes. The tenors were undone by their high notes. Vik slid after Kofi onto
    the alto line. Kit, Seth, Kofi, Piet, Uri, Dev and Vik had to jump an octave
    to stay in range. The tenor and bass lines were missing.

* The refreshments were excellent. Score: 18.

OVER THE HOLIDAYS
- Vik's voice has settled as tenor, and now spans C3-Ab4.
- New in the library: Lanterns on the Far Meadow (29), tender, grade 3.

== Year 7, summer (concert 21 of 30) ==
The choir sings at the Leavers' Evening, which calls for tender songs.
Next term: the Harvest Supper (joyful).
Singers: 14. Reputation: 20. Rehearsal hours left: 6.
Program: not chosen yet.
Cup: Silver, test piece 22, 225 to beat. Entries closed.

Program: Bells over the North Gate (5) and Letter from the Millpond (1).

The choir spends an hour on Bells over the North Gate. Hours left: 5.
Known: sopranos 100%, altos 71%, tenors 15%, basses -.

The choir spends an hour on Letter from the Millpond. Hours left: 4.
Known: sopranos 100%, altos 71%, tenors 15%, basses -.

The choir spends an hour on Bells over the North Gate. Hours left: 3.
Known: sopranos 100%, altos 76%, tenors 30%, basses -.

The choir spends an hour on Letter from the Millpond. Hours left: 2.
Known: sopranos 100%, altos 76%, tenors 30%, basses -.

The choir spends an hour on Bells over the North Gate. Hours left: 1.
Known: sopranos 100%, altos 81%, tenors 45%, basses -.

The choir spends an hour on Letter from the Millpond. Hours left: 0.
Known: sopranos 100%, altos 81%, tenors 45%, basses -.

THE GAZETTE on the Leavers' Evening (Year 7, summer)

Bells over the North Gate: singing 48, appeal 64, score 30
  Opening (49): A tangle. The sopranos made light of their chromatic slide.
    Everyone held their own line. Kit, Seth, Kofi, Piet, Uri and Dev had to jump
    an octave to stay in range. The bass line was missing.
  Verse (48): Parents studied their shoes. Everyone held their own line. Kit,
    Seth, Kofi, Piet, Uri and Dev had to jump an octave to stay in range. The
    bass line was missing.
  Bridge (49): Heavy going. Everyone held their own line. Kit, Kofi and Uri
    had to jump an octave to stay in range. The bass line was missing.
  Finale (46): The seams showed. 3 of the 6 altos got through their high
    notes. The tenors made light of their off-beat entry. Felix slid after Piet
    onto the soprano line. Kit and Kofi had to jump an octave to stay in range.
    The bass line was missing.

Letter from the Millpond: singing 49, appeal 68, score 33
  Opening (52): Parents studied their shoes. Everyone held their own line.
    Seth and Uri had to jump an octave to stay in range. The bass line was
    missing.
  Verse (50): Heavy going. Everyone held their own line. Seth, Piet, Uri and
    Dev had to jump an octave to stay in range. The bass line was missing.
  Bridge (47): The seams showed. The sopranos made light of their off-beat
    entry. The tenors made light of their low notes. Everyone held their own
    line. Kit, Seth, Piet, Uri and Dev had to jump an octave to stay in range.
    The bass line was missing.
  Finale (49): A tangle. The altos cleared their chromatic slide. Everyone
    held their own line. Kit, Seth, Kofi, Piet, Uri and Dev had to jump an
    octave to stay in range. The bass line was missing.

* The refreshments were excellent. Score: 27.

OVER THE HOLIDAYS
- Mabel graduates, with a card that everyone has signed.
- Esme graduates, with a card that everyone has signed.
- This is Kit's last year.
- This is Imogen's last year.
- Nell, 11, joins the sopranos: a quick learner, with strength 38.
- Zoe, 12, joins the sopranos: a slow learner, with strength 42.
- New in the library: Bells over Tanner's Hill (30), joyful, grade 5.

== Year 8, autumn (concert 22 of 30) ==
The choir sings at the Harvest Supper, which calls for joyful songs.
Next term: the Abbey Vigil (solemn).
Singers: 14. Reputation: 22. Rehearsal hours left: 6.
Program: not chosen yet.
Cup: Silver, test piece 29, 225 to beat. Not entered.

Program: Letter from the Old Ferry (6) and Daybreak on the North Gate (2).

The choir spends an hour on Letter from the Old Ferry. Hours left: 5.
Known: sopranos 75%, altos 71%, tenors 15%, basses -.

The choir spends an hour on Daybreak on the North Gate. Hours left: 4.
Known: sopranos 75%, altos 71%, tenors 15%, basses -.

The choir spends an hour on Letter from the Old Ferry. Hours left: 3.
Known: sopranos 80%, altos 76%, tenors 30%, basses -.

The choir spends an hour on Daybreak on the North Gate. Hours left: 2.
Known: sopranos 80%, altos 76%, tenors 30%, basses -.

The choir spends an hour on Letter from the Old Ferry. Hours left: 1.
Known: sopranos 84%, altos 81%, tenors 45%, basses -.

The choir spends an hour on Daybreak on the North Gate. Hours left: 0.
Known: sopranos 84%, altos 81%, tenors 45%, basses -.

THE GAZETTE on the Harvest Supper (Year 8, autumn)

Letter from the Old Ferry: singing 43, appeal 64, score 27
  Opening (51): Parents studied their shoes. The altos cleared their low
    notes. Everyone held their own line. Seth, Piet, Uri and Dev had to jump an
    octave to stay in range. The bass line was missing.
  Verse (41): Heavy going. 3 of the 7 sopranos got through their high notes.
    Seth steadied Nell and Zoe. Kit, Seth, Kofi, Piet, Uri and Dev had to jump
    an octave to stay in range. The bass line was missing.
  Bridge (32): The seams showed. The tenors were undone by their quick run.
    Seth led Nell. Vik slid after Kofi onto the alto line. Kit, Seth, Kofi,
    Piet, Uri and Dev had to jump an octave to stay in range. The tenor and bass
    lines were missing.
  Finale (51): A tangle. Seth carried Nell. Kit, Seth, Kofi, Piet, Uri and Dev
    had to jump an octave to stay in range. The bass line was missing.

Daybreak on the North Gate: singing 49, appeal 68, score 33
  Opening (53): Heavy going. Everyone held their own line. Kit and Kofi had to
    jump an octave to stay in range. The bass line was missing.
  Verse (48): The seams showed. The sopranos made light of their wide leaps.
    The altos made light of their off-beat entry. Seth led Nell. Kit, Seth,
    Kofi, Piet, Uri and Dev had to jump an octave to stay in range. The bass
    line was missing.
  Bridge (47): A tangle. Everyone held their own line. Kit, Seth, Kofi, Piet,
    Uri and Dev had to jump an octave to stay in range. The bass line was
    missing.
  Finale (51): Parents studied their shoes. The tenors came through their wide
    leaps. Everyone held their own line. Kit and Kofi had to jump an octave to
    stay in range. The bass line was missing.

* The refreshments were excellent. Score: 26.

OVER THE HOLIDAYS
- Seth has become a star.
- New in the library: Nightfall on the Harbor (31), solemn, grade 3.

== Year 8, spring (concert 23 of 30) ==
The choir sings at the Abbey Vigil, which calls for solemn songs.
Next term: the Regatta (playful).
Singers: 14. Reputation: 23. Rehearsal hours left: 6.
Program: not chosen yet.
Cup: Silver, test piece 29, 225 to beat. Not entered.

Program: Psalm of the Marsh (7) and Mischief at the Far Meadow (3).

The choir spends an hour on Psalm of the Marsh. Hours left: 5.
Known: sopranos 75%, altos 86%, tenors 60%, basses -.

The choir spends an hour on Mischief at the Far Meadow. Hours left: 4.
Known: sopranos 75%, altos 86%, tenors 60%, basses -.

The choir spends an hour on Psalm of the Marsh. Hours left: 3.
Known: sopranos 80%, altos 91%, tenors 75%, basses -.

The choir spends an hour on Mischief at the Far Meadow. Hours left: 2.
Known: sopranos 80%, altos 91%, tenors 75%, basses -.

The choir spends an hour on Psalm of the Marsh. Hours left: 1.
Known: sopranos 84%, altos 96%, tenors 90%, basses -.

The choir spends an hour on Mischief at the Far Meadow. Hours left: 0.
Known: sopranos 84%, altos 96%, tenors 90%, basses -.

THE GAZETTE on the Abbey Vigil (Year 8, spring)

Psalm of the Marsh: singing 49, appeal 76, score 37
  Opening (48): Heavy going. Everyone held their own line. Kit, Seth, Kofi,
    Piet, Uri and Dev had to jump an octave to stay in range. The bass line was
    missing.
  Verse (46): The seams showed. The sopranos made light of their wide leaps.
    Seth led Nell and Zoe. Kit, Seth, Kofi, Piet, Uri and Dev had to jump an
    octave to stay in range. The bass line was missing.
  Bridge (50): A tangle. The tenors cleared their low notes. Everyone held
    their own line. Kit, Seth, Kofi and Uri had to jump an octave to stay in
    range. The bass line was missing.
  Finale (52): Parents studied their shoes. The altos came through their low
    notes. Seth steadied Nell. Kit, Seth, Kofi and Uri had to jump an octave to
    stay in range. The bass line was missing.

Mischief at the Far Meadow: singing 47, appeal 56, score 26
  Opening (49): The seams showed. The sopranos made light of their wide leaps.
    Seth led Nell. Kit, Seth, Kofi, Piet, Uri, Dev, Nell and Zoe had to jump an
    octave to stay in range. The bass line was missing.
  Verse (48): A tangle. 3 of the 6 altos got through their high notes.
    Everyone held their own line. Kit, Seth, Bea, Kofi, Piet, Uri and Dev had to
    jump an octave to stay in range. The bass line was missing.
  Bridge (45): Parents studied their shoes. The tenors came through their high
    notes. Everyone held their own line. Kit, Seth, Kofi, Piet, Uri and Dev had
    to jump an octave to stay in range. The bass line was missing.
  Finale (48): Heavy going. Everyone held their own line. Kit, Seth, Kofi,
    Piet, Uri and Dev had to jump an octave to stay in range. The bass line was
    missing.

* The refreshments were excellent. Score: 27.

OVER THE HOLIDAYS
- Zoe's voice has turned breathy for a term, and now spans B3-C5.
- Suki's voice has turned breathy for a term, and now spans B3-C5.
- Kofi has become a star.
- New in the library: Geese at the Far Meadow (32), playful, grade 4.

== Year 8, summer (concert 24 of 30) ==
The choir sings at the Regatta, which calls for playful songs.
Next term: the Remembrance Service (solemn).
Singers: 14. Reputation: 24. Rehearsal hours left: 6.
Program: not chosen yet.
Cup: Silver, test piece 29, 225 to beat. Entries closed.

Program: Jig on the Marsh (8) and Nightfall on the Orchard (4).

The choir spends an hour on Jig on the Marsh. Hours left: 5.
Known: sopranos 75%, altos 86%, tenors 60%, basses -.

The choir spends an hour on Nightfall on the Orchard. Hours left: 4.
Known: sopranos 75%, altos 86%, tenors 60%, basses -.

The choir spends an hour on Jig on the Marsh. Hours left: 3.
Known: sopranos 80%, altos 91%, tenors 75%, basses -.

The choir spends an hour on Nightfall on the Orchard. Hours left: 2.
Known: sopranos 80%, altos 91%, tenors 75%, basses -.

The choir spends an hour on Jig on the Marsh. Hours left: 1.
Known: sopranos 84%, altos 96%, tenors 90%, basses -.

The choir spends an hour on Nightfall on the Orchard. Hours left: 0.
Known: sopranos 84%, altos 96%, tenors 90%, basses -.

THE GAZETTE on the Regatta (Year 8, summer)

Jig on the Marsh: singing 47, appeal 76, score 35
  Opening (52): The seams showed. The altos made light of their quick run.
    Seth led Zoe. Kit, Kofi, Uri, Suki and Felix had to jump an octave to stay
    in range. The bass line was missing.
  Verse (44): A tangle. Seth carried Zoe. Kit, Seth, Kofi, Piet, Uri, Dev and
    Zoe had to jump an octave to stay in range. The bass line was missing.
  Bridge (49): Parents studied their shoes. Everyone held their own line.
    Seth, Piet, Uri, Dev, Suki and Zoe had to jump an octave to stay in range.
    The bass line was missing.
  Finale (45): Heavy going. 2 of the 7 sopranos got through their high notes.
    The tenors made light of their high notes. Seth led Nell and Zoe. Kit, Seth,
    Kofi, Piet, Uri, Dev and Zoe had to jump an octave to stay in range. The
    bass line was missing.

Nightfall on the Orchard: singing 51, appeal 56, score 28
  Opening (55): Frayed at the edges. Everyone held their own line. Kit, Seth,
    Kofi and Uri had to jump an octave to stay in range. The bass line was
    missing.
  Verse (46): Parents studied their shoes. Everyone held their own line. Kit,
    Seth, Kofi, Piet, Uri and Dev had to jump an octave to stay in range. The
    bass line was missing.
  Bridge (54): Heavy going. The sopranos made light of their low notes. The
    altos made light of their wide leaps. Everyone held their own line. Kit and
    Kofi had to jump an octave to stay in range. The bass line was missing.
  Finale (52): The seams showed. The tenors cleared their chromatic slide.
    Everyone held their own line. Kit and Kofi had to jump an octave to stay in
    range. The bass line was missing.

* The refreshments were excellent. Score: 27.

OVER THE HOLIDAYS
- Kit graduates, with a card that everyone has signed.
- Imogen graduates, with a card that everyone has signed.
- Zoe's voice has settled as soprano, and now spans Bb3-Ab5.
- Suki's voice has settled as alto, and now spans E3-C#5.
- This is Dev's last year.
- This is Piet's last year.
- This is Kofi's last year.
- This is Dot's last year.
- This is Seth's last year.
- Fern, 11, joins the altos: a slow learner, with strength 43.
- Jonah, 13, joins the altos: a steady learner, with strength 45.
- New in the library: Vigil at the Marsh (33), solemn, grade 5.

== Year 9, autumn (concert 25 of 30) ==
The choir sings at the Remembrance Service, which calls for solemn songs.
Next term: the April Fools' Gala (playful).
Singers: 14. Reputation: 25. Rehearsal hours left: 6.
Program: not chosen yet.
Cup: Silver, test piece 32, 225 to beat. Not entered.

Program: Letter from the Millpond (1) and Bells over the North Gate (5).

The choir spends an hour on Letter from the Millpond. Hours left: 5.
Known: sopranos 75%, altos 58%, tenors 60%, basses -.

The choir spends an hour on Bells over the North Gate. Hours left: 4.
Known: sopranos 75%, altos 58%, tenors 60%, basses -.

The choir spends an hour on Letter from the Millpond. Hours left: 3.
Known: sopranos 80%, altos 68%, tenors 75%, basses -.

The choir spends an hour on Bells over the North Gate. Hours left: 2.
Known: sopranos 80%, altos 68%, tenors 75%, basses -.

The choir spends an hour on Letter from the Millpond. Hours left: 1.
Known: sopranos 84%, altos 78%, tenors 90%, basses -.

The choir spends an hour on Bells over the North Gate. Hours left: 0.
Known: sopranos 84%, altos 78%, tenors 90%, basses -.

THE GAZETTE on the Remembrance Service (Year 9, autumn)

Letter from the Millpond: singing 52, appeal 56, score 29
  Opening (55): Frayed at the edges. Everyone held their own line. Seth and
    Uri had to jump an octave to stay in range. The bass line was missing.
  Verse (53): Parents studied their shoes. Everyone held their own line. Seth,
    Piet, Uri and Dev had to jump an octave to stay in range. The bass line was
    missing.
  Bridge (51): Heavy going. The sopranos made light of their off-beat entry.
    The tenors made light of their low notes. Everyone held their own line.
    Seth, Piet, Uri and Dev had to jump an octave to stay in range. The bass
    line was missing.
  Finale (52): The seams showed. The altos cleared their chromatic slide. Kofi
    carried Jonah. Seth, Kofi, Piet, Uri and Dev had to jump an octave to stay
    in range. The bass line was missing.

Bells over the North Gate: singing 52, appeal 64, score 33
  Opening (51): Parents studied their shoes. The sopranos came through their
    chromatic slide. Seth steadied Nell and Zoe. Seth, Kofi, Piet, Uri and Dev
    had to jump an octave to stay in range. The bass line was missing.
  Verse (53): Heavy going. Everyone held their own line. Seth, Kofi, Piet, Uri
    and Dev had to jump an octave to stay in range. The bass line was missing.
  Bridge (54): The seams showed. Everyone held their own line. Kofi and Uri
    had to jump an octave to stay in range. The bass line was missing.
  Finale (53): A tangle. 5 of the 6 altos got through their high notes. The
    tenors came through their off-beat entry. Bea steadied Fern; Kofi steadied
    Jonah. Kofi had to jump an octave to stay in range. The bass line was
    missing.

* The refreshments were excellent. Score: 27.

OVER THE HOLIDAYS
- Jonah's voice is starting to break, and now spans Ab3-B4.
- New in the library: Hopscotch to the Millpond (34), playful, grade 3.

== Year 9, spring (concert 26 of 30) ==
The choir sings at the April Fools' Gala, which calls for playful songs.
Next term: the Midsummer Fair (joyful).
Singers: 14. Reputation: 26. Rehearsal hours left: 6.
Program: not chosen yet.
Cup: Silver, test piece 32, 225 to beat. Not entered.

Program: Daybreak on the North Gate (2) and Letter from the Old Ferry (6).

The choir spends an hour on Daybreak on the North Gate. Hours left: 5.
Known: sopranos 88%, altos 58%, tenors 60%, basses -.

The choir spends an hour on Letter from the Old Ferry. Hours left: 4.
Known: sopranos 88%, altos 58%, tenors 60%, basses -.

The choir spends an hour on Daybreak on the North Gate. Hours left: 3.
Known: sopranos 92%, altos 68%, tenors 75%, basses -.

The choir spends an hour on Letter from the Old Ferry. Hours left: 2.
Known: sopranos 92%, altos 68%, tenors 75%, basses -.

The choir spends an hour on Daybreak on the North Gate. Hours left: 1.
Known: sopranos 97%, altos 78%, tenors 90%, basses -.

The choir spends an hour on Letter from the Old Ferry. Hours left: 0.
Known: sopranos 97%, altos 78%, tenors 90%, basses -.

THE GAZETTE on the April Fools' Gala (Year 9, spring)

Daybreak on the North Gate: singing 54, appeal 56, score 30
  Opening (57): It held, just. Everyone held their own line. Kofi had to jump
    an octave to stay in range. The bass line was missing.
  Verse (52): Heavy going. The sopranos made light of their wide leaps. The
    altos made light of their off-beat entry. Kofi led Jonah. Seth, Kofi, Piet,
    Uri and Dev had to jump an octave to stay in range. The bass line was
    missing.
  Bridge (52): The seams showed. Everyone held their own line. Seth, Kofi,
    Piet, Uri and Dev had to jump an octave to stay in range. The bass line was
    missing.
  Finale (56): Frayed at the edges. The tenors came through their wide leaps.
    Everyone held their own line. Kofi had to jump an octave to stay in range.
    The bass line was missing.

Letter from the Old Ferry: singing 52, appeal 64, score 33
  Opening (52): Heavy going. The altos made light of their low notes. Bea led
    Fern; Kofi led Jonah. Seth, Piet, Uri and Dev had to jump an octave to stay
    in range. The bass line was missing.
  Verse (48): The seams showed. 3 of the 7 sopranos got through their high
    notes. Everyone held their own line. Seth, Kofi, Piet, Uri and Dev had to
    jump an octave to stay in range. The bass line was missing.
  Bridge (54): A tangle. The tenors came through their quick run. Everyone
    held their own line. Seth, Kofi, Piet, Uri and Dev had to jump an octave to
    stay in range. The bass line was missing.
  Finale (56): It held, just. Everyone held their own line. Seth, Kofi, Piet,
    Uri and Dev had to jump an octave to stay in range. The bass line was
    missing.

* The refreshments were excellent. Score: 27.

OVER THE HOLIDAYS
- Jonah's voice is cracking badly, and now spans F#3-E4. Jonah is still with the
  altos, but tenor would fit better.
- New in the library: Anthem for the Millpond (35), joyful, grade 4.

== Year 9, summer (concert 27 of 30) ==
The choir sings at the Midsummer Fair, which calls for joyful songs.
Next term: Lantern Night (tender).
Singers: 14. Reputation: 26. Rehearsal hours left: 6.
Program: not chosen yet.
Cup: Silver, test piece 32, 225 to beat. Entries closed.

Program: Mischief at the Far Meadow (3) and Psalm of the Marsh (7).

The choir spends an hour on Mischief at the Far Meadow. Hours left: 5.
Known: sopranos 88%, altos 71%, tenors 100%, basses -.

The choir spends an hour on Psalm of the Marsh. Hours left: 4.
Known: sopranos 88%, altos 71%, tenors 100%, basses -.

The choir spends an hour on Mischief at the Far Meadow. Hours left: 3.
Known: sopranos 92%, altos 76%, tenors 100%, basses -.

The choir spends an hour on Psalm of the Marsh. Hours left: 2.
Known: sopranos 92%, altos 76%, tenors 100%, basses -.

The choir spends an hour on Mischief at the Far Meadow. Hours left: 1.
Known: sopranos 97%, altos 81%, tenors 100%, basses -.

The choir spends an hour on Psalm of the Marsh. Hours left: 0.
Known: sopranos 97%, altos 81%, tenors 100%, basses -.

THE GAZETTE on the Midsummer Fair (Year 9, summer)

Mischief at the Far Meadow: singing 49, appeal 56, score 27
  Opening (53): Heavy going. The sopranos made light of their wide leaps.
    Everyone held their own line. Seth, Kofi, Piet, Uri, Dev, Nell and Jonah had
    to jump an octave to stay in range. The bass line was missing.
  Verse (49): The seams showed. 2 of the 6 altos got through their high notes.
    Kofi carried Jonah. Seth, Bea, Kofi, Piet, Uri, Dev, Suki and Jonah had to
    jump an octave to stay in range. The bass line was missing.
  Bridge (46): A tangle. The tenors came through their high notes. Kofi
    steadied Jonah. Jonah left gaps where the notes were out of reach. Seth,
    Kofi, Piet, Uri and Dev had to jump an octave to stay in range. The bass
    line was missing.
  Finale (49): Parents studied their shoes. Kofi led Jonah. Jonah left gaps
    where the notes were out of reach. Seth, Kofi, Piet, Uri and Dev had to jump
    an octave to stay in range. The bass line was missing.

Psalm of the Marsh: singing 52, appeal 64, score 33
  Opening (50): The seams showed. Kofi carried Jonah. Seth, Kofi, Piet, Uri,
    Dev and Jonah had to jump an octave to stay in range. The bass line was
    missing.
  Verse (50): A tangle. The sopranos came through their wide leaps. Kofi
    steadied Jonah. Seth, Kofi, Piet, Uri, Dev and Jonah had to jump an octave
    to stay in range. The bass line was missing.
  Bridge (53): Parents studied their shoes. The tenors made light of their low
    notes. Kofi led Jonah. Seth, Kofi, Uri and Jonah had to jump an octave to
    stay in range. The bass line was missing.
  Finale (55): Brave, if blurred. The altos cleared their low notes. Kofi
    carried Jonah. Seth, Kofi, Uri and Jonah had to jump an octave to stay in
    range. The bass line was missing.

* The refreshments were excellent. Score: 26.

OVER THE HOLIDAYS
- Dev graduates, with a card that everyone has signed.
- Piet graduates a star, and leaves a hole that everyone will hear.
- Kofi graduates a star, and leaves a hole that everyone will hear.
- Dot graduates a star, and leaves a hole that everyone will hear.
- Seth graduates a star, and leaves a hole that everyone will hear.
- Jonah's voice has dropped again, and now spans C#3-D4. Jonah is still with the
  altos, but tenor would fit better.
- Nell's voice has turned breathy for a term, and now spans C4-C#5.
- Felix's voice is starting to break, and now spans Ab3-B4.
- This is Uri's last year.
- Yusuf, 12, joins the sopranos: a steady learner, with strength 40.
- Thea, 13, joins the sopranos: a slow learner, with strength 40.
- Musa, 12, joins the altos: a steady learner, with strength 43.
- Ada, 10, joins the altos: a slow learner, with strength 37.
- Idris, 9, joins the sopranos: a quick learner, with strength 26.
- New in the library: Letter from the North Gate (36), tender, grade 4.

== Year 10, autumn (concert 28 of 30) ==
The choir sings at Lantern Night, which calls for tender songs.
Next term: the Town Wedding (joyful).
Singers: 14. Reputation: 26. Rehearsal hours left: 6.
Program: not chosen yet.
Cup: Silver, test piece 36, 225 to beat. Not entered.

Program: Nightfall on the Orchard (4) and Jig on the Marsh (8).

The choir spends an hour on Nightfall on the Orchard. Hours left: 5.
Known: sopranos 44%, altos 51%, tenors 100%, basses -.

The choir spends an hour on Jig on the Marsh. Hours left: 4.
Known: sopranos 44%, altos 51%, tenors 100%, basses -.

The choir spends an hour on Nightfall on the Orchard. Hours left: 3.
Known: sopranos 56%, altos 60%, tenors 100%, basses -.

The choir spends an hour on Jig on the Marsh. Hours left: 2.
Known: sopranos 56%, altos 60%, tenors 100%, basses -.

The choir spends an hour on Nightfall on the Orchard. Hours left: 1.
Known: sopranos 69%, altos 68%, tenors 100%, basses -.

The choir spends an hour on Jig on the Marsh. Hours left: 0.
Known: sopranos 69%, altos 68%, tenors 100%, basses -.

THE GAZETTE on Lantern Night (Year 10, autumn)

Nightfall on the Orchard: singing 55, appeal 56, score 30
  Opening (58): A little muddy. Everyone held their own line. Uri and Jonah
    had to jump an octave to stay in range. The bass line was missing.
  Verse (54): A tangle. Everyone held their own line. Uri and Jonah had to
    jump an octave to stay in range. The bass line was missing.
  Bridge (54): Parents studied their shoes. The sopranos made light of their
    low notes. The altos made light of their wide leaps. Bea led Jonah; Suki led
    Musa and Ada; Zoe led Idris. Felix and Jonah had to jump an octave to stay
    in range. The bass line was missing.
  Finale (56): Brave, if blurred. The tenors cleared their chromatic slide.
    Everyone held their own line. Jonah had to jump an octave to stay in range.
    The bass line was missing.

Jig on the Marsh: singing 52, appeal 64, score 33
  Opening (51): A tangle. The altos came through their quick run. Bea steadied
    Fern and Jonah; Suki steadied Musa and Ada; Zoe steadied Idris. Uri, Fern,
    Jonah and Ada had to jump an octave to stay in range. The bass line was
    missing.
  Verse (53): Parents studied their shoes. Bea led Jonah; Zoe led Idris. Uri
    and Jonah had to jump an octave to stay in range. The bass line was missing.
  Bridge (55): Brave, if blurred. Bea carried Jonah; Zoe carried Idris. Uri,
    Nell and Jonah had to jump an octave to stay in range. The bass line was
    missing.
  Finale (51): The seams showed. 4 of the 6 sopranos got through their high
    notes. The tenors came through their high notes. Bea steadied Jonah; Nell
    steadied Thea; Zoe steadied Yusuf and Idris. Uri, Nell and Jonah had to jump
    an octave to stay in range. The bass line was missing.

* The refreshments were excellent. Score: 27.

OVER THE HOLIDAYS
- Yusuf's voice is starting to break, and now spans G3-Bb4. Yusuf is still with
  the sopranos, but alto would fit better.
- Jonah's voice has settled as bass, and now spans F#2-Eb4. Jonah is still with
  the altos, but bass would fit better.
- Nell's voice has settled as soprano, and now spans B3-A5.
- Felix's voice is cracking badly, and now spans F#3-E4. Felix is still with the
  altos, but tenor would fit better.
- Suki has become a star.
- New in the library: Bells over the Orchard (37), joyful, grade 3.

== Year 10, spring (concert 29 of 30) ==
The choir sings at the Town Wedding, which calls for joyful songs.
Next term: the Leavers' Evening (tender).
Singers: 14. Reputation: 26. Rehearsal hours left: 6.
Program: not chosen yet.
Cup: Silver, test piece 36, 225 to beat. Not entered.

Program: Bells over the North Gate (5) and Letter from the Millpond (1).

The choir spends an hour on Bells over the North Gate. Hours left: 5.
Known: sopranos 44%, altos 64%, tenors 100%, basses -.

The choir spends an hour on Letter from the Millpond. Hours left: 4.
Known: sopranos 44%, altos 64%, tenors 100%, basses -.

The choir spends an hour on Bells over the North Gate. Hours left: 3.
Known: sopranos 56%, altos 72%, tenors 100%, basses -.

The choir spends an hour on Letter from the Millpond. Hours left: 2.
Known: sopranos 56%, altos 72%, tenors 100%, basses -.

The choir spends an hour on Bells over the North Gate. Hours left: 1.
Known: sopranos 69%, altos 81%, tenors 100%, basses -.

The choir spends an hour on Letter from the Millpond. Hours left: 0.
Known: sopranos 69%, altos 81%, tenors 100%, basses -.

THE GAZETTE on the Town Wedding (Year 10, spring)

Bells over the North Gate: singing 53, appeal 76, score 40
  Opening (52): A tangle. The sopranos came through their chromatic slide.
    Suki steadied Ada; Nell steadied Thea; Zoe steadied Yusuf and Idris. Felix
    left gaps where the notes were out of reach. Uri, Jonah and Yusuf had to
    jump an octave to stay in range. The bass line was missing.
  Verse (54): Parents studied their shoes. Everyone held their own line. Felix
    left gaps where the notes were out of reach. Uri and Jonah had to jump an
    octave to stay in range. The bass line was missing.
  Bridge (54): Heavy going. Everyone held their own line. Felix left gaps
    where the notes were out of reach. Uri and Jonah had to jump an octave to
    stay in range. The bass line was missing.
  Finale (52): The seams showed. 5 of the 7 altos got through their high
    notes. The tenors came through their off-beat entry. Suki steadied Musa and
    Ada; Zoe steadied Yusuf and Idris. Felix and Jonah had to jump an octave to
    stay in range. The bass line was missing.

Letter from the Millpond: singing 56, appeal 56, score 31
  Opening (58): It held, just. Everyone held their own line. Uri had to jump
    an octave to stay in range. The bass line was missing.
  Verse (57): Brave, if blurred. Everyone held their own line. Uri and Yusuf
    had to jump an octave to stay in range. The bass line was missing.
  Bridge (55): A little muddy. The sopranos came through their off-beat entry.
    The tenors came through their low notes. Zoe steadied Yusuf and Idris. Uri,
    Jonah and Yusuf had to jump an octave to stay in range. The bass line was
    missing.
  Finale (54): A tangle. The altos made light of their chromatic slide. Suki
    led Musa and Ada. Felix left gaps where the notes were out of reach. Uri,
    Jonah and Yusuf had to jump an octave to stay in range. The bass line was
    missing.

* The refreshments were excellent. Score: 30.

OVER THE HOLIDAYS
- Yusuf's voice is cracking badly, and now spans F3-Eb4. Yusuf is still with the
  sopranos, but tenor would fit better.
- Felix's voice has dropped again, and now spans C#3-D4. Felix is still with the
  altos, but tenor would fit better.
- New in the library: Home to the North Gate (38), tender, grade 4.

== Year 10, summer (concert 30 of 30) ==
The choir sings at the Leavers' Evening, which calls for tender songs.
Singers: 14. Reputation: 27. Rehearsal hours left: 6.
Program: not chosen yet.
Cup: Silver, test piece 36, 225 to beat. Entries closed.

Program: Letter from the Old Ferry (6) and Daybreak on the North Gate (2).

The choir spends an hour on Letter from the Old Ferry. Hours left: 5.
Known: sopranos 57%, altos 64%, tenors 100%, basses -.

The choir spends an hour on Daybreak on the North Gate. Hours left: 4.
Known: sopranos 57%, altos 64%, tenors 100%, basses -.

The choir spends an hour on Letter from the Old Ferry. Hours left: 3.
Known: sopranos 65%, altos 72%, tenors 100%, basses -.

The choir spends an hour on Daybreak on the North Gate. Hours left: 2.
Known: sopranos 65%, altos 72%, tenors 100%, basses -.

The choir spends an hour on Letter from the Old Ferry. Hours left: 1.
Known: sopranos 72%, altos 81%, tenors 100%, basses -.

The choir spends an hour on Daybreak on the North Gate. Hours left: 0.
Known: sopranos 72%, altos 81%, tenors 100%, basses -.

THE GAZETTE on the Leavers' Evening (Year 10, summer)

Letter from the Old Ferry: singing 53, appeal 76, score 40
  Opening (54): Parents studied their shoes. The altos made light of their low
    notes. Suki led Ada; Zoe led Yusuf and Idris. Uri, Felix and Yusuf had to
    jump an octave to stay in range. The bass line was missing.
  Verse (50): Heavy going. 4 of the 6 sopranos got through their high notes.
    Nell carried Thea; Zoe carried Yusuf and Idris. Uri, Felix, Jonah and Yusuf
    had to jump an octave to stay in range. The bass line was missing.
  Bridge (54): The seams showed. The tenors came through their quick run. Zoe
    steadied Yusuf and Idris. Uri, Felix, Jonah and Yusuf had to jump an octave
    to stay in range. The bass line was missing.
  Finale (56): Frayed at the edges. Zoe led Yusuf. Uri, Felix, Jonah and Yusuf
    had to jump an octave to stay in range. The bass line was missing.

Daybreak on the North Gate: singing 53, appeal 56, score 29
  Opening (56): Brave, if blurred. Zoe carried Yusuf. Yusuf left gaps where
    the notes were out of reach. Felix and Jonah had to jump an octave to stay
    in range. The bass line was missing.
  Verse (53): The seams showed. The sopranos came through their wide leaps.
    The altos came through their off-beat entry. Zoe steadied Yusuf and Idris.
    Yusuf left gaps where the notes were out of reach. Uri, Felix and Jonah had
    to jump an octave to stay in range. The bass line was missing.
  Bridge (52): A tangle. Zoe led Yusuf. Uri, Felix, Jonah and Yusuf had to
    jump an octave to stay in range. The bass line was missing.
  Finale (54): Parents studied their shoes. The tenors cleared their wide
    leaps. Zoe carried Yusuf. Yusuf left gaps where the notes were out of reach.
    Felix and Jonah had to jump an octave to stay in range. The bass line was
    missing.

* The refreshments were excellent. Score: 29.

TEN YEARS ON
Year 1, autumn   songs 1 2       32 ##########
Year 1, spring   songs 2 3       20 ######
Year 1, summer   songs 1 9       51 #################
Year 2, autumn   songs 4 8       43 ##############
Year 2, spring   songs 5 1       34 ###########
Year 2, summer   songs 6 2       48 ################
Year 3, autumn   songs 7 3       51 #################
Year 3, spring   songs 8 4       52 #################
Year 3, summer   songs 1 5       55 ##################
Year 4, autumn   songs 2 6       21 #######
Year 4, spring   songs 3 7       18 ######
Year 4, summer   songs 4 8       18 ######
Year 5, autumn   songs 5 1       20 ######
Year 5, spring   songs 6 2       17 #####
Year 5, summer   songs 7 3       17 #####
Year 6, autumn   songs 8 4       18 ######
Year 6, spring   songs 1 5       17 #####
Year 6, summer   songs 2 6       19 ######
Year 7, autumn   songs 3 7       19 ######
Year 7, spring   songs 4 8       18 ######
Year 7, summer   songs 5 1       27 #########
Year 8, autumn   songs 6 2       26 ########
Year 8, spring   songs 7 3       27 #########
Year 8, summer   songs 8 4       27 #########
Year 9, autumn   songs 1 5       27 #########
Year 9, spring   songs 2 6       27 #########
Year 9, summer   songs 3 7       26 ########
Year 10, autumn  songs 4 8       27 #########
Year 10, spring  songs 5 1       30 ##########
Year 10, summer  songs 6 2       29 #########

34 children sang for you: 20 graduated, 0 gave up, and 14 are still in the rows.
The town still talks of Ines, Luca, Piet, Kofi, Dot and Seth. Your finest night
was the Midsummer Fair (Year 3, summer), which scored 55.

Average 28, plus 1 for cups.
Final score: 29. The committee has already advertised the post.

