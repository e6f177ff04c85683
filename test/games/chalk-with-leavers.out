THE CHANGING VOICES (seed 1)

You have the town's youth choir for 10 years, with a concert every term and
never enough rehearsal. Voices will break, stars will leave, and anyone who's
unsure of a line will sing whatever they hear beside them. Type help for the
commands, or rules for how it all works.

== Year 1, autumn (concert 1 of 30) ==
The choir sings at Lantern Night, which calls for tender songs.
Next term: the Town Wedding (joyful).
Singers: 14. Reputation: 30. Rehearsal hours left: 6.
Program: not chosen yet.
Cup: Bronze, test piece 9, 210 to beat. Not entered.

Everyone's place is chalked.

   1         2         3         4         5         6         7
C  Luca      .         .         Rory      .         .         .
   S 53                          A 46
B  Esme      Seth      .         Willa     .         Hugo      Tomas
   S 42      S 33                A 52                T 54      B 57
A  Ines*     Juno      Imogen    Lotte     Kit       Ivo       Wilf
   S 91      S 59      A 34      A 57      A 34      T 67      B 75
   (row A is the front; under each name are the section and the strength)

Program: Letter from the Millpond (1) and Daybreak on the North Gate (2).

THE GAZETTE on Lantern Night (Year 1, autumn)

Letter from the Millpond: singing 51, appeal 68, score 34
  Opening (61): Frayed at the edges. 1 of the 2 basses got through their quick
    run. Ines carried Esme; Juno carried Seth; Rory carried Willa. Kit followed
    Ivo onto the tenor line. Tomas followed Hugo onto the tenor line. Imogen
    followed Juno onto the soprano line. With nobody to follow, Luca fell
    silent.
  Verse (74): It held, just. Willa steadied Rory; Luca steadied Esme and Seth.
    Kit drifted after Ivo onto the tenor line. Imogen drifted after Juno onto
    the soprano line.
  Bridge (40): Heavy going. 4 of the 5 sopranos got through their off-beat
    entry. The tenors were undone by their low notes. Ines led Juno, Esme and
    Seth; Lotte led Imogen and Kit; Willa led Rory. Ivo went with Wilf onto the
    bass line. Hugo went with Tomas onto the bass line. With nobody to follow,
    Luca could only mouth the words. The tenor line was missing.
  Finale (29): Best forgotten. The altos foundered on their chromatic slide.
    Luca carried Esme and Seth. Kit slid after Ivo onto the tenor line. Hugo
    slid after Tomas onto the bass line. Imogen slid after Juno onto the soprano
    line. With nobody to follow, Lotte, Willa and Rory fell silent. Kit had to
    jump an octave to stay in range. The alto line was missing.

Daybreak on the North Gate: singing 60, appeal 56, score 33
  Opening (74): It held, just. Willa steadied Rory; Luca steadied Esme and
    Seth. Kit drifted after Ivo onto the tenor line. Imogen drifted after Juno
    onto the soprano line.
  Verse (73): Brave, if blurred. 4 of the 5 sopranos got through their wide
    leaps. 3 of the 5 altos got through their off-beat entry. Ines led Juno,
    Esme and Seth; Lotte led Willa and Imogen. Kit went with Ivo onto the tenor
    line. With nobody to follow, Rory and Luca could only mouth the words.
  Bridge (75): Heads nodded along. Luca carried Esme and Seth. Kit slid after
    Ivo onto the tenor line. Imogen slid after Juno onto the soprano line.
  Finale (21): It fell apart. The tenors came to grief on their wide leaps.
    The basses came to grief on their wide leaps. Lotte steadied Kit; Rory
    steadied Willa; Luca steadied Esme and Seth. Imogen followed Juno onto the
    soprano line. With nobody to follow, Wilf, Ivo, Tomas and Hugo lost the
    thread. The tenor and bass lines were missing.

* The refreshments were excellent. Score: 29.

OVER THE HOLIDAYS
- New in the library: Daybreak on the Salt Road (10), joyful, grade 2.

== Year 1, spring (concert 2 of 30) ==
The choir sings at the Town Wedding, which calls for joyful songs.
Next term: the Leavers' Evening (tender).
Singers: 14. Reputation: 30. Rehearsal hours left: 6.
Program: not chosen yet.
Cup: Bronze, test piece 9, 210 to beat. Not entered.

Program: Daybreak on the North Gate (2) and Mischief at the Far Meadow (3).

THE GAZETTE on the Town Wedding (Year 1, spring)

Daybreak on the North Gate: singing 49, appeal 41, score 20
  Opening (61): It held, just. Lotte steadied Willa; Luca steadied Esme and
    Seth. Kit drifted after Ivo onto the tenor line. Hugo drifted after Tomas
    onto the bass line. Imogen drifted after Juno onto the soprano line. With
    nobody to follow, Rory lost the thread.
  Verse (31): Heavy going. 4 of the 5 sopranos got through their wide leaps.
    The altos were undone by their off-beat entry. Ines led Juno, Esme and Seth.
    Kit went with Ivo onto the tenor line. With nobody to follow, Lotte, Willa,
    Rory, Luca and Imogen could only mouth the words. The alto line was missing.
  Bridge (74): A little muddy. Willa carried Rory; Luca carried Esme and Seth.
    Kit slid after Ivo onto the tenor line. Imogen slid after Juno onto the
    soprano line.
  Finale (33): A tangle. The tenors came through their wide leaps. The basses
    came to grief on their wide leaps. Ivo steadied Hugo; Luca steadied Esme and
    Seth. Wilf, Tomas and Kit followed Ivo onto the tenor line. Imogen followed
    Juno onto the soprano line. Wilf, Tomas and Kit had to jump an octave to
    stay in range. The bass line was missing.

Mischief at the Far Meadow: singing 43, appeal 56, score 24
  Opening (77): A pleasure to hear. 4 of the 5 sopranos got through their wide
    leaps. Ines led Juno, Esme and Seth; Lotte led Imogen; Willa led Rory. Kit
    went with Ivo onto the tenor line. With nobody to follow, Luca could only
    mouth the words. Esme, Kit and Seth had to jump an octave to stay in range.
  Verse (26): Best forgotten. The altos foundered on their high notes. Ines
    carried Esme; Juno carried Seth. Kit slid after Ivo onto the tenor line.
    Hugo slid after Tomas onto the bass line. Imogen slid after Juno onto the
    soprano line. With nobody to follow, Lotte, Willa, Rory and Luca fell
    silent. Kit had to jump an octave to stay in range. The alto line was
    missing.
  Bridge (38): A tangle. The tenors came to grief on their high notes. Willa
    steadied Lotte, Rory and Kit; Esme steadied Seth. Ivo followed Wilf onto the
    bass line. Hugo followed Tomas onto the bass line. Imogen followed Juno onto
    the soprano line. Imogen had to jump an octave to stay in range. The tenor
    line was missing.
  Finale (32): Parents studied their shoes. The basses were undone by their
    quick run. Rory led Willa; Luca led Esme and Seth. Wilf and Kit drifted
    after Ivo onto the tenor line. Tomas drifted after Hugo onto the tenor line.
    Imogen drifted after Juno onto the soprano line. Kit had to jump an octave
    to stay in range. The bass line was missing.

* The refreshments were excellent. Score: 19.

OVER THE HOLIDAYS
- Rory's voice is starting to break, and now spans A3-C5.
- New in the library: Moon over the Orchard (11), tender, grade 2.

== Year 1, summer (concert 3 of 30) ==
The choir sings at the Leavers' Evening, which calls for tender songs.
Next term: the Harvest Supper (joyful).
Singers: 14. Reputation: 27. Rehearsal hours left: 6.
Program: not chosen yet.
Cup: Bronze, test piece 9, 210 to beat. Entries closed.

Program: Mischief at the Far Meadow (3) and Nightfall on the Orchard (4).

THE GAZETTE on the Leavers' Evening (Year 1, summer)

Mischief at the Far Meadow: singing 60, appeal 29, score 17
  Opening (77): A pleasure to hear. 4 of the 5 sopranos got through their wide
    leaps. Ines led Juno, Esme and Seth; Lotte led Imogen; Willa led Rory. Kit
    went with Ivo onto the tenor line. With nobody to follow, Luca could only
    mouth the words. Esme, Kit and Seth had to jump an octave to stay in range.
  Verse (34): The seams showed. The altos foundered on their high notes. Luca
    carried Esme and Seth. Kit slid after Ivo onto the tenor line. Imogen slid
    after Juno onto the soprano line. With nobody to follow, Lotte, Willa and
    Rory fell silent. Kit had to jump an octave to stay in range. The alto line
    was missing.
  Bridge (66): Frayed at the edges. 1 of the 2 tenors got through their high
    notes. Willa steadied Rory; Luca steadied Esme and Seth. Kit followed Ivo
    onto the tenor line. Hugo followed Tomas onto the bass line. Imogen followed
    Juno onto the soprano line. Imogen had to jump an octave to stay in range.
  Finale (66): It held, just. 1 of the 2 basses got through their quick run.
    Willa led Rory; Luca led Esme and Seth. Kit drifted after Ivo onto the tenor
    line. Tomas drifted after Hugo onto the tenor line. Imogen drifted after
    Juno onto the soprano line. Kit had to jump an octave to stay in range.

Nightfall on the Orchard: singing 51, appeal 56, score 28
  Opening (62): A little muddy. Lotte carried Willa; Luca carried Esme and
    Seth. Kit slid after Ivo onto the tenor line. Hugo slid after Tomas onto the
    bass line. Imogen slid after Juno onto the soprano line. With nobody to
    follow, Rory fell silent. Hugo and Kit had to jump an octave to stay in
    range.
  Verse (74): Frayed at the edges. The basses came through their low notes.
    Willa steadied Rory; Luca steadied Esme and Seth. Kit followed Ivo onto the
    tenor line. Imogen followed Juno onto the soprano line.
  Bridge (32): Parents studied their shoes. 4 of the 5 sopranos got through
    their low notes. The altos were undone by their wide leaps. Ines led Juno,
    Esme and Seth. Kit drifted after Ivo onto the tenor line. With nobody to
    follow, Lotte, Willa, Rory, Luca and Imogen could only mouth the words. Kit
    had to jump an octave to stay in range. The alto line was missing.
  Finale (38): Heavy going. The tenors foundered on their chromatic slide.
    Lotte carried Kit; Willa carried Rory; Luca carried Esme and Seth. Ivo went
    with Wilf onto the bass line. Hugo went with Tomas onto the bass line.
    Imogen went with Juno onto the soprano line. The tenor line was missing.

* The refreshments were excellent. Score: 19.

OVER THE HOLIDAYS
- Wilf graduates, with a card that everyone has signed.
- Ines graduates a star, and leaves a hole that everyone will hear.
- Luca's voice is starting to break, and now spans A3-C5. Luca is still with the
  sopranos, but alto would fit better.
- Rory's voice is cracking badly, and now spans G3-F4. Rory is still with the
  altos, but tenor would fit better.
- Kit is losing heart, and needs a lesson or a good neighbor.
- This is Ivo's last year.
- This is Lotte's last year.
- Mabel, 12, joins the sopranos: a steady learner, with strength 46.
- Dot, 10, joins the sopranos: a natural, with strength 38.
- New in the library: Hurrah for the Old Ferry (12), joyful, grade 2.

== Year 2, autumn (concert 4 of 30) ==
The choir sings at the Harvest Supper, which calls for joyful songs.
Next term: the Abbey Vigil (solemn).
Singers: 14. Reputation: 25. Rehearsal hours left: 6.
Program: not chosen yet.
Cup: Bronze, test piece 12, 210 to beat. Not entered.

   1         2         3         4         5         6         7
C  Luca      Dot       .         Rory      .         .         .
   S 64      S 38                A 43
B  Esme      Seth      .         Willa     .         Hugo      Tomas
   S 45      S 37                A 59                T 62      B 62
A  Mabel     Juno      Imogen    Lotte     Kit       Ivo       .
   S 46      S 66      A 26      A 61      A 29      T 73
   (row A is the front; under each name are the section and the strength)

   1         2         3         4         5         6         7
C  Luca      Dot       .         Rory      .         .         .
   S 64      S 38                A 43
B  Juno      Seth      .         Willa     .         Hugo      Tomas
   S 66      S 37                A 59                T 62      B 62
A  Mabel     Esme      Imogen    Lotte     Kit       Ivo       .
   S 46      S 45      A 26      A 61      A 29      T 73
   (row A is the front; under each name are the section and the strength)

