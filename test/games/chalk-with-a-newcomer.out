THE CHANGING VOICES (seed 1)

You have the town's youth choir for 10 years, with a concert every term and
never enough rehearsal. Voices will break, stars will leave, and anyone who's
unsure of a line will sing whatever they hear beside them. Type help for the
commands, or rules for how it all works.

== Year 1, autumn (concert 1 of 30) ==
The choir sings at Lantern Night, which calls for tender songs.
Next term: the Town Wedding (joyful).
Singers: 14. Reputation: 30. Rehearsal hours left: 6.
Program: not chosen yet.
Cup: Bronze, test piece 9, 210 to beat. Not entered.

Everyone's place is chalked.

   1         2         3         4         5         6         7
C  Luca      .         .         Rory      .         .         Juno
   S 53                          A 46                          S 59
B  .         Seth      .         Willa     .         Hugo      Tomas
             S 33                A 52                T 54      B 57
A  Ines*     Esme      Imogen    Lotte     Kit       Ivo       Wilf
   S 91      S 42      A 34      A 57      A 34      T 67      B 75
   (row A is the front; under each name are the section and the strength)

Program: Letter from the Millpond (1) and Daybreak on the North Gate (2).

THE GAZETTE on Lantern Night (Year 1, autumn)

Letter from the Millpond: singing 54, appeal 68, score 36
  Opening (70): Frayed at the edges. 1 of the 2 basses got through their quick
    run. Ines carried Esme and Seth; Lotte carried Imogen; Rory carried Willa.
    Kit followed Ivo onto the tenor line. Tomas followed Juno onto the soprano
    line. With nobody to follow, Luca fell silent. Tomas had to jump an octave
    to stay in range.
  Verse (83): Handsomely sung. Ines steadied Esme; Lotte steadied Imogen;
    Willa steadied Rory; Luca steadied Seth. Kit drifted after Ivo onto the
    tenor line.
  Bridge (37): Heavy going. 3 of the 5 sopranos got through their off-beat
    entry. The tenors were undone by their low notes. Ines led Esme and Seth;
    Lotte led Imogen and Kit; Willa led Rory. Ivo went with Wilf onto the bass
    line. Hugo and Juno went with Tomas onto the bass line. With nobody to
    follow, Luca could only mouth the words. Juno had to jump an octave to stay
    in range. The tenor line was missing.
  Finale (29): Best forgotten. The altos foundered on their chromatic slide.
    Ines carried Esme; Luca carried Seth. Kit slid after Ivo onto the tenor
    line. Hugo slid after Tomas onto the bass line. With nobody to follow,
    Lotte, Willa, Rory and Imogen fell silent. Kit had to jump an octave to stay
    in range. The alto line was missing.

Daybreak on the North Gate: singing 64, appeal 56, score 35
  Opening (83): Handsomely sung. Ines steadied Esme; Lotte steadied Imogen;
    Willa steadied Rory; Luca steadied Seth. Kit drifted after Ivo onto the
    tenor line.
  Verse (68): Brave, if blurred. 3 of the 5 sopranos got through their wide
    leaps. 3 of the 5 altos got through their off-beat entry. Ines led Esme and
    Seth; Lotte led Willa and Imogen. Kit went with Ivo onto the tenor line.
    Juno went with Tomas onto the bass line. With nobody to follow, Rory and
    Luca could only mouth the words. Juno had to jump an octave to stay in
    range.
  Bridge (83): Heads nodded along. Ines carried Esme; Lotte carried Imogen;
    Luca carried Seth. Kit slid after Ivo onto the tenor line.
  Finale (23): It fell apart. The tenors came to grief on their wide leaps.
    The basses came to grief on their wide leaps. Ines steadied Esme; Lotte
    steadied Imogen and Kit; Rory steadied Willa; Luca steadied Seth. Tomas and
    Hugo followed Juno onto the soprano line. With nobody to follow, Wilf and
    Ivo lost the thread. Tomas had to jump an octave to stay in range. The tenor
    and bass lines were missing.

* The refreshments were excellent. Score: 30.

OVER THE HOLIDAYS
- New in the library: Daybreak on the Salt Road (10), joyful, grade 2.

== Year 1, spring (concert 2 of 30) ==
The choir sings at the Town Wedding, which calls for joyful songs.
Next term: the Leavers' Evening (tender).
Singers: 14. Reputation: 30. Rehearsal hours left: 6.
Program: not chosen yet.
Cup: Bronze, test piece 9, 210 to beat. Not entered.

Program: Letter from the Millpond (1) and Daybreak on the North Gate (2).

THE GAZETTE on the Town Wedding (Year 1, spring)

Letter from the Millpond: singing 52, appeal 29, score 15
  Opening (30): Parents studied their shoes. The basses came to grief on their
    quick run. Ines steadied Esme; Lotte steadied Willa and Imogen; Luca
    steadied Seth. Wilf and Kit drifted after Ivo onto the tenor line. Tomas and
    Hugo drifted after Juno onto the soprano line. With nobody to follow, Rory
    lost the thread. Tomas and Hugo had to jump an octave to stay in range. The
    bass line was missing.
  Verse (80): A pleasure to hear. Lotte led Willa and Imogen; Luca led Seth.
    Kit went with Ivo onto the tenor line. With nobody to follow, Rory could
    only mouth the words.
  Bridge (66): A little muddy. 3 of the 5 sopranos got through their off-beat
    entry. 1 of the 2 tenors got through their low notes. Ines carried Esme and
    Seth; Lotte carried Imogen; Willa carried Rory. Kit slid after Ivo onto the
    tenor line. Hugo and Juno slid after Tomas onto the bass line. With nobody
    to follow, Luca fell silent. Juno and Kit had to jump an octave to stay in
    range.
  Finale (34): A tangle. The altos came to grief on their chromatic slide.
    Ines steadied Esme; Luca steadied Seth. Kit followed Ivo onto the tenor
    line. With nobody to follow, Lotte, Willa, Rory and Imogen lost the thread.
    Kit had to jump an octave to stay in range. The alto line was missing.

Daybreak on the North Gate: singing 49, appeal 41, score 20
  Opening (78): A pleasure to hear. Ines led Esme and Seth; Lotte led Imogen;
    Willa led Rory. Kit went with Ivo onto the tenor line. With nobody to
    follow, Luca could only mouth the words.
  Verse (23): Best forgotten. 3 of the 5 sopranos got through their wide
    leaps. The altos foundered on their off-beat entry. Ines carried Esme and
    Seth. Kit slid after Ivo onto the tenor line. Hugo and Juno slid after Tomas
    onto the bass line. With nobody to follow, Lotte, Willa, Rory, Luca and
    Imogen fell silent. Juno had to jump an octave to stay in range. The alto
    line was missing.
  Bridge (73): Frayed at the edges. Willa steadied Lotte and Rory; Luca
    steadied Seth. Kit followed Ivo onto the tenor line. Imogen followed Esme
    onto the soprano line.
  Finale (23): An ordeal for everyone. The tenors were undone by their wide
    leaps. The basses were undone by their wide leaps. Ines led Esme; Lotte led
    Imogen and Kit; Rory led Willa; Luca led Seth. Tomas and Hugo drifted after
    Juno onto the soprano line. With nobody to follow, Wilf and Ivo could only
    mouth the words. Tomas had to jump an octave to stay in range. The tenor and
    bass lines were missing.

* The refreshments were excellent. Score: 14.

OVER THE HOLIDAYS
- Rory's voice is starting to break, and now spans A3-C5.
- New in the library: Moon over the Orchard (11), tender, grade 2.

== Year 1, summer (concert 3 of 30) ==
The choir sings at the Leavers' Evening, which calls for tender songs.
Next term: the Harvest Supper (joyful).
Singers: 14. Reputation: 26. Rehearsal hours left: 6.
Program: not chosen yet.
Cup: Bronze, test piece 9, 210 to beat. Entries closed.

Program: Letter from the Millpond (1) and Daybreak on the North Gate (2).

THE GAZETTE on the Leavers' Evening (Year 1, summer)

Letter from the Millpond: singing 66, appeal 41, score 27
  Opening (75): A pleasure to hear. 1 of the 2 basses got through their quick
    run. Ines led Esme; Lotte led Imogen; Willa led Rory; Luca led Seth. Kit
    went with Ivo onto the tenor line. Tomas went with Juno onto the soprano
    line. Tomas had to jump an octave to stay in range.
  Verse (78): Heads nodded along. Ines carried Esme; Lotte carried Willa and
    Imogen; Luca carried Seth. Kit slid after Ivo onto the tenor line. With
    nobody to follow, Rory fell silent.
  Bridge (78): Warm and sure. 4 of the 5 sopranos got through their off-beat
    entry. The tenors came through their low notes. Ines steadied Esme; Lotte
    steadied Imogen; Willa steadied Rory; Luca steadied Seth. Kit followed Ivo
    onto the tenor line. Juno followed Tomas onto the bass line. Juno and Kit
    had to jump an octave to stay in range.
  Finale (34): Parents studied their shoes. The altos were undone by their
    chromatic slide. Ines led Esme; Luca led Seth. Kit drifted after Ivo onto
    the tenor line. With nobody to follow, Lotte, Willa, Rory and Imogen could
    only mouth the words. Kit had to jump an octave to stay in range. The alto
    line was missing.

Daybreak on the North Gate: singing 64, appeal 29, score 18
  Opening (69): A little muddy. Ines carried Esme; Lotte carried Willa and
    Imogen; Luca carried Seth. Kit slid after Ivo onto the tenor line. Hugo slid
    after Tomas onto the bass line. With nobody to follow, Rory fell silent.
  Verse (68): Frayed at the edges. 3 of the 5 sopranos got through their wide
    leaps. 3 of the 5 altos got through their off-beat entry. Ines steadied Esme
    and Seth; Lotte steadied Willa and Imogen. Kit followed Ivo onto the tenor
    line. Juno followed Tomas onto the bass line. With nobody to follow, Rory
    and Luca lost the thread. Juno had to jump an octave to stay in range.
  Bridge (80): Handsomely sung. Lotte led Willa and Imogen; Luca led Seth. Kit
    drifted after Ivo onto the tenor line. With nobody to follow, Rory could
    only mouth the words.
  Finale (39): Heavy going. The tenors foundered on their wide leaps. 1 of the
    2 basses got through their wide leaps. Ines carried Esme; Lotte carried
    Imogen and Kit; Willa carried Rory; Luca carried Seth. Ivo went with Wilf
    onto the bass line. Tomas and Hugo went with Juno onto the soprano line. Ivo
    and Tomas had to jump an octave to stay in range. The tenor line was
    missing.

* The refreshments were excellent. Score: 19.

OVER THE HOLIDAYS
- Wilf graduates, with a card that everyone has signed.
- Ines graduates a star, and leaves a hole that everyone will hear.
- Luca's voice is starting to break, and now spans A3-C5. Luca is still with the
  sopranos, but alto would fit better.
- Rory's voice is cracking badly, and now spans G3-F4. Rory is still with the
  altos, but tenor would fit better.
- Kit is losing heart, and needs a lesson or a good neighbor.
- This is Ivo's last year.
- This is Lotte's last year.
- Mabel, 12, joins the sopranos: a steady learner, with strength 46.
- Dot, 10, joins the sopranos: a natural, with strength 37.
- New in the library: Hurrah for the Old Ferry (12), joyful, grade 2.

== Year 2, autumn (concert 4 of 30) ==
The choir sings at the Harvest Supper, which calls for joyful songs.
Next term: the Abbey Vigil (solemn).
Singers: 14. Reputation: 24. Rehearsal hours left: 6.
Program: not chosen yet.
Cup: Bronze, test piece 12, 210 to beat. Not entered.

   1         2         3         4         5         6         7
C  Luca      .         .         Rory      .         .         Juno
   S 65                          A 41                          S 64
B  Dot       Seth      .         Willa     .         Hugo      Tomas
   S 37      S 37                A 57                T 63      B 61
A  Mabel     Esme      Imogen    Lotte     Kit       Ivo       .
   S 46      S 45      A 32      A 62      A 29      T 73
   (row A is the front; under each name are the section and the strength)

   1         2         3         4         5         6         7
C  Luca      .         .         Rory      .         .         Dot
   S 65                          A 41                          S 37
B  Juno      Seth      .         Willa     .         Hugo      Tomas
   S 64      S 37                A 57                T 63      B 61
A  Mabel     Esme      Imogen    Lotte     Kit       Ivo       .
   S 46      S 45      A 32      A 62      A 29      T 73
   (row A is the front; under each name are the section and the strength)

