THE CHANGING VOICES (seed 1)

You have the town's youth choir for 10 years, with a concert every term and
never enough rehearsal. Voices will break, stars will leave, and anyone who's
unsure of a line will sing whatever they hear beside them. Type help for the
commands, or rules for how it all works.

== Year 1, autumn (concert 1 of 30) ==
The choir sings at Lantern Night, which calls for tender songs.
Next term: the Town Wedding (joyful).
Singers: 14. Reputation: 30. Rehearsal hours left: 6.
Program: not chosen yet.
Cup: Bronze, test piece 9, 210 to beat. Not entered.

   1         2         3         4         5         6         7
C  Luca      .         .         Rory      .         .         .
   S 53                          A 46
B  Juno      Seth      Kit       Willa     .         Hugo      Tomas
   S 59      S 33      A 34      A 52                T 54      B 57
A  Ines*     Esme      Imogen    Lotte     .         Ivo       Wilf
   S 91      S 42      A 34      A 57                T 67      B 75
   (row A is the front; under each name are the section and the strength)

Everyone's place is chalked.

   1         2         3         4         5         6         7
C  Luca      .         .         Rory      .         .         .
   S 53                          A 46
B  Juno      Seth      .         Willa     .         Hugo      Tomas
   S 59      S 33                A 52                T 54      B 57
A  Ines*     Esme      Imogen    Lotte     Kit       Ivo       Wilf
   S 91      S 42      A 34      A 57      A 34      T 67      B 75
   (row A is the front; under each name are the section and the strength)

Program: Letter from the Millpond (1) and Letter from the Old Ferry (6).

THE GAZETTE on Lantern Night (Year 1, autumn)

Letter from the Millpond: singing 56, appeal 68, score 38
  Opening (73): Frayed at the edges. 1 of the 2 basses got through their quick
    run. Ines carried Esme; Lotte carried Imogen; Juno carried Luca and Seth;
    Rory carried Willa. Kit followed Ivo onto the tenor line. Tomas followed
    Hugo onto the tenor line.
  Verse (83): Handsomely sung. Ines steadied Esme; Lotte steadied Imogen; Juno
    steadied Seth; Willa steadied Rory. Kit drifted after Ivo onto the tenor
    line.
  Bridge (40): Heavy going. 4 of the 5 sopranos got through their off-beat
    entry. The tenors were undone by their low notes. Ines led Juno, Esme and
    Seth; Lotte led Imogen and Kit; Willa led Rory. Ivo went with Wilf onto the
    bass line. Hugo went with Tomas onto the bass line. With nobody to follow,
    Luca could only mouth the words. The tenor line was missing.
  Finale (30): The seams showed. The altos foundered on their chromatic slide.
    Ines carried Esme; Juno carried Seth. Kit slid after Ivo onto the tenor
    line. Hugo slid after Tomas onto the bass line. With nobody to follow,
    Lotte, Willa, Rory and Imogen fell silent. Kit had to jump an octave to stay
    in range. The alto line was missing.

Letter from the Old Ferry: singing 37, appeal 76, score 28
  Opening (26): An ordeal for everyone. The altos came to grief on their low
    notes. Ines steadied Juno, Esme and Seth. Kit drifted after Ivo onto the
    tenor line. Hugo drifted after Tomas onto the bass line. With nobody to
    follow, Lotte, Willa, Rory, Luca and Imogen lost the thread. Kit had to jump
    an octave to stay in range. The alto line was missing.
  Verse (70): Brave, if blurred. 4 of the 5 sopranos got through their high
    notes. Ines led Juno, Esme and Seth; Wilf led Tomas; Lotte led Willa and
    Imogen; Ivo led Hugo. Kit went with Ivo onto the tenor line. With nobody to
    follow, Rory and Luca could only mouth the words.
  Bridge (41): The seams showed. The tenors foundered on their quick run. Ines
    carried Esme; Wilf carried Tomas; Juno carried Luca and Seth; Willa carried
    Lotte, Rory, Imogen and Kit. Ivo and Hugo slid after Wilf onto the bass
    line. The tenor line was missing.
  Finale (13): It fell apart. The basses came to grief on their chromatic
    slide. Ines steadied Juno, Esme and Seth. Wilf and Kit followed Ivo onto the
    tenor line. Tomas followed Hugo onto the tenor line. With nobody to follow,
    Lotte, Willa, Rory, Luca and Imogen lost the thread. The alto and bass lines
    were missing.

* The refreshments were excellent. Score: 29.

OVER THE HOLIDAYS
- New in the library: Daybreak on the Salt Road (10), joyful, grade 2.

== Year 1, spring (concert 2 of 30) ==
The choir sings at the Town Wedding, which calls for joyful songs.
Next term: the Leavers' Evening (tender).
Singers: 14. Reputation: 30. Rehearsal hours left: 6.
Program: not chosen yet.
Cup: Bronze, test piece 9, 210 to beat. Not entered.

   1         2         3         4         5         6         7
C  Luca      .         .         Rory      .         .         .
   S 54                          A 46
B  Juno      Seth      Kit       Willa     .         Hugo      Tomas
   S 60      S 34      A 32      A 53                T 55      B 58
A  Ines*     Esme      Imogen    Lotte     .         Ivo       Wilf
   S 93      S 43      A 33      A 57                T 68      B 78
   (row A is the front; under each name are the section and the strength)

Letter from the Millpond: singing 72, appeal 29, score 20
               opening 84  verse 93  bridge 76   finale 37
  A2 S Esme    <Ines       <Ines     <Ines       <Ines
  A3 A Imogen  <Lotte      <Lotte    <Lotte      LOST
  A4 A Lotte   ok?         ok?       ok?         LOST
  A6 T Ivo     ok          ok        ok?         ok
  A7 B Wilf    ok?         ok        ok          ok
  B1 S Juno    ok          ok        <Ines       ok
  B2 S Seth    <Juno       <Juno     <Ines       <Juno
  B3 A Kit     <Willa      <Willa    <Willa      LOST
  B4 A Willa   ok?         ok?       ok?         LOST
  B6 T Hugo    ok?         ok?       BASS<Tomas  ok?
  B7 B Tomas   TENOR<Hugo  ok?       ok?         ok?
  C1 S Luca    ok?         ok?       LOST        ok?
  C4 A Rory    <Willa      <Willa    <Willa      LOST
  alto line    ok          ok        ok          MISSING

ok? = nerves could tip them   <Ada = copies Ada   ALTO = pulled onto that line
~ = some of the notes are out of their range

