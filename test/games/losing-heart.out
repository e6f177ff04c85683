THE CHANGING VOICES (seed 59)

You have the town's youth choir for 10 years, with a concert every term and
never enough rehearsal. Voices will break, stars will leave, and anyone who's
unsure of a line will sing whatever they hear beside them. Type help for the
commands, or rules for how it all works.

== Year 1, autumn (concert 1 of 30) ==
The choir sings at Lantern Night, which calls for tender songs.
Next term: the Town Wedding (joyful).
Singers: 14. Reputation: 30. Rehearsal hours left: 6.
Program: not chosen yet.
Cup: Bronze, test piece 9, 210 to beat. Not entered.

Program: Daybreak on the Far Meadow (5) and Lanterns on the Millpond (9).

THE GAZETTE on Lantern Night (Year 1, autumn)

Daybreak on the Far Meadow: singing 26, appeal 64, score 16
  Opening (38): A tangle. 4 of the 5 sopranos got through their wide leaps.
    The tenors foundered on their chromatic slide. Juno carried Sadie, Kezia and
    Abe; Thea carried Bronwen, Dot and Tomas. Otto followed Cal onto the bass
    line. Dylan followed Kit onto the bass line. With nobody to follow, Omar and
    Milo fell silent. Otto and Dylan had to jump an octave to stay in range. The
    tenor line was missing.
  Verse (27): An ordeal for everyone. Juno steadied Sadie, Kezia and Abe.
    Tomas drifted after Otto onto the tenor line. Dylan drifted after Kit onto
    the bass line. With nobody to follow, Thea, Bronwen, Omar, Milo and Dot lost
    the thread. Dylan and Tomas had to jump an octave to stay in range. The alto
    line was missing.
  Bridge (13): A shipwreck. The basses were undone by their high notes. Juno
    led Sadie, Kezia and Abe. Cal and Tomas went with Otto onto the tenor line.
    Kit went with Dylan onto the tenor line. With nobody to follow, Thea,
    Bronwen, Omar, Milo and Dot could only mouth the words. Kit had to jump an
    octave to stay in range. The alto and bass lines were missing.
  Finale (26): Best forgotten. The altos foundered on their high notes. Juno
    carried Sadie, Kezia and Abe. Otto slid after Cal onto the bass line. Tomas
    slid after Dylan onto the tenor line. With nobody to follow, Thea, Bronwen,
    Omar, Milo and Dot fell silent. Otto and Tomas had to jump an octave to stay
    in range. The alto line was missing.

Lanterns on the Millpond: singing 9, appeal 84, score 7
  Opening (5): An ordeal for everyone. The altos came to grief on their
    chromatic slide. Juno steadied Sadie, Kezia and Abe. With nobody to follow,
    Cal, Thea, Otto, Kit, Dylan, Bronwen, Omar, Milo, Dot and Tomas lost the
    thread. The alto, tenor and bass lines were missing.
  Verse (21): A shipwreck. Juno led Sadie, Kezia and Abe; Thea led Bronwen,
    Dot and Tomas. With nobody to follow, Cal, Otto, Kit, Dylan, Omar and Milo
    could only mouth the words. The tenor and bass lines were missing.
  Bridge (5): Best forgotten. The basses foundered on their high notes. Juno
    carried Sadie, Kezia and Abe. With nobody to follow, Cal, Thea, Otto, Kit,
    Dylan, Bronwen, Omar, Milo, Dot and Tomas fell silent. The alto, tenor and
    bass lines were missing.
  Finale (5): It fell apart. 4 of the 5 sopranos got through their low notes.
    The tenors came to grief on their wide leaps. Juno steadied Sadie, Kezia and
    Abe. With nobody to follow, Cal, Thea, Otto, Kit, Dylan, Bronwen, Omar,
    Milo, Dot and Tomas lost the thread. The alto, tenor and bass lines were
    missing.

* The refreshments were excellent. Score: 9.

OVER THE HOLIDAYS
- New in the library: Bells over the Millpond (10), joyful, grade 2.

== Year 1, spring (concert 2 of 30) ==
The choir sings at the Town Wedding, which calls for joyful songs.
Next term: the Leavers' Evening (tender).
Singers: 14. Reputation: 25. Rehearsal hours left: 6.
Program: not chosen yet.
Cup: Bronze, test piece 9, 210 to beat. Not entered.

Program: Daybreak on the Far Meadow (5) and Lanterns on the Millpond (9).

THE GAZETTE on the Town Wedding (Year 1, spring)

Daybreak on the Far Meadow: singing 19, appeal 49, score 9
  Opening (38): Parents studied their shoes. 4 of the 5 sopranos got through
    their wide leaps. The tenors came to grief on their chromatic slide. Juno
    steadied Sadie, Kezia and Abe; Thea steadied Bronwen, Dot and Tomas. Otto
    drifted after Cal onto the bass line. Dylan drifted after Kit onto the bass
    line. With nobody to follow, Omar and Milo lost the thread. Otto and Dylan
    had to jump an octave to stay in range. The tenor line was missing.
  Verse (14): A shipwreck. Juno led Sadie, Kezia and Abe; Cal led Kit. Otto
    and Dylan went with Cal onto the bass line. With nobody to follow, Thea,
    Bronwen, Omar, Milo, Dot and Tomas could only mouth the words. Otto and
    Dylan had to jump an octave to stay in range. The alto and tenor lines were
    missing.
  Bridge (12): Best forgotten. The basses foundered on their high notes. Juno
    carried Sadie, Kezia and Abe; Dylan carried Otto. Cal, Kit and Tomas slid
    after Dylan onto the tenor line. With nobody to follow, Thea, Bronwen, Omar,
    Milo and Dot fell silent. Kit had to jump an octave to stay in range. The
    alto and bass lines were missing.
  Finale (14): It fell apart. The altos came to grief on their high notes.
    Juno steadied Sadie, Kezia and Abe; Cal steadied Kit. Otto and Dylan
    followed Cal onto the bass line. With nobody to follow, Thea, Bronwen, Omar,
    Milo, Dot and Tomas lost the thread. Otto and Dylan had to jump an octave to
    stay in range. The alto and tenor lines were missing.

Lanterns on the Millpond: singing 13, appeal 45, score 5
  Opening (13): A shipwreck. The altos were undone by their chromatic slide.
    Juno led Sadie, Kezia and Abe; Cal led Kit. Otto and Dylan went with Cal
    onto the bass line. With nobody to follow, Thea, Bronwen, Omar, Milo, Dot
    and Tomas could only mouth the words. The alto and tenor lines were missing.
  Verse (13): Best forgotten. Juno carried Sadie, Kezia and Abe; Cal carried
    Kit. Otto and Dylan slid after Cal onto the bass line. With nobody to
    follow, Thea, Bronwen, Omar, Milo, Dot and Tomas fell silent. The alto and
    tenor lines were missing.
  Bridge (21): It fell apart. The basses came to grief on their high notes.
    Juno steadied Sadie, Kezia and Abe; Thea steadied Bronwen, Dot and Tomas.
    With nobody to follow, Cal, Otto, Kit, Dylan, Omar and Milo lost the thread.
    The tenor and bass lines were missing.
  Finale (5): An ordeal for everyone. 4 of the 5 sopranos got through their
    low notes. The tenors were undone by their wide leaps. Juno led Sadie, Kezia
    and Abe. With nobody to follow, Cal, Thea, Otto, Kit, Dylan, Bronwen, Omar,
    Milo, Dot and Tomas could only mouth the words. The alto, tenor and bass
    lines were missing.

* The refreshments were excellent. Score: 6.

OVER THE HOLIDAYS
- Milo's voice is starting to break, and now spans A3-C5. Milo is still with the
  sopranos, but alto would fit better.
- Milo is losing heart, and needs a lesson or a good neighbor.
- New in the library: Lanterns on Candle Street (11), tender, grade 3.

== Year 1, summer (concert 3 of 30) ==
The choir sings at the Leavers' Evening, which calls for tender songs.
Next term: the Harvest Supper (joyful).
Singers: 14. Reputation: 20. Rehearsal hours left: 6.
Program: not chosen yet.
Cup: Bronze, test piece 9, 210 to beat. Entries closed.

Milo is 13, and a slow learner. Voice: SLIPPING, A3-C5. Ear 36, confidence 25,
strength 32. Stands at C1, and sings soprano.

Program: Daybreak on the Far Meadow (5) and Lanterns on the Millpond (9).

THE GAZETTE on the Leavers' Evening (Year 1, summer)

Daybreak on the Far Meadow: singing 46, appeal 37, score 17
  Opening (38): Heavy going. 4 of the 5 sopranos got through their wide leaps.
    The tenors were undone by their chromatic slide. Juno led Sadie, Kezia and
    Abe; Cal led Kit; Thea led Bronwen, Dot and Tomas. Otto and Dylan went with
    Cal onto the bass line. With nobody to follow, Omar and Milo could only
    mouth the words. Otto and Dylan had to jump an octave to stay in range. The
    tenor line was missing.
  Verse (39): The seams showed. Juno carried Sadie, Kezia and Abe; Thea
    carried Bronwen, Dot and Tomas. Otto slid after Cal onto the bass line.
    Dylan slid after Kit onto the bass line. With nobody to follow, Omar and
    Milo fell silent. Otto and Dylan had to jump an octave to stay in range. The
    tenor line was missing.
  Bridge (80): Warm and sure. The basses came through their high notes. Juno
    steadied Sadie, Kezia and Abe; Cal steadied Kit; Thea steadied Bronwen, Dot
    and Tomas; Otto steadied Dylan. With nobody to follow, Omar and Milo lost
    the thread.
  Finale (30): Parents studied their shoes. The altos were undone by their
    high notes. Juno led Sadie, Kezia and Abe; Cal led Kit; Otto led Dylan.
    Tomas drifted after Otto onto the tenor line. With nobody to follow, Thea,
    Bronwen, Omar, Milo and Dot could only mouth the words. Tomas had to jump an
    octave to stay in range. The alto line was missing.

Lanterns on the Millpond: singing 7, appeal 57, score 3
  Opening (5): Best forgotten. The altos foundered on their chromatic slide.
    Juno carried Sadie, Kezia and Abe. With nobody to follow, Cal, Thea, Otto,
    Kit, Dylan, Bronwen, Omar, Milo, Dot and Tomas fell silent. The alto, tenor
    and bass lines were missing.
  Verse (5): It fell apart. Juno steadied Sadie, Kezia and Abe. With nobody to
    follow, Cal, Thea, Otto, Kit, Dylan, Bronwen, Omar, Milo, Dot and Tomas lost
    the thread. The alto, tenor and bass lines were missing.
  Bridge (5): An ordeal for everyone. The basses were undone by their high
    notes. Juno led Sadie, Kezia and Abe. With nobody to follow, Cal, Thea,
    Otto, Kit, Dylan, Bronwen, Omar, Milo, Dot and Tomas could only mouth the
    words. The alto, tenor and bass lines were missing.
  Finale (13): A shipwreck. 4 of the 5 sopranos got through their low notes.
    The tenors foundered on their wide leaps. Juno carried Sadie, Kezia and Abe;
    Cal carried Kit. Otto and Dylan went with Cal onto the bass line. With
    nobody to follow, Thea, Bronwen, Omar, Milo, Dot and Tomas fell silent. The
    alto and tenor lines were missing.

* The refreshments were excellent. Score: 8.

OVER THE HOLIDAYS
- Milo has lost heart, and gives up the choir at 13.
- Cal graduates, with a card that everyone has signed.
- Juno graduates a star, and leaves a hole that everyone will hear.
- Kezia's voice has turned breathy for a term, and now spans C4-C#5.
- This is Otto's last year.
- This is Thea's last year.
- Edie, 11, joins the sopranos: a slow learner, with strength 37.
- Kofi, 13, joins the altos: a steady learner, with strength 37.
- Yara, 11, joins the sopranos: a steady learner, with strength 38.
- New in the library: Bells over Crow Lane (12), joyful, grade 2.

== Year 2, autumn (concert 4 of 30) ==
The choir sings at the Harvest Supper, which calls for joyful songs.
Next term: the Abbey Vigil (solemn).
Singers: 14. Reputation: 17. Rehearsal hours left: 6.
Program: not chosen yet.
Cup: Bronze, test piece 11, 210 to beat. Not entered.

