THE CHANGING VOICES (seed 3)

You have the town's youth choir for 10 years, with a concert every term and
never enough rehearsal. Voices will break, stars will leave, and anyone who's
unsure of a line will sing whatever they hear beside them. Type help for the
commands, or rules for how it all works.

== Year 1, autumn (concert 1 of 30) ==
The choir sings at Lantern Night, which calls for tender songs.
Next term: the Town Wedding (joyful).
Singers: 14. Reputation: 30. Rehearsal hours left: 6.
Program: not chosen yet.
Cup: Bronze, test piece 9, 210 to beat. Not entered.

Program: Home to Tanner's Hill (1), Lanterns on the Weir (6) and Lullaby of the
North Gate (9).

The choir spends an hour on Lanterns on the Weir. Hours left: 5.
Known: sopranos 15%, altos 15%, tenors 15%, basses 15%.

THE GAZETTE on Lantern Night (Year 1, autumn)

Home to Tanner's Hill: singing 67, appeal 68, score 45
  Opening (34): A tangle. 3 of the 5 altos got through their off-beat entry.
    The basses foundered on their wide leaps. Mabel carried Sadie; Carys carried
    Nell and Hana; Uri carried Felix; Ines carried Sam. Vik, Seth and Piet
    followed Uri onto the tenor line. With nobody to follow, Musa fell silent.
    The bass line was missing.
  Verse (84): Handsomely sung. Mabel steadied Sadie; Carys steadied Hana; Ines
    steadied Sam. Piet drifted after Uri onto the tenor line. Piet had to jump
    an octave to stay in range.
  Bridge (67): Brave, if blurred. 2 of the 5 sopranos got through their high
    notes. 1 of the 2 tenors got through their low notes. Mabel led Ines, Sadie
    and Sam; Carys led Hana; Musa led Nell. Piet went with Uri onto the tenor
    line. Felix went with Seth onto the bass line. With nobody to follow, Gus
    could only mouth the words. Sadie, Piet and Sam had to jump an octave to
    stay in range.
  Finale (83): Heads nodded along. Carys carried Hana; Nell carried Musa; Gus
    carried Ines and Sam. Piet slid after Uri onto the tenor line.

Lanterns on the Weir: singing 50, appeal 76, score 38
  Opening (30): Parents studied their shoes. The altos came to grief on their
    quick run. Mabel steadied Sadie; Ines steadied Gus and Sam. Piet drifted
    after Uri onto the tenor line. Felix drifted after Seth onto the bass line.
    With nobody to follow, Carys, Nell, Musa and Hana lost the thread. Felix and
    Piet had to jump an octave to stay in range. The alto line was missing.
  Verse (21): A shipwreck. The tenors were undone by their chromatic slide.
    The basses were undone by their wide leaps. Mabel led Ines, Sadie and Sam;
    Carys led Nell, Hana and Piet. With nobody to follow, Vik, Uri, Seth, Felix,
    Musa and Gus could only mouth the words. The tenor and bass lines were
    missing.
  Bridge (66): A little muddy. 4 of the 5 sopranos got through their low
    notes. Mabel carried Ines, Sadie and Sam; Carys carried Nell and Hana. Piet
    slid after Uri onto the tenor line. Felix slid after Seth onto the bass
    line. With nobody to follow, Musa and Gus fell silent. Piet had to jump an
    octave to stay in range.
  Finale (83): Warm and sure. Mabel steadied Sadie; Carys steadied Hana; Ines
    steadied Gus and Sam; Nell steadied Musa. Piet followed Uri onto the tenor
    line. Piet had to jump an octave to stay in range.

Lullaby of the North Gate: singing 11, appeal 84, score 9
  Opening (5): A shipwreck. Mabel led Ines, Sadie and Sam. With nobody to
    follow, Vik, Carys, Uri, Seth, Felix, Nell, Musa, Gus, Hana and Piet could
    only mouth the words. The alto, tenor and bass lines were missing.
  Verse (30): The seams showed. The altos foundered on their chromatic slide.
    Mabel carried Ines, Sadie and Sam; Vik carried Seth; Uri carried Felix. Piet
    slid after Uri onto the tenor line. With nobody to follow, Carys, Nell,
    Musa, Gus and Hana fell silent. The alto line was missing.
  Bridge (5): It fell apart. 4 of the 5 sopranos got through their high notes.
    The tenors came to grief on their wide leaps. Mabel steadied Ines, Sadie and
    Sam. With nobody to follow, Vik, Carys, Uri, Seth, Felix, Nell, Musa, Gus,
    Hana and Piet lost the thread. The alto, tenor and bass lines were missing.
  Finale (5): An ordeal for everyone. The basses were undone by their quick
    run. Mabel led Ines, Sadie and Sam. With nobody to follow, Vik, Carys, Uri,
    Seth, Felix, Nell, Musa, Gus, Hana and Piet could only mouth the words. The
    alto, tenor and bass lines were missing.

* The refreshments were excellent. Score: 30.

OVER THE HOLIDAYS
- New in the library: Bells over the Old Ferry (10), joyful, grade 2.

== Year 1, spring (concert 2 of 30) ==
The choir sings at the Town Wedding, which calls for joyful songs.
Next term: the Leavers' Evening (tender).
Singers: 14. Reputation: 30. Rehearsal hours left: 6.
Program: not chosen yet.
Cup: Bronze, test piece 9, 210 to beat. Not entered.

Program: Bells over the Old Ferry (10) and Hurrah for the Far Meadow (2).

THE GAZETTE on the Town Wedding (Year 1, spring)

Bells over the Old Ferry: singing 37, appeal 76, score 28
  Opening (70): It held, just. 4 of the 5 sopranos got through their wide
    leaps. Mabel steadied Ines, Sadie and Sam; Vik steadied Seth; Carys steadied
    Nell and Hana; Uri steadied Felix. Piet drifted after Uri onto the tenor
    line. With nobody to follow, Musa and Gus lost the thread.
  Verse (39): Heavy going. Mabel led Ines, Sadie and Sam; Nell led Carys,
    Musa, Hana and Piet. Uri went with Vik onto the bass line. Felix went with
    Seth onto the bass line. With nobody to follow, Gus could only mouth the
    words. The tenor line was missing.
  Bridge (5): Best forgotten. The altos foundered on their chromatic slide.
    The basses foundered on their off-beat entry. Mabel carried Ines, Sadie and
    Sam. With nobody to follow, Vik, Carys, Uri, Seth, Felix, Nell, Musa, Gus,
    Hana and Piet fell silent. The alto, tenor and bass lines were missing.
  Finale (37): A tangle. The tenors came to grief on their wide leaps. Mabel
    steadied Ines, Sadie and Sam; Carys steadied Nell, Hana and Piet. Uri
    followed Vik onto the bass line. Felix followed Seth onto the bass line.
    With nobody to follow, Musa and Gus lost the thread. The tenor line was
    missing.

Hurrah for the Far Meadow: singing 62, appeal 68, score 42
  Opening (29): A shipwreck. The altos were undone by their quick run. 1 of
    the 2 tenors got through their quick run. Mabel led Sadie; Ines led Gus and
    Sam. Piet went with Uri onto the tenor line. Felix went with Seth onto the
    bass line. With nobody to follow, Carys, Nell, Musa and Hana could only
    mouth the words. Felix and Piet had to jump an octave to stay in range. The
    alto line was missing.
  Verse (68): A little muddy. 1 of the 2 basses got through their off-beat
    entry. Mabel carried Ines, Sadie and Sam; Carys carried Hana; Nell carried
    Musa. Piet slid after Uri onto the tenor line. Seth slid after Felix onto
    the tenor line. With nobody to follow, Gus fell silent. Seth had to jump an
    octave to stay in range.
  Bridge (84): Warm and sure. Mabel steadied Sadie; Carys steadied Hana; Ines
    steadied Sam. Piet followed Uri onto the tenor line. Piet had to jump an
    octave to stay in range.
  Finale (69): It held, just. 4 of the 5 sopranos got through their low notes.
    Mabel led Ines, Sadie and Sam; Carys led Hana. Piet drifted after Uri onto
    the tenor line. Seth drifted after Felix onto the tenor line. With nobody to
    follow, Gus could only mouth the words. Seth had to jump an octave to stay
    in range.

* The refreshments were excellent. Score: 30.

OVER THE HOLIDAYS
- Gus's voice is starting to break, and now spans Ab3-B4. Gus is still with the
  sopranos, but alto would fit better.
- New in the library: Letter from the Old Ferry (11), tender, grade 2.

== Year 1, summer (concert 3 of 30) ==
The choir sings at the Leavers' Evening, which calls for tender songs.
Next term: the Harvest Supper (joyful).
Singers: 14. Reputation: 30. Rehearsal hours left: 6.
Program: not chosen yet.
Cup: Bronze, test piece 9, 210 to beat. Entries closed.

Year 1, autumn   songs 1 6 9     30 ##########
Year 1, spring   songs 10 2      30 ##########

No  Title                       Mood     Grade  Appeal  Known  Last sung
 1  Home to Tanner's Hill       tender       1      50     0%  Year 1, autumn
 2  Hurrah for the Far Meadow   joyful       1      29     0%  Year 1, spring
 3  Jig on the Harbor           playful      1      56     0%
 4  Nightfall on Candle Street  solemn       1      56     0%
 5  Bells over Candle Street    joyful       2      64     0%
 6  Lanterns on the Weir        tender       2      58    15%  Year 1, autumn
 7  Elegy for the Far Meadow    solemn       2      64     0%
 8  Mischief at the Orchard     playful      2      64     0%
 9  Lullaby of the North Gate   tender       3      66     0%  Year 1, autumn
10  Bells over the Old Ferry    joyful       2      37     0%  Year 1, spring
11  Letter from the Old Ferry   tender       2      76     0%

You put down the baton.

