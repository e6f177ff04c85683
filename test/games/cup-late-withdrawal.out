THE CHANGING VOICES (seed 3)

You have the town's youth choir for 10 years, with a concert every term and
never enough rehearsal. Voices will break, stars will leave, and anyone who's
unsure of a line will sing whatever they hear beside them. Type help for the
commands, or rules for how it all works.

== Year 1, autumn (concert 1 of 30) ==
The choir sings at Lantern Night, which calls for tender songs.
Next term: the Town Wedding (joyful).
Singers: 14. Reputation: 30. Rehearsal hours left: 6.
Program: not chosen yet.
Cup: Bronze, test piece 9, 210 to beat. Not entered.

Program: Home to Tanner's Hill (1) and Hurrah for the Far Meadow (2).

THE GAZETTE on Lantern Night (Year 1, autumn)

Home to Tanner's Hill: singing 67, appeal 68, score 45
  Opening (34): A tangle. 3 of the 5 altos got through their off-beat entry.
    The basses foundered on their wide leaps. Mabel carried Sadie; Carys carried
    Nell and Hana; Uri carried Felix; Ines carried Sam. Vik, Seth and Piet
    followed Uri onto the tenor line. With nobody to follow, Musa fell silent.
    The bass line was missing.
  Verse (84): Handsomely sung. Mabel steadied Sadie; Carys steadied Hana; Ines
    steadied Sam. Piet drifted after Uri onto the tenor line. Piet had to jump
    an octave to stay in range.
  Bridge (67): Brave, if blurred. 2 of the 5 sopranos got through their high
    notes. 1 of the 2 tenors got through their low notes. Mabel led Ines, Sadie
    and Sam; Carys led Hana; Musa led Nell. Piet went with Uri onto the tenor
    line. Felix went with Seth onto the bass line. With nobody to follow, Gus
    could only mouth the words. Sadie, Piet and Sam had to jump an octave to
    stay in range.
  Finale (83): Heads nodded along. Carys carried Hana; Nell carried Musa; Gus
    carried Ines and Sam. Piet slid after Uri onto the tenor line.

Hurrah for the Far Meadow: singing 61, appeal 56, score 34
  Opening (29): An ordeal for everyone. The altos came to grief on their quick
    run. 1 of the 2 tenors got through their quick run. Mabel steadied Sadie;
    Ines steadied Gus and Sam. Piet drifted after Uri onto the tenor line. Felix
    drifted after Seth onto the bass line. With nobody to follow, Carys, Nell,
    Musa and Hana lost the thread. Felix and Piet had to jump an octave to stay
    in range. The alto line was missing.
  Verse (69): Brave, if blurred. 1 of the 2 basses got through their off-beat
    entry. Carys led Nell and Hana; Gus led Ines and Sam. Piet went with Uri
    onto the tenor line. Seth went with Felix onto the tenor line. With nobody
    to follow, Musa could only mouth the words. Seth had to jump an octave to
    stay in range.
  Bridge (70): A little muddy. Mabel carried Sadie; Carys carried Nell and
    Hana; Ines carried Gus and Sam. Piet slid after Uri onto the tenor line.
    Felix slid after Seth onto the bass line. With nobody to follow, Musa fell
    silent. Felix and Piet had to jump an octave to stay in range.
  Finale (77): Warm and sure. 4 of the 5 sopranos got through their low notes.
    Mabel steadied Ines, Sadie and Sam; Carys steadied Hana; Nell steadied Musa.
    Piet followed Uri onto the tenor line. With nobody to follow, Gus lost the
    thread.

* The refreshments were excellent. Score: 34.

OVER THE HOLIDAYS
- New in the library: Bells over the Old Ferry (10), joyful, grade 2.

== Year 1, spring (concert 2 of 30) ==
The choir sings at the Town Wedding, which calls for joyful songs.
Next term: the Leavers' Evening (tender).
Singers: 14. Reputation: 31. Rehearsal hours left: 6.
Program: not chosen yet.
Cup: Bronze, test piece 9, 210 to beat. Not entered.

Cup: Bronze, test piece 9, 210 to beat. Entered.

Program: Hurrah for the Far Meadow (2) and Jig on the Harbor (3).

THE GAZETTE on the Town Wedding (Year 1, spring)

Hurrah for the Far Meadow: singing 67, appeal 41, score 27
  Opening (30): Parents studied their shoes. The altos came to grief on their
    quick run. 1 of the 2 tenors got through their quick run. Mabel steadied
    Sadie; Ines steadied Sam. Piet drifted after Uri onto the tenor line. Felix
    drifted after Seth onto the bass line. With nobody to follow, Carys, Nell,
    Musa and Hana lost the thread. Felix and Piet had to jump an octave to stay
    in range. The alto line was missing.
  Verse (78): A pleasure to hear. The basses made light of their off-beat
    entry. Mabel led Ines, Sadie and Sam; Carys led Hana. Piet went with Uri
    onto the tenor line. With nobody to follow, Gus could only mouth the words.
  Bridge (83): Heads nodded along. Mabel carried Sadie; Carys carried Hana;
    Ines carried Gus and Sam. Piet slid after Uri onto the tenor line. Piet had
    to jump an octave to stay in range.
  Finale (78): Warm and sure. 4 of the 5 sopranos got through their low notes.
    Mabel steadied Ines, Sadie and Sam; Carys steadied Hana. Piet followed Uri
    onto the tenor line. With nobody to follow, Gus lost the thread.

Jig on the Harbor: singing 66, appeal 56, score 36
  Opening (84): A pleasure to hear. Mabel led Sadie; Carys led Hana; Ines led
    Gus and Sam. Piet went with Uri onto the tenor line. Piet had to jump an
    octave to stay in range.
  Verse (78): Heads nodded along. 4 of the 5 sopranos got through their high
    notes. Mabel carried Ines, Sadie and Sam; Carys carried Hana; Nell carried
    Musa. Piet slid after Uri onto the tenor line. With nobody to follow, Gus
    fell silent. Piet had to jump an octave to stay in range.
  Bridge (35): A tangle. The altos came to grief on their low notes. The
    tenors came through their off-beat entry. Mabel steadied Sadie; Ines
    steadied Sam. Piet followed Uri onto the tenor line. With nobody to follow,
    Carys, Nell, Musa and Hana lost the thread. Piet had to jump an octave to
    stay in range. The alto line was missing.
  Finale (69): It held, just. 1 of the 2 basses got through their low notes.
    Mabel led Ines, Sadie and Sam; Carys led Hana. Piet drifted after Uri onto
    the tenor line. Seth drifted after Felix onto the tenor line. With nobody to
    follow, Gus could only mouth the words.

* The refreshments were excellent. Score: 27.

OVER THE HOLIDAYS
- Gus's voice is starting to break, and now spans Ab3-B4. Gus is still with the
  sopranos, but alto would fit better.
- New in the library: Letter from the Old Ferry (11), tender, grade 2.

== Year 1, summer (concert 3 of 30) ==
The choir sings at the Leavers' Evening, which calls for tender songs.
Next term: the Harvest Supper (joyful).
Singers: 14. Reputation: 30. Rehearsal hours left: 6.
Program: not chosen yet.
Cup: Bronze, test piece 9, 210 to beat. Entered.

Program: Home to Tanner's Hill (1) and Nightfall on Candle Street (4).

Put the test piece in the program, or withdraw.

Cup: Bronze, test piece 9, 210 to beat. Entries closed.

Entries are closed.

== Year 1, summer (concert 3 of 30) ==
The choir sings at the Leavers' Evening, which calls for tender songs.
Next term: the Harvest Supper (joyful).
Singers: 14. Reputation: 25. Rehearsal hours left: 6.
Program: Home to Tanner's Hill (1) and Nightfall on Candle Street (4).
Cup: Bronze, test piece 9, 210 to beat. Entries closed.

