THE CHANGING VOICES (seed 2)

You have the town's youth choir for 10 years, with a concert every term and
never enough rehearsal. Voices will break, stars will leave, and anyone who's
unsure of a line will sing whatever they hear beside them. Type help for the
commands, or rules for how it all works.

== Year 1, autumn (concert 1 of 30) ==
The choir sings at Lantern Night, which calls for tender songs.
Next term: the Town Wedding (joyful).
Singers: 14. Reputation: 30. Rehearsal hours left: 6.
Program: not chosen yet.
Cup: Bronze, test piece 9, 210 to beat. Not entered.

Program: Lanterns on the Far Meadow (1) and Fanfare for the Marsh (2).

THE GAZETTE on Lantern Night (Year 1, autumn)

Lanterns on the Far Meadow: singing 63, appeal 68, score 42
  Opening (42): A tangle. The tenors foundered on their wide leaps. The basses
    cleared their low notes. Rosa carried Juno; Rafi carried Hamid; Priya
    carried Suki and Sam; Opal carried Theo and Abe; Eli carried Carys. Ned and
    Idris followed Rafi onto the bass line. Ned, Idris, Eli, Suki and Sam had to
    jump an octave to stay in range. The tenor line was missing.
  Verse (93): The hall held its breath. Rosa steadied Juno; Priya steadied
    Suki; Opal steadied Theo and Abe; Carys steadied Eli.
  Bridge (31): Heavy going. 4 of the 5 sopranos got through their quick run.
    The altos were undone by their low notes. Rosa led Opal, Juno and Abe. Sam
    went with Ned onto the tenor line. With nobody to follow, Priya, Carys, Eli,
    Theo and Suki could only mouth the words. Sam and Abe had to jump an octave
    to stay in range. The alto line was missing.
  Finale (87): Heads nodded along. Rosa carried Juno; Priya carried Carys,
    Suki and Sam; Opal carried Theo and Abe. With nobody to follow, Eli fell
    silent.

Fanfare for the Marsh: singing 58, appeal 56, score 32
  Opening (32): Parents studied their shoes. 4 of the 5 sopranos got through
    their low notes. The altos came to grief on their high notes. Rosa steadied
    Opal, Juno and Abe. Sam drifted after Ned onto the tenor line. With nobody
    to follow, Priya, Carys, Eli, Theo and Suki lost the thread. Sam had to jump
    an octave to stay in range. The alto line was missing.
  Verse (87): A pleasure to hear. Rosa led Juno; Priya led Carys, Suki and
    Sam; Opal led Theo and Abe. With nobody to follow, Eli could only mouth the
    words.
  Bridge (73): A little muddy. 1 of the 2 basses got through their quick run.
    Rosa carried Juno; Priya carried Suki and Sam; Opal carried Theo and Abe.
    Ned slid after Rafi onto the bass line. Hamid slid after Idris onto the
    tenor line. Ned and Hamid had to jump an octave to stay in range.
  Finale (41): A tangle. The tenors came to grief on their low notes. Rosa
    steadied Opal, Juno and Abe; Priya steadied Suki and Sam. Ned followed Rafi
    onto the bass line. Idris followed Hamid onto the bass line. With nobody to
    follow, Theo lost the thread. The tenor line was missing.

* The refreshments were excellent. Score: 32.

OVER THE HOLIDAYS
- New in the library: Daybreak on the Millpond (10), joyful, grade 3.

== Year 1, spring (concert 2 of 30) ==
The choir sings at the Town Wedding, which calls for joyful songs.
Next term: the Leavers' Evening (tender).
Singers: 14. Reputation: 31. Rehearsal hours left: 6.
Program: not chosen yet.
Cup: Bronze, test piece 9, 210 to beat. Not entered.

Program: Fanfare for the Marsh (2) and Riddle of Candle Street (3).

THE GAZETTE on the Town Wedding (Year 1, spring)

Fanfare for the Marsh: singing 68, appeal 41, score 27
  Opening (29): An ordeal for everyone. The sopranos came through their low
    notes. The altos came to grief on their high notes. Rosa steadied Juno; Opal
    steadied Theo and Abe. Sam drifted after Ned onto the tenor line. Hamid
    drifted after Idris onto the tenor line. With nobody to follow, Priya,
    Carys, Eli and Suki lost the thread. Sam had to jump an octave to stay in
    range. The alto line was missing.
  Verse (86): A pleasure to hear. Rosa led Opal, Juno and Abe; Priya led Suki
    and Sam; Eli led Carys. With nobody to follow, Theo could only mouth the
    words.
  Bridge (82): Heads nodded along. 1 of the 2 basses got through their quick
    run. Priya carried Carys, Suki and Sam. Hamid slid after Idris onto the
    tenor line. With nobody to follow, Eli fell silent. Hamid had to jump an
    octave to stay in range.
  Finale (78): Warm and sure. 1 of the 2 tenors got through their low notes.
    Rosa steadied Juno; Priya steadied Suki and Sam; Opal steadied Theo and Abe;
    Carys steadied Eli. Idris followed Hamid onto the bass line.

Riddle of Candle Street: singing 73, appeal 56, score 40
  Opening (78): A pleasure to hear. 4 of the 5 sopranos got through their
    off-beat entry. Rosa led Opal, Juno and Abe; Priya led Suki and Sam; Carys
    led Eli. Hamid went with Idris onto the tenor line. With nobody to follow,
    Theo could only mouth the words.
  Verse (41): The seams showed. 4 of the 5 altos got through their off-beat
    entry. The tenors foundered on their chromatic slide. Rosa carried Juno;
    Priya carried Carys, Suki and Sam; Opal carried Abe. Ned slid after Rafi
    onto the bass line. Idris slid after Hamid onto the bass line. With nobody
    to follow, Eli fell silent. The tenor line was missing.
  Bridge (91): Glorious. Rosa steadied Juno; Priya steadied Suki and Sam; Opal
    steadied Theo and Abe; Eli steadied Carys.
  Finale (83): Handsomely sung. 1 of the 2 basses got through their high
    notes. Rosa led Opal and Juno; Priya led Suki and Sam; Carys led Eli; Theo
    led Abe. Hamid drifted after Idris onto the tenor line.

* The refreshments were excellent. Score: 29.

OVER THE HOLIDAYS
- Juno's voice has turned breathy for a term, and now spans C4-C#5.
- New in the library: Lanterns on Crow Lane (11), tender, grade 2.

== Year 1, summer (concert 3 of 30) ==
The choir sings at the Leavers' Evening, which calls for tender songs.
Next term: the Harvest Supper (joyful).
Singers: 14. Reputation: 31. Rehearsal hours left: 6.
Program: not chosen yet.
Cup: Bronze, test piece 9, 210 to beat. Entries closed.

Entries are closed.

Program: Moon over the Salt Road (9) and Lanterns on the Far Meadow (1).

THE GAZETTE on the Leavers' Evening (Year 1, summer)

Moon over the Salt Road: singing 20, appeal 84, score 16
  Opening (13): A shipwreck. The tenors were undone by their quick run. Rosa
    led Opal, Juno and Abe; Rafi led Hamid. Ned and Idris went with Rafi onto
    the bass line. With nobody to follow, Priya, Carys, Eli, Theo, Suki and Sam
    could only mouth the words. The alto and tenor lines were missing.
  Verse (19): Best forgotten. 4 of the 5 sopranos got through their quick run.
    Rosa carried Opal, Juno and Abe. Ned slid after Rafi onto the bass line.
    Hamid and Sam slid after Idris onto the tenor line. With nobody to follow,
    Priya, Carys, Eli, Theo and Suki fell silent. Juno had to jump an octave to
    stay in range. The alto line was missing.
  Bridge (13): It fell apart. The altos came to grief on their chromatic
    slide. The basses came to grief on their wide leaps. Rosa steadied Opal,
    Juno and Abe. Rafi and Sam followed Ned onto the tenor line. Hamid followed
    Idris onto the tenor line. With nobody to follow, Priya, Carys, Eli, Theo
    and Suki lost the thread. Sam had to jump an octave to stay in range. The
    alto and bass lines were missing.
  Finale (36): Parents studied their shoes. Rosa led Opal, Juno and Abe; Rafi
    led Hamid; Priya led Carys, Suki and Sam. Ned and Idris drifted after Rafi
    onto the bass line. With nobody to follow, Eli and Theo could only mouth the
    words. Juno had to jump an octave to stay in range. The tenor line was
    missing.

Lanterns on the Far Meadow: singing 76, appeal 50, score 38
  Opening (42): The seams showed. The tenors foundered on their wide leaps.
    The basses cleared their low notes. Rosa carried Juno; Rafi carried Hamid;
    Priya carried Suki and Sam; Opal carried Theo and Abe; Eli carried Carys.
    Ned and Idris slid after Rafi onto the bass line. Ned, Idris, Eli, Suki and
    Sam had to jump an octave to stay in range. The tenor line was missing.
  Verse (92): Glorious. Rosa steadied Juno; Priya steadied Suki and Sam; Opal
    steadied Theo and Abe.
  Bridge (78): Handsomely sung. 4 of the 5 sopranos got through their quick
    run. 2 of the 5 altos got through their low notes. Rosa led Opal, Juno and
    Abe; Priya led Carys, Suki and Sam. With nobody to follow, Eli and Theo
    could only mouth the words. Juno, Suki, Sam and Abe had to jump an octave to
    stay in range.
  Finale (93): It rang like a bell. Rosa carried Juno; Priya carried Suki and
    Sam; Eli carried Carys.

* The refreshments were excellent. Score: 23.

OVER THE HOLIDAYS
- Rafi graduates, with a card that everyone has signed.
- Rosa graduates a star, and leaves a hole that everyone will hear.
- Juno's voice has settled as soprano, and now spans B3-A5.
- This is Ned's last year.
- This is Priya's last year.
- Mei, 9, joins the sopranos: a slow learner, with strength 33.
- Kit, 11, joins the altos: a natural, with strength 45.
- New in the library: Anthem for the North Gate (12), joyful, grade 2.

== Year 2, autumn (concert 4 of 30) ==
The choir sings at the Harvest Supper, which calls for joyful songs.
Next term: the Abbey Vigil (solemn).
Singers: 14. Reputation: 29. Rehearsal hours left: 6.
Program: not chosen yet.
Cup: Bronze, test piece 10, 210 to beat. Not entered.

Cup: Bronze, test piece 10, 210 to beat. Not entered.
Test piece: Daybreak on the Millpond, grade 3.
Rival: Millbrook Juniors.

