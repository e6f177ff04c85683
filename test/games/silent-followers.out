THE CHANGING VOICES (seed 42)

You have the town's youth choir for 10 years, with a concert every term and
never enough rehearsal. Voices will break, stars will leave, and anyone who's
unsure of a line will sing whatever they hear beside them. Type help for the
commands, or rules for how it all works.

== Year 1, autumn (concert 1 of 30) ==
The choir sings at Lantern Night, which calls for tender songs.
Next term: the Town Wedding (joyful).
Singers: 14. Reputation: 30. Rehearsal hours left: 6.
Program: not chosen yet.
Cup: Bronze, test piece 9, 210 to beat. Not entered.

   1         2         3         4         5         6         7
C  Dev       .         .         Nico      Zeb       Otto      Nadia
   S 40                          A 48      S 33      B 71      S 37
B  Cleo      .         .         Edie      .         Kit       Ned
   S 65                          A 44                T 59      B 68
A  Willa*    .         Ines      Tess      Seth      Gus       .
   S 91                A 38      A 63      A 33      T 66
   (row A is the front; under each name are the section and the strength)

Zeb will sing bass in every song.

Program: Vigil at the Old Ferry (7) and Moon over the Marsh (1).

The basses spend an hour on Vigil at the Old Ferry. Hours left: 5.
Known: sopranos 0%, altos 0%, tenors 0%, basses 40%.

The basses spend an hour on Vigil at the Old Ferry. Hours left: 4.
Known: sopranos 0%, altos 0%, tenors 0%, basses 80%.

Zeb is 9, and a steady learner. Voice: treble, C#4-G5. Ear 28, confidence 43,
strength 33. Stands at C5, and sings bass.
This voice will break at thirteen or fourteen.
  Knows Vigil at the Old Ferry (7): bass 80%

Nadia is 11, and a quick learner. Voice: treble, C#4-G5. Ear 34, confidence 45,
strength 37. Stands at C7, and sings soprano.

7. Vigil at the Old Ferry: solemn, grade 2, appeal 64
Soprano, Eb4-F#5: 4 singers, 0% known
  opening  F#4 Bb4 Ab4 F#4 F4  F#4 Bb4 Ab4  difficulty 46
  verse    B4  Ab4 B4  C#5 Eb5 Bb4 Bb4 B4   difficulty 46
  bridge   F#4 Ab4 Ab4 B4  Eb5 Eb5 C#5 Eb5  difficulty 46
  finale   Eb4 Eb5 Ab4 F#5 F4  Eb5 F#4 B4   difficulty 66  wide leaps
Alto, Ab3-Ab4: 5 singers, 0% known
  opening  Eb4 C#4 Eb4 Eb4 C#4 C#4 Eb4 C#4  difficulty 46
  verse    Eb4 Eb4 Eb4 F#4 Eb4 Eb4 C#4 Eb4  difficulty 46
  bridge   B3  C#4 B3  B3  Bb3 B3  Bb3 C#4  difficulty 46
  finale   Ab3 Bb3 B3  C#4 Eb4 F4  F#4 Ab4  difficulty 64  quick run
  Partly out of reach for Nico (A3-Eb5) and Seth (A3-Eb5).
Tenor, Eb3-Eb4: 2 singers, 0% known
  opening  F#3 F#3 Ab3 F#3 F3  Eb3 F#3 Eb3  difficulty 46
  verse    B3  B3  Ab3 B3  Bb3 Ab3 Bb3 B3   difficulty 46
  bridge   C4  B3  Bb3 A3  Ab3 G3  F#3 F3   difficulty 70  chromatic slide
  finale   Ab3 Ab3 B3  B3  C#4 C#4 Eb4 B3   difficulty 46
Bass, Ab2-F3: 3 singers, 80% known
  opening  Eb3 Eb3 Eb3 Eb3 C#3 C#3 Eb3 B2   difficulty 46
  verse    B2  Bb2 Ab2 Ab2 Bb2 Ab2 Bb2 Bb2  difficulty 58  low notes
  bridge   Eb3 C#3 Eb3 Eb3 Eb3 C#3 F3  Eb3  difficulty 46
  finale   B2  B2  F3  Eb3 C#3 Eb3 Eb3 B2   difficulty 46
  Partly out of reach for Zeb (C#4-G5).

THE GAZETTE on Lantern Night (Year 1, autumn)

Vigil at the Old Ferry: singing 31, appeal 64, score 19
  Opening (22): It fell apart. Cleo carried Dev. Kit and Nadia followed Otto
    onto the bass line. Seth followed Gus onto the tenor line. Edie and Nico
    followed Zeb onto the bass line. With nobody to follow, Tess and Ines fell
    silent. Nadia and Zeb left gaps where the notes were out of reach. Kit,
    Edie, Nico and Seth had to jump an octave to stay in range. The alto line
    was missing.
  Verse (69): It held, just. 2 of the 3 basses got through their low notes.
    Tess steadied Edie and Ines; Cleo steadied Dev. Seth drifted after Gus onto
    the tenor line. Nadia and Zeb tried to follow Otto on the bass line, but
    could not reach a single note. With nobody to follow, Nico lost the thread.
    Seth had to jump an octave to stay in range.
  Bridge (10): A shipwreck. The tenors were undone by their chromatic slide.
    Cleo led Dev. Kit and Nadia went with Otto onto the bass line. Gus went with
    Ned onto the bass line. Edie and Nico went with Zeb onto the bass line. With
    nobody to follow, Tess, Ines and Seth could only mouth the words. Edie,
    Nico, Nadia and Zeb had to jump an octave to stay in range. The alto and
    tenor lines were missing.
  Finale (24): Best forgotten. 2 of the 4 sopranos got through their wide
    leaps. The altos foundered on their quick run. Willa carried Cleo; Otto
    carried Zeb; Kit carried Gus. Nadia slid after Otto onto the bass line. Seth
    slid after Kit onto the tenor line. With nobody to follow, Tess, Edie, Nico,
    Dev and Ines fell silent. Nadia and Zeb left gaps where the notes were out
    of reach. Seth had to jump an octave to stay in range. The alto line was
    missing.

Moon over the Marsh: singing 49, appeal 68, score 33
  Opening (67): It held, just. 1 of the 3 basses got through their low notes.
    Otto steadied Zeb; Tess steadied Ines. Nadia drifted after Otto onto the
    bass line. Seth drifted after Gus onto the tenor line. Ned drifted after Kit
    onto the tenor line. Nadia and Zeb left gaps where the notes were out of
    reach. Seth had to jump an octave to stay in range.
  Verse (36): Heavy going. The tenors were undone by their wide leaps. Otto
    led Zeb; Tess led Edie, Ines and Seth. Kit and Nadia went with Otto onto the
    bass line. Gus went with Ned onto the bass line. With nobody to follow, Nico
    could only mouth the words. Nadia and Zeb left gaps where the notes were out
    of reach. Kit had to jump an octave to stay in range. The tenor line was
    missing.
  Bridge (28): Best forgotten. The altos foundered on their off-beat entry.
    Otto carried Zeb. Nadia slid after Otto onto the bass line. Seth slid after
    Gus onto the tenor line. With nobody to follow, Tess, Edie, Nico and Ines
    fell silent. Nadia and Zeb left gaps where the notes were out of reach. The
    alto line was missing.
  Finale (65): Frayed at the edges. 2 of the 4 sopranos got through their low
    notes. Willa steadied Cleo; Otto steadied Zeb; Tess steadied Edie and Ines.
    Nadia followed Otto onto the bass line. Seth followed Gus onto the tenor
    line. With nobody to follow, Nico and Dev lost the thread. Nadia, Seth and
    Zeb had to jump an octave to stay in range.

* The refreshments were excellent. Score: 22.

OVER THE HOLIDAYS
- New in the library: Hurrah for the North Gate (10), joyful, grade 2.

== Year 1, spring (concert 2 of 30) ==
The choir sings at the Town Wedding, which calls for joyful songs.
Next term: the Leavers' Evening (tender).
Singers: 14. Reputation: 28. Rehearsal hours left: 6.
Program: not chosen yet.
Cup: Bronze, test piece 9, 210 to beat. Not entered.

