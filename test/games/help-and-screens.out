THE CHANGING VOICES (seed 5)

You have the town's youth choir for 10 years, with a concert every term and
never enough rehearsal. Voices will break, stars will leave, and anyone who's
unsure of a line will sing whatever they hear beside them. Type help for the
commands, or rules for how it all works.

== Year 1, autumn (concert 1 of 30) ==
The choir sings at Lantern Night, which calls for tender songs.
Next term: the Town Wedding (joyful).
Singers: 14. Reputation: 30. Rehearsal hours left: 6.
Program: not chosen yet.
Cup: Bronze, test piece 9, 210 to beat. Not entered.

  status                      the term, the occasion and the hours left
  roster                      every singer's voice, strength and part
  singer NAME                 one singer, and what they've rehearsed
  rows                        who stands where
  songs                       the library
  song N                      one song's parts, ranges and hard passages
  program N N [N]             pick two or three songs for the concert
  assign NAME... PART [in N]  give singers a part, in every song or in one
  stand NAME... PLACE         line singers up, from a place such as B3
  swap NAME NAME              have two singers change places
  chalk                       mark everyone's place, replacing earlier marks
  restore                     send singers back to their chalk marks
  rehearse N [PART]           an hour with everyone, or with one section
  coach NAME                  an hour on one singer's ear and confidence
  preview [N...]              see how the program would go; it's free
  concert                     sing the program, and end the term
  cup                         this year's County Cup, and your results
  enter                       enter this year's cup, in autumn or spring
  withdraw                    pull out of the cup; in summer it costs reputation
  history                     your concerts so far
  rules                       how singing, rehearsal and scores work
  help                        this list
  quit                        leave the game

You haven't given a concert yet.

Name   Age  Leaves  Voice    Range    Ear  Conf  Strength  Place  Sings
Tess*   17  year 1  soprano  Bb3-Ab5   92    90        91  A1     soprano
Esme    14  year 4  soprano  B3-A5     56    69        60  B1     soprano
Omar    12  year 6  treble   C4-F#5    43    66        50  C1     soprano
Zoe     11  year 7  treble   C#4-G5    41    49        43  A2     soprano
Milo     9  year 9  treble   C#4-G5    22    46        30  B2     soprano
Suki    16  year 2  alto     F3-D5     75    57        69  A4     alto
Dara    13  year 5  alto     F3-D5     49    62        53  B4     alto
Seth    12  year 6  treble   A3-Eb5    40    42        40  C4     alto
Bram    10  year 8  treble   A3-Eb5    25    54        34  A5     alto
Ada     10  year 8  treble   Bb3-E5    24    51        33  A3     alto
Ned     16  year 2  tenor    C3-Ab4    75    52        67  A6     tenor
Felix   15  year 3  tenor    C3-Ab4    58    62        59  B6     tenor
Zeb     17  year 1  bass     G2-E4     70    70        70  A7     bass
Hamid   15  year 3  bass     F#2-Eb4   63    61        62  B7     bass

No  Title                        Mood     Grade  Appeal  Known  Last sung
 1  Letter from Crow Lane        tender       1      68     0%
 2  Hurrah for the Salt Road     joyful       1      56     0%
 3  Riddle of Tanner's Hill      playful      1      56     0%
 4  Nightfall on the Salt Road   solemn       1      56     0%
 5  Daybreak on Candle Street    joyful       2      64     0%
 6  Home to the Old Ferry        tender       2      76     0%
 7  Nightfall on the North Gate  solemn       2      64     0%
 8  Geese at the Old Ferry       playful      2      64     0%
 9  Lullaby of the North Gate    tender       3      84     0%

9. Lullaby of the North Gate: tender, grade 3, appeal 84
Soprano, E4-F#5: 5 singers, 0% known
  opening  B4  C#5 B4  B4  B4  B4  Bb4 B4   difficulty 55
  verse    B4  B4  B4  B4  B4  C#5 C#5 C#5  difficulty 55
  bridge   B4  Bb4 Ab4 F#4 Ab4 F#4 F#4 F#4  difficulty 55
  finale   E4  F#4 Ab4 Bb4 B4  C#5 E5  F#5  difficulty 73  quick run
Alto, Bb3-Ab4: 5 singers, 0% known
  opening  Eb4 C#4 Eb4 C#4 B3  B3  Bb3 B3   difficulty 55
  verse    B3  C#4 E4  E4  Eb4 B3  C#4 B3   difficulty 55
  bridge   F#4 F#4 Eb4 F#4 Ab4 Ab4 F#4 F#4  difficulty 55
  finale   G4  F#4 F4  E4  Eb4 D4  C4  B3   difficulty 79  chromatic slide
Tenor, E3-E4: 2 singers, 0% known
  opening  F#3 Ab3 Ab3 F#3 E3  Ab3 Bb3 B3   difficulty 55
  verse    Ab3 Bb3 B3  B3  B3  B3  Bb3 Ab3  difficulty 55
  bridge   F#3 Bb3 B3  Ab3 Ab3 Bb3 Bb3 F#3  difficulty 55
  finale   E3  C#4 E3  E4  F#3 C#4 F#3 Bb3  difficulty 75  wide leaps
Bass, B2-B3: 2 singers, 0% known
  opening  F#3 E3  Eb3 C#3 B2  C#3 C#3 Eb3  difficulty 55
  verse    Eb3 E3  E3  C#3 Eb3 C#3 C#3 Eb3  difficulty 55
  bridge   F#3 Ab3 B3  Bb3 B3  Bb3 F#3 E3   difficulty 55
  finale   E3  F#3 E3  E3  F#3 F#3 F#3 E3   difficulty 67  off-beat entry

Omar is 12, and a steady learner. Voice: treble, C4-F#5. Ear 43, confidence 66,
strength 50. Stands at C1, and sings soprano.
This voice will break at thirteen or fourteen.

