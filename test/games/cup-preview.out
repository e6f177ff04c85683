THE CHANGING VOICES (seed 1)

You have the town's youth choir for 10 years, with a concert every term and
never enough rehearsal. Voices will break, stars will leave, and anyone who's
unsure of a line will sing whatever they hear beside them. Type help for the
commands, or rules for how it all works.

== Year 1, autumn (concert 1 of 30) ==
The choir sings at Lantern Night, which calls for tender songs.
Next term: the Town Wedding (joyful).
Singers: 14. Reputation: 30. Rehearsal hours left: 6.
Program: not chosen yet.
Cup: Bronze, test piece 9, 210 to beat. Not entered.

The choir spends an hour on Lullaby of Tanner's Hill. Hours left: 5.
Known: sopranos 15%, altos 15%, tenors 15%, basses 15%.

The choir spends an hour on Lullaby of Tanner's Hill. Hours left: 4.
Known: sopranos 30%, altos 30%, tenors 30%, basses 30%.

The choir spends an hour on Lullaby of Tanner's Hill. Hours left: 3.
Known: sopranos 45%, altos 45%, tenors 45%, basses 45%.

The choir spends an hour on Letter from the Old Ferry. Hours left: 2.
Known: sopranos 15%, altos 15%, tenors 15%, basses 15%.

The choir spends an hour on Letter from the Old Ferry. Hours left: 1.
Known: sopranos 30%, altos 30%, tenors 30%, basses 30%.

Lullaby of Tanner's Hill: singing 68, appeal 84, score 57
               opening 27  verse 85    bridge 76   finale 84
  A2 S Esme    <Ines       <Ines       <Ines       <Ines
  A3 A Imogen  LOST        <Lotte      <Lotte      <Lotte
  A4 A Lotte   LOST        ok          ok          ok
  A5 A Kit     TENOR<Ivo~  TENOR<Ivo~  TENOR<Ivo~  TENOR<Ivo~
  A6 T Ivo     ok          ok          ok?         ok
  A7 B Wilf    ok?         ok          ok          ok
  B1 S Juno    <Ines       ok          ok          ok
  B2 S Seth    <Ines       <Juno       <Juno       <Juno
  B4 A Willa   LOST        ok?         ok?         ok?
  B6 T Hugo    ok?         ok?         BASS<Tomas  ok?
  B7 B Tomas   TENOR<Hugo  ok          ok          ok
  C1 S Luca    LOST        ok?         ok?         ok?
  C4 A Rory    LOST        ok?         ok?         ok?
  alto line    MISSING     ok          ok          ok

ok? = nerves could tip them   <Ada = copies Ada   ALTO = pulled onto that line
~ = some of the notes are out of their range

Letter from the Millpond: singing 65, appeal 68, score 44
               opening 75  verse 83   bridge 70   finale 35
  A2 S Esme    <Ines       <Ines      <Ines       <Ines
  A3 A Imogen  <Lotte      <Lotte     <Lotte      LOST
  A4 A Lotte   ok?         ok?        ok?         LOST
  A5 A Kit     TENOR<Ivo   TENOR<Ivo  TENOR<Ivo~  TENOR<Ivo~
  A6 T Ivo     ok          ok         ok?         ok
  A7 B Wilf    ok?         ok         ok          ok
  B1 S Juno    ok?         ok?        <Ines       ok?
  B2 S Seth    <Juno       <Juno      <Ines       <Juno
  B4 A Willa   ok?         ok?        ok?         LOST
  B6 T Hugo    ok?         ok?        BASS<Tomas  ok?
  B7 B Tomas   TENOR<Hugo  ok?        ok?         ok?
  C1 S Luca    ok?         ok?        LOST        ok?
  C4 A Rory    <Willa      <Willa     <Willa      LOST
  alto line    ok          ok         ok          MISSING

Lullaby of Tanner's Hill: singing 68, appeal 84, score 57
               opening 27  verse 85    bridge 76   finale 84
  A2 S Esme    <Ines       <Ines       <Ines       <Ines
  A3 A Imogen  LOST        <Lotte      <Lotte      <Lotte
  A4 A Lotte   LOST        ok          ok          ok
  A5 A Kit     TENOR<Ivo~  TENOR<Ivo~  TENOR<Ivo~  TENOR<Ivo~
  A6 T Ivo     ok          ok          ok?         ok
  A7 B Wilf    ok?         ok          ok          ok
  B1 S Juno    <Ines       ok          ok          ok
  B2 S Seth    <Ines       <Juno       <Juno       <Juno
  B4 A Willa   LOST        ok?         ok?         ok?
  B6 T Hugo    ok?         ok?         BASS<Tomas  ok?
  B7 B Tomas   TENOR<Hugo  ok          ok          ok
  C1 S Luca    LOST        ok?         ok?         ok?
  C4 A Rory    LOST        ok?         ok?         ok?
  alto line    MISSING     ok          ok          ok

Letter from the Old Ferry: singing 66, appeal 76, score 50
               opening 34    verse 78   bridge 78   finale 77
  A2 S Esme    ok?           <Ines      ok?         ok?
  A3 A Imogen  SOPRANO<Esme  <Lotte     <Lotte      <Lotte
  A4 A Lotte   LOST          ok         ok          ok
  A5 A Kit     TENOR<Ivo~    TENOR<Ivo  TENOR<Ivo~  TENOR<Ivo
  A6 T Ivo     ok            ok         ok?         ok
  A7 B Wilf    ok            ok         ok          ok?
  B1 S Juno    ok            <Ines      ok          ok
  B2 S Seth    <Juno         <Ines      <Juno       <Juno
  B4 A Willa   LOST          ok         ok          ok
  B6 T Hugo    ok            ok         BASS<Tomas  ok
  B7 B Tomas   ok            ok         ok          TENOR<Hugo
  C1 S Luca    ok            LOST       ok          ok
  C4 A Rory    LOST          ok?        ok?         ok?
  alto line    MISSING       ok         ok          ok

ok? = nerves could tip them   <Ada = copies Ada   ALTO = pulled onto that line
~ = some of the notes are out of their range
Adjudicator: test piece 68, independence 58, own choice 46, total 172.

