# The Changing Voices

This is a terminal game in which you direct a town's youth choir for ten years. Each term you pick two
or three songs, assign parts, arrange three rows of seven places and spend six hours of rehearsal. Then
the choir gives a concert, and the Gazette reviews every passage. Over the holidays voices break, stars
graduate and new children join. Your final score is the average of your thirty concerts, plus points
for any cups that you win.

A singer who's unsure of a line copies the loudest neighbor, whatever that neighbor is singing. So where
the children stand matters as well as what they've rehearsed.

## Your first term
Build the game, and start it in town 1. Without `--seed`, you get a random town.

```sh
stet build
tmp/main --seed 1
```

The first concert is Lantern Night, which calls for tender songs. List the library, pick its three tender
songs, and preview the first of them. A preview is free, and shows how a song would go without nerves.

```typed
songs
program 1 6 9
preview 1
```

Each singer who could have trouble gets a line, with a column for each passage. Kit, an alto who stands
at A5, would copy Ivo, the tenor next to him.

```printed
               opening 75  verse 83   bridge 70   finale 35
  A2 S Esme    <Ines       <Ines      <Ines       <Ines
  A3 A Imogen  <Lotte      <Lotte     <Lotte      LOST
  A4 A Lotte   ok?         ok?        ok?         LOST
  A5 A Kit     TENOR<Ivo   TENOR<Ivo  TENOR<Ivo~  TENOR<Ivo~
```

Move Kit in among the altos. Then spend five hours with the whole choir on the two harder songs, and
the last with the altos alone, and give the concert.

```typed
stand Kit B3
rehearse 9
rehearse 9
rehearse 9
rehearse 6
rehearse 6
rehearse 1 alto
concert
```

The Gazette's review begins like this. Kit no longer strays in the opening, though Tomas does.

```printed
THE GAZETTE on Lantern Night (Year 1, autumn)

Letter from the Millpond: singing 63, appeal 68, score 42
  Opening (87): Warm and sure. 1 of the 2 basses got through their quick run.
    Ines carried Esme; Juno carried Luca and Seth. Tomas followed Hugo onto the
    tenor line.
```

The concert scores 54, and spring begins with an empty program, six more hours and a new song in the
mood of its occasion. Those who stay keep their places, their parts and all that they've rehearsed. Type
`help` for the commands, `rules` for how it all works, and `quit` to leave.

## Keeping a game
The game saves nothing, but the same seed and lines always give the same game. This command, which needs
GNU sed, replays the lines in the file `moves`, and then adds each line that you type to that file, up
to `quit` or Ctrl-D. It still waits for one of those after the last concert.

```sh
echo >> moves; { grep -aviw quit moves; LC_ALL=C sed -u '/^[ ,\t\r\f]*quit[ ,\t\r\f]*$/Iq' | tee -a moves; } | tmp/main --seed 1
```

Run it again to pick up where you left off. Open a kept game in one terminal at a time, since two would
mix up its moves.

## Chalk marks
`chalk` marks where every singer stands, and replaces any earlier marks. Try other rows, and if they're
worse, `restore` sends everyone who has a mark back to it. The marks last through concerts and holidays
until the next `chalk`, and neither command takes an hour.

Those who have left are skipped. Those who have joined since stay where they are, unless they're on the
mark of someone who's still in the choir. Then the two swap, as they would for `stand`.

## The County Cup
Each summer, your choir can compete against a rival in one of three classes.

| Class | Top grade | Rival | First mark to beat | Points |
|-|-|-|-|-|
| Bronze | 3 | Millbrook Juniors | 210 | 1 |
| Silver | 4 | Harbor Voices | 225 | 2 |
| Gold | 5 | Abbey Choristers | 240 | 3 |

You start in Bronze. Each autumn, a song that has never been a test piece is set: the one with the
highest grade that your class allows, and then the highest number. `cup` shows it, with your results.

Type `enter` in autumn or spring to enter for that year alone. Your summer concert then has to include
the test piece. `withdraw` is free until summer, when it costs 5 reputation. Neither takes an hour.

An adjudicator hears that concert, and adds up three marks, each rounded down. To see them in advance,
without nerves, preview the test piece with another song.
- The first is the singing of the test piece.
- The second, for independence, is the percentage of singers who held their own line, over the test
  piece's four passages. Copying a neighbor doesn't count.
- The third, for your own choice, is the best of your other songs, as singing × (5 + grade) / 10.

A total above the rival's mark wins, and a tie loses. A win moves you up a class, adds 10 reputation,
and raises that rival's mark by 5 for good. Losing by 30 or more moves you down. Each cup that you win
adds its class's points to your final score.

## What's proved
`stet prove` proves these rules for every game.

- Each note is within its singer's range, and comes from the line that they're on. A singer who can't hold
  their line copies the loudest neighbor within earshot who is holding one, or else is lost.
- Practice counts only for that singer, song and part. Only a rehearsal changes it, and a newcomer has none.
- A concert sings the program in order. Its nerves depend only on the seed, the term, the size of the
  choir and each song's position in the program. A preview sings by the same rules, without nerves.
- An order, such as `assign` or `rehearse`, is obeyed if the rules allow it. Otherwise it's refused, and
  changes nothing. Each rehearsal or lesson takes one of the six hours, and no other order takes any.
  Looking at a screen or a preview changes nothing.
- Singers get the parts and places that you give them, and no two share a place. The chalk marks last
  until the next `chalk`, and `restore` puts everyone who has a mark on it.
- In the holidays, a singer leaves just if they're 18 at the end of a summer, or their confidence is below
  15. The news warns of everyone at 25 or less, and nobody gives up without that warning the term before.
- The choir always has 12 to 19 singers. Each term has one concert, and there are at most thirty.
- An entered choir's summer concert is judged on its own singing, and wins just if it beats the mark. The
  class, test piece and mark are set by the rules above, and nothing that you type that year changes them.

## What's only tested
The proofs are about what happens inside the game. They don't show that it never crashes, and they leave
the following to `stet test --scripts`.

- Reading your lines and all that's printed are only tested. In whole games, the Gazette, the holiday
  news, the cup's results and the effects of typed orders are compared with separate, plain models
  (gazette.tests, holidays.tests, secretary.tests and diary.tests in src/).
- The proofs take as given a singer's range, strength and confidence, a line's difficulty, how voices carry
  within earshot, the draw of the nerves, and how singing, appeal and scores are worked out. Those are
  only tested, as are the songs, who joins, and where a singer ends up when they're moved to make room
  for another, as the second singer in a `swap` is.
- Scripted directors check that parts, rows and rehearsal each raise the final score.
- The scripts in test/ run the built program. They check all that it prints in the owner's examples and in
  three more whole games, this page's first term, and the command for keeping a game.
