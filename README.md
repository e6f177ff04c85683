# The Changing Voices

A terminal game in which you direct a town's youth choir for ten years. Each term you pick two or
three songs, assign parts, arrange three rows and spend six hours of rehearsal. Then the Gazette
reviews every passage, and over the holidays voices break, stars graduate and new children join.
A singer who's unsure of a line copies the loudest neighbor, whatever that neighbor is singing.

## Playing

    stet build
    tmp/main --seed 1

Without `--seed` you get a random town. Type `help` for the commands, and `rules` for how it all
works. Here's a first term in town 1. The preview shows that Kit, an alto, would copy the tenor next
to him, so he moves in among the altos.

    songs
    program 1 6 9
    preview 1
    stand Kit B3
    rehearse 9
    rehearse 9
    rehearse 9
    rehearse 6
    rehearse 6
    rehearse 1 alto
    concert

The game touches no files, but the same seed and lines always give the same game. So this command
keeps your moves, and picks up where you left off when you run it again. It needs GNU sed.

    echo >> moves; { grep -aviw quit moves; LC_ALL=C sed -u '/^[ ,\t\r\f]*quit[ ,\t\r\f]*$/Iq' | tee -a moves; } | tmp/main --seed 1

Leave with Ctrl-D, or with `quit` on a line of its own, after which nothing is kept. Open a kept game in
one terminal at a time, since two would mix up its moves.

## Chalk marks
`chalk` marks where every singer stands, and replaces any earlier marks. Try other rows, and if they're
worse, `restore` sends everyone who has a mark back to it. The marks last through concerts and holidays
until the next `chalk`, and neither command takes an hour.

Those who have left are skipped. Those who have joined since stay where they are, unless they're on the
mark of someone who's still in the choir. Then the two swap, as they would for `stand`.

## The County Cup
| Class | Top grade | Rival | First mark to beat | Points |
|-|-|-|-|-|
| Bronze | 3 | Millbrook Juniors | 210 | 1 |
| Silver | 4 | Harbor Voices | 225 | 2 |
| Gold | 5 | Abbey Choristers | 240 | 3 |

You start in Bronze. Each autumn, a song that has never been a test piece is set: the one with the
highest grade that your class allows, and then the highest number. `cup` shows it, with your results.

`enter` in autumn or spring, for that year alone, and your summer concert has to include the test
piece. `withdraw` is free until summer, when it costs 5 reputation. Neither takes an hour.

An adjudicator hears that concert, and adds up three marks, each rounded down. To see them in advance,
without nerves, preview the test piece with another song.
- **Test piece:** its singing.
- **Independence:** the percentage of singers who held their own line, over its four passages. Copying
  a neighbor doesn't count.
- **Own choice:** the best of your other songs, as singing × (5 + grade) / 10.

A total above the rival's mark wins, and a tie loses. A win moves you up a class, adds 10 reputation,
and raises that rival's mark by 5 for good. Losing by 30 or more moves you down. Your final score is the
average of your concerts, plus the points of every cup that you've won.

## What's proved
In every passage of every concert:
- Each note is within its singer's range on that night, and comes from the line that they're on.
- Who holds their line is settled by the singer, the line, their nerves and their own practice of
  that part of that song. Practice of any other part, song or singer counts for nothing.
- Everyone else copies the loudest singer who's holding a line in the eight places around them. If
  there's none, they're lost. So nobody is pulled onto another part from out of earshot.
- The songs are those of the program, in its order, as they're written in the library.
- The nerves depend only on the seed, the term, the size of the choir and the song's position in the
  program. A preview sings by the same rules, without them.

Of every order, which is any command that changes the game, other than `concert`:
- It's obeyed if the rules allow it. Otherwise it's refused, and changes nothing. Looking at a screen or
  a preview changes nothing either.
- Each rehearsal or lesson takes one of the term's six hours, and no other order takes any.
- A rehearsal teaches each singer who attends 15% more of their own part in that song, or 40% if it's for
  one section, up to 100%. No other order or concert changes practice.
- Parts change only for those who are assigned one, and only in the songs that it's for.
- Singers stand where they're told to, others move only to make room, and no two share a place.

Of the chalk marks:
- `chalk` gives every singer a mark where they stand, and leaves no other marks. No other order, concert
  or holiday changes them, and a newcomer has none.
- `restore` puts everyone who has a mark on it. So if nobody has joined or left, it gives exactly the
  places that you chalked, whatever you did in between.
- A newcomer moves only if they were on the mark of someone who's still in the choir.
- Neither command changes anyone's parts or practice, or your program or hours.

From term to term:
- A singer graduates if they're 18 or more at the end of a summer, and gives up if their confidence is
  below 15. Either is in the news. Everyone else stays, a term older and with the same place and parts.
- Nobody gives up without being in the news of the holidays before as losing heart. That news has everyone
  whose confidence is 25 or less, no order lowers it, and nobody falls from above 25 to below 15 in a term.
- A newcomer starts with no practice, and the choir always has 12 to 19 singers.
- Each term has one concert, and there are at most thirty. `concert` is refused only if there's no
  program, the game is over, or you're entered for the cup and your summer program lacks the test piece.
- A concert is recorded with its songs and score, and then the program is cleared. The next term adds a
  song to the library, in the mood of its occasion.

Of the cup:
- If you're entered, your summer concert is judged. No other concert is. The three marks come from that
  concert's own singing. You win if their total is above the year's mark, and otherwise you lose.
- No line that you type during a year changes its class, test piece or mark to beat. Each autumn
  they're set by the rules above, and your entry lapses. No song is the test piece twice.
- Only `enter` enters you. Withdrawing in summer costs 5 reputation, down to 0, and no other order
  changes your reputation. A win adds 10 after the concert's own change, up to 100.
- No verdict is lost or changed, and the points are those of the cups that were won.

## Where the proofs stop
- They're about what happens inside the game. Turning your line into the right order, passing it on, and
  all that's printed are only tested.
- Which place a singer gets when they're moved to make room is only tested. That goes for the second
  singer in a `swap`, and for a newcomer who's on someone's mark.
- They take as given a singer's range, strength and confidence, a line's difficulty, how well a voice
  carries within earshot, the draw of the nerves, and how singing, appeal and scores are worked out.
- They don't show that the game never crashes. Indexes and number ranges are checked at run time where
  they aren't proved.

## What's only tested
- **Reviews.** In whole games, every sentence and mark of the Gazette is compared with what a separate,
  plain reporter makes of the singing (src/gazette.tests). In songs that are moved out of the choir's
  reach, it also checks that a child who sounded no note is named only to say so.
- **The holiday news.** In whole games, every item is compared with the choir before and after
  (src/holidays.tests), and everyone who gives up is looked for in the warnings that were printed before.
- **What's said of the cup.** In whole games, the status, `cup`, the verdict and the final score are
  compared with a plain secretary's books, which take each song's singing from the Gazette
  (src/secretary.tests). The preview's marks, and that a win counts before newcomers join, are tested
  by examples (src/cup_session.tests). test/games.sh checks the whole output of six short games.
- **What's said of the chalk marks,** by examples (src/chalk.tests). test/games.sh checks the whole
  output of six short games.
- **Never entering.** test/replay.sh checks all that's printed in three whole games that never enter the cup.
- **Resuming.** test/kept_game.sh runs the command above over several sittings, with stray keys.
  It also checks that `quit` ends it at once, and that nothing after it is played next time.
- **Typed lines.** In whole games of random orders, `chalk` and `restore` among them, the parts, places,
  practice, hours and program are compared with a diary that's kept by name, as are the singers' sheets
  and the news of who has left and joined (src/diary.tests).
- **Names.** Every command takes every name as the roster or the rows print it, and repeating names in an
  `assign` changes nothing (src/names.tests). test/games.sh checks the whole output of six short games,
  with such names, silent followers and a warning.
- **Reaching the end.** Games of random lines reach their thirtieth concert and replay the same, and
  test/play.sh plays one through the built program.
- **Balance.** Scripted directors check that parts, rows and rehearsal each matter.
- **The rest,** by examples and generated inputs: all that the proofs take as given, how ear and
  confidence grow, who joins, the songs, the preview's labels and the other screens.
