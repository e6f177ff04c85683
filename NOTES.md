# Notes

## Rules that must always hold
1. No singer produces a note outside their current range.
2. A singer is pulled onto another part only by someone who stands within earshot and is singing
   that part.
3. Practice belongs to one singer, one song and one part. Switching parts never carries it over, and
   a new child never inherits it.
4. Every singer has one place in the rows, and nobody shares it.
5. I get a term's few rehearsal hours and no more, and an order that's refused costs me nothing.
6. A review describes every passage, and says what really happened in it. A follower who sounded no
   note is named only in a sentence that says so. Each leader has one such sentence, after those on
   who went onto another line.
7. The game lasts ten years, with one concert every term, however badly it goes.
8. I win a cup just when I'm entered and the very singing that the Gazette describes, test piece
   included, beats the announced mark. If I never enter, the cup changes no singer, song or score.
9. Nothing that I do during a year changes its class, test piece or mark to beat.
10. If nobody has joined or left since I chalked, `restore` gives exactly the places that I chalked,
    whatever I've done in between. Neither command changes parts, practice, my program or my hours.
11. No child gives up unless the news of the holidays before said that they were losing heart.
12. My kept moves always replay to the same singers, singing and scores. A sitting ends at just the
    lines that the game takes for `quit`, in any capitals and with any spaces or commas around it, and
    nothing that I enter after that is played at the next sitting.

## Other rules
The `rules` command gives the player the main numbers.

### Singing and reviews
- Everyone in the choir sings in every song.
- If two neighbors are equally loud, a singer copies the one on their own part.
- A note that's out of range is sung an octave away for half credit, or else left out. A singer who
  would be silent for most of a line can't hold it.
- A child who strays adds to the line that they join, so now and then that beats silence.
- A review counts a singer as getting through a difficult passage if they stayed on their line and
  sounded at least half of it. For high or low notes, they also have to reach the furthest as written.

### Orders and replies
- Wherever a name is typed, it may have one `*` straight after it, whether or not that singer is a star.
- `assign` accepts a repeated name, and names each singer once, in the order first given. `stand` refuses one.
- A part that's assigned for one song stays until that singer is given a part for every song.
- Moving to a place that's taken swaps the two singers.
- If `restore` swaps a newcomer onto another singer's mark, they swap again.
- A chalk mark belongs to one child, so a newcomer with a leaver's name doesn't get theirs. Once
  everyone with a mark has left, `restore` moves nobody and prints the rows.
- Any song in the library can be rehearsed, in the program or not. Unused hours are lost, and an
  hour that would teach nothing is refused.
- A blank line follows the welcome and each reply, the last one included.

### Songs and singers
- The library starts with nine songs.
- Each part of a song has one difficult passage, or two from grade 4.
- A boy's voice breaks over three terms, and a girl's wobbles for one.
- When a voice changes, the news suggests another part only if it would fit better, and never for a wobble.
- Newcomers are 9 to 13, and get the part that fits them best and a free place. Each autumn they
  bring the choir up to 13, and one more for each 15 of reputation. In other terms, it's up to 12.
- A star is a singer with a strength of 90 or more.
- Nobody graduates after the last concert, so year 10's leavers count as still in the rows.

### The cup
- In summer, `enter` tells an entered choir "You're already entered.", and not that entries are closed.
- `withdraw` is refused, and so is free, when I'm not entered. A year that I withdraw from isn't judged.
- A song counts as having been a test piece even if I didn't enter that year.
- An early Silver test piece may be an easy one, if no harder song has arrived yet.
- A preview's adjudicator hears all the songs that it names, even more than three. Naming the test
  piece twice doesn't make it my own choice.
- A final score can pass 100, and then gets the best ending.
