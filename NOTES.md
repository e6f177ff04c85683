# Notes

## Open questions
- Should a game be saved? SPEC.md doesn't call for files, so the program touches none. A game is
  resumed by giving it the same seed and the same lines again.
- Should practice fade? SPEC.md says that it's remembered, so it never does, and a singer who goes
  back to an old part still knows it.
- Should nerves follow a song when the program is reordered? They belong to the concert's first, second
  and third song, so a player who replays a seed can try a song against another position's luck. The best
  order of three songs beats the worst by about 3 points, and sometimes by 8. Tying them to the song
  would change every seed's game, and so spoil the moves that players have kept.
- Should a child who strays add to the line that they join? They do, so now and then a wrong line gets
  a better mark than silence would. Counting only a line's own singers would change every seed's game.
- Should the last summer have graduations? The game ends with its concert, so those whom the roster
  shows as leaving in year 10 are counted as still in the rows, and the farewell names no star of theirs.

## Rules that must always hold
1. No singer produces a note outside their current range.
2. A singer is pulled onto another part only by someone who stands within earshot and is singing
   that part.
3. Practice belongs to one singer, one song and one part. Switching parts never carries it over, and
   a new child never inherits it.
4. Every singer has one place in the rows, and nobody shares it.
5. I get a term's few rehearsal hours and no more, and an order that's refused costs me nothing.
6. A review describes every passage, and says what really happened in it.
7. The game lasts ten years, with one concert every term, however badly it goes.

## Other rules
The `rules` command gives the player the main numbers.
- Everyone in the choir sings in every song. The rows have 21 places, for 12 to 19 singers.
- Only a singer who's holding their own line can be copied, so a wrong line never travels in a chain.
  If two are equally loud, the one on the listener's part wins.
- A note that's out of range is sung an octave away for half credit, or else left out. A singer who
  would be silent for most of a line can't hold it.
- Each part of a song has one difficult passage, or two from grade 4.
- A review counts a singer as getting through a difficult passage if they stayed on their line and
  sounded at least half of it. For high or low notes, they also have to reach the furthest as written.
- A part that's assigned for one song stays until that singer is given a part for every song.
- Moving to a place that's taken swaps the two singers.
- Any song in the library can be rehearsed, in the program or not. Unused hours are lost, and an
  hour that would teach nothing is refused. Singing a concert adds no practice.
- The program is cleared after each concert. Parts and places stay.
- The library starts with nine songs, and gains one each term in the mood of that term's occasion.
- A boy's voice breaks over three terms, and a girl's wobbles for one.
- Newcomers are 9 to 13, and get the part that fits them best and a free place. Each autumn they
  bring the choir up to 13, and one more for each 15 of reputation. In other terms, it's up to 12.
- A star is a singer with a strength of 90 or more.
- A preview is free and leaves out nerves. Of a term's orders, only the program's own order
  affects which nerves a song gets.
- When a voice changes, the news suggests another part only if it would fit better, and never for a wobble.
