# Reviews

## 2027-01-07, after chalk and restore
No bug was found.

### What was tried
- 900 whole games (towns 0 to 899) through the built program, with careless and careful directors,
  against a separate model of places, practice and the cup. It checked 58,000 restores, who holds a
  line in each preview, whom the Gazette names, who leaves, reputation, the cup's marks and the final
  score. The games had wins in all three classes, 29 ties and 30 losses by exactly 30. No choir grew
  past 17 singers, so 18 and 19 weren't tried.
- Odd lines: signs and huge numbers, repeated names, commas, carriage returns, control and invalid
  bytes, a 100 MB line, 20,000 songs in one preview (each under a second), and the game piped into itself.
- The largest and smallest seeds, bad seeds, unreadable input and a full output device.
- README.md's command for keeping a game, on a terminal, left by Ctrl-C, Ctrl-D and `quit`. No move was lost.
- The owner's cases. ticket.jsonl and turns.jsonl match byte for byte. examples.jsonl differs only by
  the blank lines that the owner has since asked for.

### For the owner to decide
1. **`restore` can move a newcomer whom the player never moved.** This is the open question in NOTES.md.
   In town 1, type `chalk` and `stand Juno C7`, then `program 1 2` and `concert` three times, then
   `restore`. Dot, a new soprano of strength 37, had joined at Juno's mark, B1. She's sent to C7, out of
   earshot of every soprano, and the reply prints the rows without saying that she moved. The ticket
   says that newcomers stay where they are, but also that Juno goes back, and both can't hold.
2. **The Gazette can say that a child was led when they sang no note at all.** In town 8, type
   `assign Theo bass`, `stand Theo A6`, `stand Uri A5`, `program 3 1`, `rehearse 3 bass` and `concert`.
   The first song's bridge has "Uri led Theo" and "Idris and Theo left gaps where the notes were out of
   reach". Theo's range is C#4-G5 and that line is A2-C3, so he was silent throughout. He's rightly not
   counted as getting through the low notes. A follower was silent like this 100 times in the 900 games.
   Is "left gaps" close enough to "what really happened" (rule 6)?
3. **`quit` doesn't end the command that keeps a game.** After "You put down the baton.", the terminal
   waits for Ctrl-D or one more line, which is thrown away. README.md does say to leave with Ctrl-D.

## 2027-01-07, a second look where that review didn't
No bug was found.

### What was tried
- **The largest choirs.** 60 whole games (towns 1000 to 1059) by a director who searches for the best parts,
  rows and hours. They had 720 concerts with 18 singers and 27 with 19, and final scores up to 90.
- **The worst ones.** 300 games (towns 2000 to 2149 and 3000 to 3149) with random parts and rows, half of
  them unrehearsed. Up to ten children left at once, and 2,777 newcomers had a leaver's name, with chalk down.
- **The numbers that the player reads,** in all of those games, against a separate model. Its formulas follow
  the code, but its facts come only from the screens. It checked each passage's mark in the preview and the
  Gazette (129,600 of each), the preview's labels, the bounds on nerves, appeal, "Last sung", "Known:" after a
  rehearsal, the rows, `restore`, confidence, "Leaves", "last year", and the farewell's counts and stars.
- **A kept game** whose moves are cut short, reached through a link, already finished, or open twice.
- README.md's first term, the options, input that comes a byte at a time, stopping and continuing the
  process, a million names in one `assign` (0.2 s), and 100,000 lines in one term (2 s).

### For the owner to decide
The three questions above are still open.

4. **A boy can give up with no warning.** In town 59, type `program 5 9` and `concert` three times. The news
   says "Milo has lost heart, and gives up the choir at 13", and never said that he was losing heart. His
   confidence was 25, just too high for the warning, and then one bad concert and his cracking voice took it
   below 15. In the 300 bad games, 64 of the 10,952 who gave up had no warning the term before. No rule
   promises one, and `rules` doesn't say that a cracking voice costs confidence. Should either?
5. **A kept game can resume somewhere other than where it was left,** and says nothing of it. Both cases use
   README.md's command, starting with no moves.
   - Paste the three lines `program 1 2`, `quit` and `concert` at once. The game stops before the concert,
     but the next sitting has sung it, and is in spring. Typed one at a time, the last line is dropped.
   - Open it in two terminals. Type `program 1 2` in the first, `program 3 4` in the second, and `concert` in
     the first, which sings songs 1 and 2. In the next sitting, that concert was of songs 3 and 4.
