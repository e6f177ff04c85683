# Reviews

## 2027-01-07, after chalk and restore
No bug was found.

### What was tried
- 900 whole games (towns 0 to 899) through the built program, with careless and careful directors,
  against a separate model of places, practice and the cup. It checked 58,000 restores, who holds a
  line in each preview, whom the Gazette names, who leaves, reputation, the cup's marks and the final
  score. The games had wins in all three classes, 29 ties and 30 losses by exactly 30. No choir grew
  past 17 singers, so 18 and 19 weren't tried.
- Odd lines: signs and huge numbers, repeated names, commas, carriage returns, control and invalid
  bytes, a 100 MB line, 20,000 songs in one preview (each under a second), and the game piped into itself.
- The largest and smallest seeds, bad seeds, unreadable input and a full output device.
- README.md's command for keeping a game, on a terminal, left by Ctrl-C, Ctrl-D and `quit`. No move was lost.
- The owner's cases. ticket.jsonl and turns.jsonl match byte for byte. examples.jsonl differs only by
  the blank lines that the owner has since asked for.

### For the owner to decide
1. **`restore` can move a newcomer whom the player never moved.** This is the open question in NOTES.md.
   In town 1, type `chalk` and `stand Juno C7`, then `program 1 2` and `concert` three times, then
   `restore`. Dot, a new soprano of strength 37, had joined at Juno's mark, B1. She's sent to C7, out of
   earshot of every soprano, and the reply prints the rows without saying that she moved. The ticket
   says that newcomers stay where they are, but also that Juno goes back, and both can't hold.
2. **The Gazette can say that a child was led when they sang no note at all.** In town 8, type
   `assign Theo bass`, `stand Theo A6`, `stand Uri A5`, `program 3 1`, `rehearse 3 bass` and `concert`.
   The first song's bridge has "Uri led Theo" and "Idris and Theo left gaps where the notes were out of
   reach". Theo's range is C#4-G5 and that line is A2-C3, so he was silent throughout. He's rightly not
   counted as getting through the low notes. A follower was silent like this 100 times in the 900 games.
   Is "left gaps" close enough to "what really happened" (rule 6)?
3. **`quit` doesn't end the command that keeps a game.** After "You put down the baton.", the terminal
   waits for Ctrl-D or one more line, which is thrown away. README.md does say to leave with Ctrl-D.
