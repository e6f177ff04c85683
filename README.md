# The Changing Voices

A terminal game in which you direct a town's youth choir for ten years. Each term you pick two or
three songs, assign parts, arrange three rows and spend six hours of rehearsal. Then the Gazette
reviews every passage, and over the holidays voices break, stars graduate and new children join.
A singer who's unsure of a line copies the loudest neighbor, whatever that neighbor is singing.

## Playing

    stet build
    tmp/main --seed 1

Without `--seed` you get a random town. Type `help` for the commands, and `rules` for how it all
works. Here's a first term in town 1. The preview shows that Kit, an alto, would copy the tenor next
to him, so he moves in among the altos.

    songs
    program 1 6 9
    preview 1
    stand Kit B3
    rehearse 9
    rehearse 9
    rehearse 9
    rehearse 6
    rehearse 6
    rehearse 1 alto
    concert

The game touches no files, but the same seed and lines always give the same game. So this command
keeps your moves, and picks up where you left off when you run it again. Leave with Ctrl-D.

    touch moves; { grep -vix quit moves; tee -a moves; } | tmp/main --seed 1

## What's proved
- In every passage of a concert, each note is within its singer's range on that night.
- A singer on another part is following someone in the eight places around them, who is holding that
  part. Nobody is lost while one of those neighbors is holding a line.
- A rehearsal adds practice only to its own song, and only to the part that each singer has in it at
  the time. No other order or concert changes practice, and none is stored for a child who has yet
  to join. A singer's readiness doesn't depend on practice of any other part, song or singer.
- No two singers share a place.
- Each rehearsal or lesson takes one of the hours that are left, no other order takes any, and an
  order that's refused changes nothing.
- Each term has one concert, there are at most thirty, and one is refused only if there's no program
  or the game is over.

## What's only tested
How ranges change with age, which neighbor is loudest, how much an hour teaches, the songs, the
scores, who leaves and joins, the reading of commands, and the wording of reviews and screens.
Scripted directors play whole games, to check that parts, rows and rehearsal each matter, and so do
random lines, to check that a game reaches its end and replays the same. Indexes and number ranges
are checked at run time where they aren't proved.
