THE CHANGING VOICES (seed 1)

You have the town's youth choir for 10 years, with a concert every term and
never enough rehearsal. Voices will break, stars will leave, and anyone who's
unsure of a line will sing whatever they hear beside them. Type help for the
commands, or rules for how it all works.

== Year 1, autumn (concert 1 of 30) ==
The choir sings at Lantern Night, which calls for tender songs.
Next term: the Town Wedding (joyful).
Singers: 14. Reputation: 30. Rehearsal hours left: 6.
Program: not chosen yet.
Cup: Bronze, test piece 9, 210 to beat. Not entered.

EACH TERM. Look at the songs, pick a program, and preview it. Assign parts and
arrange the rows as often as you like, spend your 6 hours, and give the concert.

HOLDING A LINE. A singer's readiness is three quarters of their strength, plus
half of what they know of that part of that song, give or take 8 for nerves. A
changing voice and notes out of range lower it. If it reaches the passage's
difficulty, they hold their line, unless they'd have to leave out most of its
notes.

FOLLOWING. Anyone else copies the loudest singer who's holding a line in the
eight places around them, whatever line that is. Strong singers are louder, and
are heard best from beside or behind. With nobody to copy, a singer is lost.

REHEARSAL. An hour teaches the whole choir 15% of a song, or one section 40%.
It's never forgotten, but it's no use on another part.

THE SCORE. The audience wants all four lines, and hears the front row most. A
wrong line is worse than silence, unless that line is short of voices. A song's
score is its singing times its appeal, which rises with the grade, gains 12 in
the occasion's mood, and drops for 3 terms after it's sung. A program of two
songs gets 88% of its score. Your final score is the average of your concerts,
plus the points of every cup that you win.

GROWING UP. Boys' voices break at thirteen or fourteen, and they stay on their
old part until you move them. Singers graduate in the summer once they're 18.
Holding a line builds confidence and straying wears it down, and below 15 a
child gives up. A boy loses a quarter of his confidence when his voice cracks.
Good concerts build a reputation, which brings more and better newcomers.

THE COUNTY CUP. The classes are Bronze (top grade 3, Millbrook Juniors, first
mark 210, 1 point), Silver (top grade 4, Harbor Voices, first mark 225, 2
points) and Gold (top grade 5, Abbey Choristers, first mark 240, 3 points). You
start in Bronze. Each autumn, a song that's never been a test piece is set: the
hardest that your class allows, and then the newest. Enter in autumn or spring,
for that year alone, and your summer concert has to include it. Withdrawing is
free until summer, when it costs 5 reputation.

THE ADJUDICATOR adds up three marks: the test piece's singing, the percentage of
singers who hold their own line in it without copying, and the best of your
other songs, as singing times (5 + grade) / 10. Preview the test piece with
another song to see them. A total above the rival's mark wins, and a tie loses.
A win moves you up a class, adds 10 reputation, and raises that rival's mark by
5 for good. Losing by 30 or more moves you down.

