// The rules, as the player reads them.
import ./concerts { mood_bonus, short_program_percent, stale_terms }
import ./game { hours_per_term, nerves }
import ./growth { leaving_age, quitting_confidence }
import ./practice { sectional_gain, together_gain }
import ./prose { paragraph }

pub fn rules() -> Text {
  topics: List<Text> = [
    "EACH TERM. Look at the songs, pick a program, and preview it. Assign parts and arrange the rows "
      + "as often as you like, spend your {hours_per_term} hours, and give the concert.",
    "HOLDING A LINE. A singer's readiness is three quarters of their strength, plus half of what they "
      + "know of that part of that song, give or take {nerves} for nerves. A changing voice and notes "
      + "out of range lower it. If it reaches the passage's difficulty, they hold their line, "
      + "unless they'd have to leave out most of its notes.",
    "FOLLOWING. Anyone else copies the loudest singer who's holding a line in the eight places around "
      + "them, whatever line that is. Strong singers are louder, and are heard best from beside or "
      + "behind. With nobody to copy, a singer is lost.",
    "REHEARSAL. An hour teaches the whole choir {together_gain}% of a song, or one section "
      + "{sectional_gain}%. It's never forgotten, but it's no use on another part.",
    "THE SCORE. The audience wants all four lines, and hears the front row most. A wrong line is worse "
      + "than silence, unless that line is short of voices. A song's score is its singing times its "
      + "appeal, which rises with the grade, gains "
      + "{mood_bonus} in the occasion's mood, and drops for {stale_terms} terms after it's sung. A "
      + "program of two songs gets {short_program_percent}% of its score. Your final score is the "
      + "average of your concerts.",
    "GROWING UP. Boys' voices break at thirteen or fourteen, and they stay on their old part until you "
      + "move them. Singers graduate in the summer once they're {leaving_age}. Holding a line builds "
      + "confidence and straying wears it down, and below {quitting_confidence} a child gives up. Good "
      + "concerts build a reputation, which brings more and better newcomers.",
  ]
  topics.map(topic => paragraph(topic)).join("\n\n")
}
