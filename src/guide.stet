// The rules, as the player reads them.
import ./concerts { mood_bonus, short_program_percent, stale_terms }
import ./cup { Class, heavy_defeat, late_withdrawal_cost, rival_rise, winner_reputation }
import ./game { hours_per_term, max_nerves }
import ./growth { leaving_age, quitting_confidence }
import ./practice { sectional_gain, together_gain }
import ./prose { listed, paragraph }

pub fn rules() -> Text {
  classes = Class.all.map(class => {
    "{class.title} (top grade {class.top_grade}, {class.rival}, first mark {class.first_mark}, "
      + "{class.points.with_noun("point", "points")})"
  })

  topics: List<Text> = [
    "EACH TERM. Look at the songs, pick a program, and preview it. Assign parts and arrange the rows "
      + "as often as you like, spend your {hours_per_term} hours, and give the concert.",
    "HOLDING A LINE. A singer's readiness is three quarters of their strength, plus half of what they "
      + "know of that part of that song, give or take {max_nerves} for nerves. A changing voice and notes "
      + "out of range lower it. If it reaches the passage's difficulty, they hold their line, "
      + "unless they'd have to leave out most of its notes.",
    "FOLLOWING. Anyone else copies the loudest singer who's holding a line in the eight places around "
      + "them, whatever line that is. Strong singers are louder, and are heard best from beside or "
      + "behind. With nobody to copy, a singer is lost.",
    "REHEARSAL. An hour teaches the whole choir {together_gain}% of a song, or one section "
      + "{sectional_gain}%. It's never forgotten, but it's no use on another part.",
    "THE SCORE. The audience wants all four lines, and hears the front row most. A wrong line is worse "
      + "than silence, unless that line is short of voices. A song's score is its singing times its "
      + "appeal, which rises with the grade, gains "
      + "{mood_bonus} in the occasion's mood, and drops for {stale_terms} terms after it's sung. A "
      + "program of two songs gets {short_program_percent}% of its score. Your final score is the "
      + "average of your concerts, plus the points of every cup that you win.",
    "GROWING UP. Boys' voices break at thirteen or fourteen, and they stay on their old part until you "
      + "move them. Singers graduate in the summer once they're {leaving_age}. Holding a line builds "
      + "confidence and straying wears it down, and below {quitting_confidence} a child gives up. A "
      + "boy loses a quarter of his confidence when his voice cracks. Good concerts build a "
      + "reputation, which brings more and better newcomers.",
    "THE COUNTY CUP. The classes are {listed(classes)}. You start in Bronze. Each autumn, a song "
      + "that's never been a test piece is set: the hardest that your class allows, and then the "
      + "newest. Enter in autumn or spring, for that year alone, and your summer concert has to "
      + "include it. Withdrawing is free until summer, when it costs {late_withdrawal_cost} reputation.",
    "THE ADJUDICATOR adds up three marks: the test piece's singing, the percentage of singers who "
      + "hold their own line in it without copying, and the best of your other songs, as singing "
      + "times (5 + grade) / 10. Preview the test piece with another song to see them. A total above "
      + "the rival's mark wins, and a tie loses. A win moves you up a class, adds {winner_reputation} "
      + "reputation, and raises that rival's mark by {rival_rise} for good. Losing by {heavy_defeat} or more moves "
      + "you down.",
  ]
  topics.map(topic => paragraph(topic)).join("\n\n")
}
