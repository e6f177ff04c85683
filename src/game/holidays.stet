// From one term's concert to the start of the next.
part of game

// `@term` is already the new term. `verdict` is that of the last concert, if it was judged.
fn Game.begin_term(edit self, last_concert: Concert, verdict: Verdict?) -> List<News> {
  proved require if verdict is some(judged) { judged.contest == @cup.contest() }
  proved require identical(@choir.members, last_concert.members) and @term == last_concert.term + 1
  claim begins_the_term(old self, verdict, result, self)
  claim @cup.verdicts == old @cup.verdicts

  var children = dice(@seed, @term, :children), music = dice(@seed, @term, :music)
  @hours_left = hours_per_term

  // Each term brings a song for its occasion, and they get harder over the years.
  grade = music.between(2 + year(@term) / 6, min(3 + year(@term) / 3, 5))
  add_song(edit @library, occasion(@term).mood, grade, edit music)
  if season(@term) is :autumn { @cup.begin_year(verdict, @library) }

  former_names = @leavers.map(leaver => leaver.singer.name)
  news = pass_term(edit @choir, last_concert, @reputation, former_names, edit children)
  @leavers.append(leavers(news))
  news
}

// The new term has six hours, and one more song in the mood of its occasion. The choir has been
// through the holidays, and the contest and the entry stand until a new year begins.
spec fn begins_the_term(before: Game, verdict: Verdict?, news: [News], after: Game) -> Bool {
  (was, now) = (before.choir, after.choir)
  after.term >= 1
    and after.hours_left == 6
    and after.library.size == before.library.size + 1
    and before.library.is_prefix_of(after.library)
    and after.library[after.library.size - 1].mood == occasion(after.term).mood
    and keeps_the_holiday_rules(was.members, was.admitted, now.members, news, after.term - 1)
    and if after.term % 3 == 0 {
      is_next_year(after.cup, before.cup.contests, verdict, after.library)
    } else {
      keeps_the_contest(before.cup, after.cup)
    }
}

spec fn keeps_the_contest(before: Cup, after: Cup) -> Bool {
  after.contests == before.contests and after.is_entered == before.is_entered
}
