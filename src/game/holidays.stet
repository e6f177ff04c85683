// From one term's concert to the start of the next.
part of game

fn Game.begin_term(edit self, last_concert: Concert, verdict: Verdict?) -> List<News> {
  proved require if verdict is some(judged) { judged.contest == @cup.contest() }
  proved require identical(@choir.members, last_concert.members)
  claim keeps_the_holiday_rules(
    last_concert.members,
    old @choir.admitted,
    @choir.members,
    result,
    last_concert.term,
  )
  claim @hours_left == 6
  claim @library.size == old @library.size + 1 and (old @library).is_prefix_of(@library)
  claim @library[@library.size - 1].mood == occasion(@term).mood
  claim @cup.verdicts == old @cup.verdicts
  claim if @term % 3 == 0 {
    is_next_year(@cup, old @cup.contests, verdict, @library)
  } else {
    @cup == old @cup
  }

  var children = dice(@seed, @term, :children), music = dice(@seed, @term, :music)
  @hours_left = hours_per_term

  // Each term brings a song for its occasion, and they get harder over the years.
  grade = music.between(2 + year(@term) / 6, min(3 + year(@term) / 3, 5))
  add_song(edit @library, occasion(@term).mood, grade, edit music)
  if season(@term) is :autumn { @cup.begin_year(verdict, @library) }

  former_names = @leavers.map(leaver => leaver.singer.name)
  news = pass_term(edit @choir, last_concert, @reputation, former_names, edit children)
  @leavers.append(leavers(news))
  news
}
