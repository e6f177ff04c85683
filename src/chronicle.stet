// The choir's story: the news between terms, and the look back at the end.
import ./calendar { occasion, term_name, years }
import ./cup { Verdict }
import ./game { Game }
import ./growth { News }
import ./prose { listed, paragraph }
import ./singers { Singer }

fn voice_news(singer: Singer) -> Text {
  change = match singer.stage() {
    :child => panic("a voice never changes back")
    :wobbling => "has turned breathy for a term"
    :slipping => "is starting to break"
    :cracking => "is cracking badly"
    :dropping => "has dropped again"
    :settled => "has settled as {singer.voice.adult.name}"
  }

  "{singer.name}'s voice {change}, and now spans {singer.range().text()}."
}

// Parts are the player's to change, so the news only points out a poor fit. A wobble will be
// over in a term, so it isn't worth losing practice for.
fn part_advice(game: Game, singer: Singer) -> Text {
  member = game.choir.members[game.choir.find(singer.name) else panic("the singer has stayed")]
  if singer.is_suited_to(member.section) or singer.stage() is :wobbling { return "" }
  " {singer.name} is still with the {member.section.section}, but {singer.natural_part().name} would fit better."
}

fn news_text(game: Game, item: News) -> Text {
  match item {
    :graduated(singer) => if singer.is_star() {
      "{singer.name} graduates a star, and leaves a hole that everyone will hear."
    } else {
      "{singer.name} graduates, with a card that everyone has signed."
    }
    :gave_up(singer) => "{singer.name} has lost heart, and gives up the choir at {singer.age()}."
    :joined(singer) => "{singer.name}, {singer.age()}, joins the {singer.natural_part().section}: "
      + "{singer.talent.description}, with strength {singer.strength()}."
    :voice_changed(singer) => voice_news(singer) + part_advice(game, singer)
    :became_star(singer) => "{singer.name} has become a star."
    :losing_heart(singer) => "{singer.name} is losing heart, and needs a lesson or a good neighbor."
    :last_year(singer) => "This is {singer.name}'s last year."
  }
}

table news_order(item: News) -> Int {
  :graduated(_) or :gave_up(_)        => 0
  :voice_changed(_)                   => 1
  :became_star(_) or :losing_heart(_) => 2
  :last_year(_)                       => 3
  :joined(_)                          => 4
}

// `game` is at the start of the new term.
pub fn bulletin(game: Game, news: [News]) -> Text {
  song = game.library.last() else panic("the library is never empty")
  items = news.sorted_by(item => news_order(item)).map(item => news_text(game, item))
    + ["New in the library: {song.title} ({Int(song.id)}), {song.mood.name}, grade {song.grade}."]
  "OVER THE HOLIDAYS\n" + items.map(item => "- " + paragraph(item, 2).trim_start()).join("\n")
}

pub fn announcement(verdict: Verdict) -> Text {
  class = verdict.contest.class
  outcome = if verdict.is_won() { "won against" } else { "lost to" }
  var text = "{verdict.marks.text()}\n"
  text.add("{class.title} cup {outcome} {class.rival} ({verdict.contest.mark_to_beat}).")
  if verdict.year < years { text.add(" Next year: {verdict.next_class().title}.") }
  text
}

// A line for each concert, with a bar for its score.
pub fn history(game: Game) -> Text {
  if game.past.is_empty() { return "You haven't given a concert yet." }
  lines = game.past.map(concert => {
    songs = concert.songs.map(id => "{Int(id)}").join(" ")
    score = "{concert.score}".pad_start(3)
    "{term_name(concert.term).pad_end(17)}songs {songs.pad_end(9)}{score} {"#".repeat(concert.score / 3)}"
  })

  lines.map(line => copy line.trim_end()).join("\n")
}

// Cups can take a final score past 100.
table legacy(final_score: Int) -> Str {
  70..    => "They name the hall after you."
  58..=69 => "Other towns now send their children to your choir."
  45..=57 => "You leave a sound choir, and the town is sorry to see you go."
  30..=44 => "The committee thanks you, and gives you a clock."
  else    => "The committee has already advertised the post."
}

fn reckoning(average: Int, points: Int) -> Text {
  ending = "Final score: {average + points}. {legacy(average + points)}"
  if points == 0 { ending } else { "Average {average}, plus {points} for cups.\n{ending}" }
}

pub fn farewell(game: Game) -> Text {
  best = game.past.max_by(concert => concert.score) else panic("the game is over")
  average = game.past.sum(concert => concert.score) / game.past.size
  graduates = game.leavers.filter(leaver => leaver.has_graduated).map(leaver => leaver.singer)
  stars = graduates.filter(singer => singer.is_star()).map(singer => singer.name)
  var story = "{game.choir.admitted} children sang for you: {graduates.size} graduated, "
    + "{game.leavers.size - graduates.size} gave up, and {game.choir.members.size} are still in the rows. "
  if not stars.is_empty() { story.add("The town still talks of {listed(stars)}. ") }
  story.add(
    "Your finest night was {occasion(best.term).title} ({term_name(best.term)}), which scored {best.score}."
  )
  "TEN YEARS ON\n{history(game)}\n\n{paragraph(story)}\n\n{reckoning(average, game.cup.points())}"
}
