// Checks every item of the holiday news against the choir before and after.
import random
import ./chronicle { bulletin }
import ./choir { Member }
import ./game { Game }
import ./music { Part }
import ./player { say }
import ./singers { Singer }

// Counts the notes that a singer can't reach, in all five keys that a part may be written in.
fn out_of_reach(singer: Singer, part: Part) -> Int {
  var count = 0
  for shift in -2..=2 {
    for note in part.compass.low..=part.compass.high {
      if not singer.range().has(note + shift) { count += 1 }
    }
  }

  count
}

fn voice_item(member: Member) -> Text {
  (singer, name) = (member.singer, member.singer.name)
  change = match singer.stage() {
    :child => panic("a voice never changes back")
    :wobbling => "has turned breathy for a term"
    :slipping => "is starting to break"
    :cracking => "is cracking badly"
    :dropping => "has dropped again"
    :settled => "has settled as {singer.voice.adult.name}"
  }

  item = "{name}'s voice {change}, and now spans {singer.range().text()}."
  best = singer.natural_part()
  is_better = out_of_reach(singer, best) < out_of_reach(singer, member.section)
  if not is_better or singer.stage() is :wobbling { return item }
  "{item} {name} is still with the {member.section.section}, but {best.name} would fit better."
}

fn stayer_items(before: Singer, member: Member, is_autumn: Bool) -> List<Text> {
  singer = member.singer
  var items = List<Text>()
  if singer.range() != before.range() { items.push(voice_item(member)) }
  if before.strength() < 90 <= singer.strength() { items.push("{singer.name} has become a star.") }
  if singer.confidence <= 25 {
    items.push("{singer.name} is losing heart, and needs a lesson or a good neighbor.")
  }

  if is_autumn and singer.age() == 17 { items.push("This is {singer.name}'s last year.") }
  items
}

// `singer` is as they were when they left.
fn leaver_item(singer: Singer, is_autumn: Bool) -> Text {
  if is_autumn and singer.age() >= 18 and singer.strength() >= 90 {
    "{singer.name} graduates a star, and leaves a hole that everyone will hear."
  } else if is_autumn and singer.age() >= 18 {
    "{singer.name} graduates, with a card that everyone has signed."
  } else {
    expect singer.confidence < 15
    "{singer.name} has lost heart, and gives up the choir at {singer.age()}."
  }
}

// `game` is at the start of the new term.
fn plain_items(before: [Member], game: Game) -> List<Text> {
  is_autumn = game.term % 3 == 0
  song = game.library[game.term + 8]
  var items: List<Text> = [
    "New in the library: {song.title} ({game.term + 9}), {song.mood.name}, grade {song.grade}.",
  ]
  for earlier in before {
    if game.choir.members.first_where(member => member.id == earlier.id) is some(member) {
      items.append(stayer_items(earlier.singer, member, is_autumn))
    } else {
      leaver = game.leavers.last_where(each => each.singer.name == earlier.singer.name)
        else panic("whoever has left is remembered")
      items.push(leaver_item(leaver.singer, is_autumn))
    }
  }

  for member in game.choir.members {
    if before.any(earlier => earlier.id == member.id) { continue }
    singer = member.singer
    items.push(
      "{singer.name}, {singer.age()}, joins the {member.section.section}: "
        + "{singer.talent.description}, with strength {singer.strength()}."
    )
  }

  items
}

// Some children are put on any part, so that the advice meets every voice in every section. Only
// one section rehearses, so that there are children who stray after it until they give up.
fn direct_term(edit game: Game, edit rng: random.Rng) {
  for at in 0..game.choir.members.size {
    singer = game.choir.members[at].singer
    is_anywhere = singer.is_changing() or rng.below(4) == 0
    part = if is_anywhere { Part.all[rng.below(4)] } else { singer.natural_part() }
    game.obey(:assign([at], part, none))
  }

  game.obey(:program([game.library[0].id, game.library[1].id]))
  for hour in 0..6 {
    game.obey(:rehearse(game.program[hour % 2], :alto)) catch :nothing_to_learn | :empty_section {}
  }
}

test "the holiday news says what has happened, and nothing else" (seed: u64) {
  set_time_limit(120s)
  var game = Game.new(seed), rng = random.new(seed)
  for _ in 0..29 {
    direct_term(edit game, edit rng)
    evening = game.hold_concert()
    text = bulletin(game, evening.news).replace("\n  ", " ")
    printed = text.split_text("\n- ").map(item => copy item)
    expect printed[1..].sorted() == plain_items(evening.concert.members, game).sorted()
  }
}

test "a boy who's one bad concert and a cracked voice from giving up is said to be losing heart" {
  var game = Game.new(59), news = List<Text>()
  for _ in 0..3 {
    _ = say(edit game, "program 5 9")
    news.push(say(edit game, "concert"))
  }

  expect news[2].contains("Milo has lost heart, and gives up the choir at 13.")
  expect news[1].contains("Milo is losing heart, and needs a lesson or a good neighbor.")
}

// Nothing is rehearsed, and the songs are the newest, so children give up in most terms.
test "no child gives up unless the news before said that they were losing heart" (seed: u64) {
  set_time_limit(120s)
  var game = Game.new(seed), earlier = ""
  for term in 0..29 {
    game.obey(:program([game.library[term + 7].id, game.library[term + 8].id]))
    evening = game.hold_concert()
    text = bulletin(game, evening.news)
    for member in evening.concert.members {
      name = member.singer.name
      if text.contains("- {name} has lost heart") {
        expect earlier.contains("- {name} is losing heart")
      }
    }

    earlier = text
  }
}
