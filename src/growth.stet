// What happens to the choir between one concert and the next term.
import random { Rng }
import ./calendar { Term, season, year }
import ./choir { Choir, Member, has_same_parts }
import ./concerts { Concert }
import ./recruits { recruit }
import ./singers { Percent, Singer, adjusted, terms_per_year }
import ./singing { Showing }

pub const leaving_age = 18
pub const quitting_confidence = 15  // Anyone below this gives up.
const worrying_confidence = 25      // Anyone at or below this could give up next term.
const smallest_choir = 12

// Each singer is as they are after the change.
pub type News =
  | graduated(Singer)
  | gave_up(Singer)
  | joined(Singer)
  | voice_changed(Singer)
  | became_star(Singer)
  | losing_heart(Singer)
  | last_year(Singer)

pub data Leaver { singer: Singer, has_graduated: Bool }

// Those who have left, in the order of the news.
pub fn leavers(news: [News]) -> List<Leaver> {
  news.filter_map(item => match item {
    :graduated(singer) => Leaver { singer, has_graduated: true }
    :gave_up(singer) => Leaver { singer, has_graduated: false }
    else => none
  })
}

// The year at whose end a singer will graduate, if they stay.
pub fn final_year(singer: Singer, term: Term) -> Int {
  age_after_summer = (singer.age_in_terms + terms_per_year - term % terms_per_year) / terms_per_year
  year(term) + leaving_age - age_after_summer
}

// The confidence that a singer would come to, if every passage went this way.
table feeling(showing: Showing) -> Percent {
  :held            => 100
  :leaned          => 50
  :pulled or :lost => 0
}

// Returns how each passage of the concert went for the member at this position.
fn showings(concert: Concert, at: Size) -> List<Showing> {
  concert.performances.flat_map(performance => {
    own_part = concert.members[at].part(performance.song.id)
    performance.passages.map(heard => heard.sung[at].showing(own_part))
  })
}

// Confidence moves a quarter of the way to how the concert felt. The ear grows by talent, and a
// little more for a singer who mostly stood on their own feet.
fn grown(singer: Singer, night: [Showing]) -> Singer {
  // No one term takes a singer from above 25 to giving up.
  claim singer.confidence <= 25 or result.confidence >= 15

  felt = night.sum(showing => feeling(showing)) / night.size
  is_independent = 2 * night.count(showing => showing is :held) >= night.size
  var next = Singer {
    ..singer,
    age_in_terms: singer.age_in_terms + 1,
    ear: adjusted(singer.ear, singer.talent.growth - if is_independent { 0 } else { 1 }),
    confidence: adjusted(singer.confidence, (felt - singer.confidence) / 4),
  }

  // A voice that cracks shakes its owner.
  if next.stage() is :cracking { next.confidence = next.confidence * 3 / 4 }
  next
}

// Newcomers come in the autumn, and more of them to a choir with a good name. In other terms, they
// come only if the choir has grown too small.
fn wanted_size(is_new_year: Bool, reputation: Percent) -> Size {
  if is_new_year { smallest_choir + 1 + reputation / 15 } else { smallest_choir }
}

spec fn is_a_term_older(before: Singer, after: Singer) -> Bool {
  after.age_in_terms == before.age_in_terms + 1
    and after.name == before.name
    and after.voice == before.voice
    and after.talent == before.talent
}

// It's the same child a term later, with the same place and parts.
spec fn has_stayed(before: Member, after: Member) -> Bool {
  after.id == before.id
    and after.place == before.place
    and has_same_parts(before, after)
    and is_a_term_older(before.singer, after.singer)
}

// The news is that this child has left, and it's for a reason that the rules give.
spec fn has_left(before: Singer, item: News, term: Term) -> Bool {
  match item {
    :graduated(singer) =>
      is_a_term_older(before, singer) and term % 3 == 2 and singer.age_in_terms >= 18 * 3
    :gave_up(singer) => is_a_term_older(before, singer) and singer.confidence < 15
    else => false
  }
}

// Everyone who sang in this term has either stayed or left.
spec fn accounts_for_everyone(before: [Member], after: [Member], news: [News], term: Term) -> Bool {
  every earlier in before {
    (any member in after { has_stayed(earlier, member) })
      or (any item in news { has_left(earlier.singer, item, term) })
  }
}

// An id that was given out before still belongs to the same child, so their practice is their own.
spec fn reuses_no_id(before: [Member], admitted: Int, after: [Member]) -> Bool {
  every member in after {
    Int(member.id) >= admitted or any earlier in before { has_stayed(earlier, member) }
  }
}

// They haven't reached 18 by the end of a summer term, and they still have the heart to sing.
spec fn may_stay(singer: Singer, term: Term) -> Bool {
  singer.confidence >= 15 and (term % 3 != 2 or singer.age_in_terms < 18 * 3)
}

// Nobody who sang in this term is still in the choir when they should have left.
spec fn keeps_nobody_too_long(admitted: Int, after: [Member], term: Term) -> Bool {
  every member in after { Int(member.id) >= admitted or may_stay(member.singer, term) }
}

spec fn warns_of(news: [News], name: Text) -> Bool {
  any item in news { item is :losing_heart(singer) and singer.name == name }
}

// Everyone whose confidence is 25 or less is said to be losing heart.
pub spec fn warns_of_all_at_risk(news: [News], members: [Member]) -> Bool {
  every member in members {
    member.singer.confidence > 25 or warns_of(news, member.singer.name)
  }
}

// Whoever gives up went into the concert with a confidence of 25 or less. The news before warned of
// all those, and no order lowers anyone's confidence, so nobody gives up without a warning.
spec fn gives_up_only_if_at_risk(before: [Member], news: [News]) -> Bool {
  every item in news {
    if item is :gave_up(singer) {
      any earlier in before {
        earlier.singer.name == singer.name and earlier.singer.confidence <= 25
      }
    }
  }
}

// All that the holidays promise. `before` is the choir that sang in this term, and `admitted` is
// how many children had joined by then.
pub spec fn keeps_the_holiday_rules(
  before: [Member],
  admitted: Int,
  after: [Member],
  news: [News],
  term: Term,
) -> Bool {
  accounts_for_everyone(before, after, news, term)
    and reuses_no_id(before, admitted, after)
    and keeps_nobody_too_long(admitted, after, term)
    and warns_of_all_at_risk(news, after)
    and gives_up_only_if_at_risk(before, news)
}

// Returns the news that this singer leaves, or none if they stay.
fn departure(singer: Singer, is_new_year: Bool) -> News? {
  if is_new_year and singer.age() >= leaving_age { return :graduated(singer) }
  if singer.confidence < quitting_confidence { return :gave_up(singer) }
  none
}

fn add_stayer_news(edit news: List<News>, before: Singer, singer: Singer, is_new_year: Bool) {
  if singer.stage() != before.stage() { news.push(:voice_changed(singer)) }
  if singer.is_star() and not before.is_star() { news.push(:became_star(singer)) }
  if singer.confidence <= worrying_confidence { news.push(:losing_heart(singer)) }
  if is_new_year and singer.age() == leaving_age - 1 { news.push(:last_year(singer)) }
}

// Makes everyone a term older, and lets go of those who then leave.
fn age_choir(edit choir: Choir, concert: Concert) -> List<News> {
  proved require identical(choir.members, concert.members)
  claim keeps_the_holiday_rules(
    concert.members, choir.admitted, choir.members, result, concert.term,
  )
  claim choir.admitted == old choir.admitted and choir.members.size <= old choir.members.size

  is_new_year = season(concert.term) is :summer
  var news = List<News>()

  // This goes backward so that a leaver doesn't shift those who are still to come, whose positions
  // have to match the concert's. It also puts the newest member first in the news, and that order
  // decides which leavers' names are free for newcomers, so changing it would change kept games.
  for at in reverse 0..concert.members.size {
    invariant every waiting in 0..at { identical(choir.members[waiting], concert.members[waiting]) }

    // The rules hold of those who have been dealt with so far.
    invariant keeps_the_holiday_rules(
      concert.members[at..],
      choir.admitted,
      choir.members[at..],
      news,
      concert.term,
    )

    before = concert.members[at].singer
    singer = grown(before, showings(concert, at))
    if departure(singer, is_new_year) is some(item) {
      news.push(item)
      choir.release(at)
    } else {
      add_stayer_news(edit news, before, singer, is_new_year)
      choir.update(at, singer)
    }
  }

  news
}

// Recruits until the choir has `size` singers, and returns the news of who has joined.
fn fill_choir(
  edit choir: Choir,
  size: Size,
  reputation: Percent,
  former_names: [Text],
  edit rng: Rng,
) -> List<News> {
  claim choir.members.size == max(size, old choir.members.size)
  claim choir.admitted >= old choir.admitted
  claim every item in result { item is :joined(_) }

  // Nobody is disturbed, and a newcomer has a new id and needs no warning.
  claim every at, before in old choir.members { identical(choir.members[at], before) }
  claim every at in old choir.members.size..choir.members.size {
    Int(choir.members[at].id) >= old choir.admitted and choir.members[at].singer.confidence > 25
  }

  var news = List<News>()
  while choir.members.size < size {
    singer = recruit(choir, reputation, former_names, edit rng)
    news.push(:joined(singer))
    choir.admit(singer)
  }

  news
}

// `choir` is the one that gave the concert. `former_names` are those of earlier leavers.
pub fn pass_term(
  edit choir: Choir,
  concert: Concert,
  reputation: Percent,
  former_names: [Text],
  edit rng: Rng,
) -> List<News> {
  proved require identical(choir.members, concert.members)
  claim keeps_the_holiday_rules(
    concert.members,
    old choir.admitted,
    choir.members,
    result,
    concert.term,
  )
  claim choir.admitted >= old choir.admitted

  // However badly it goes, there's a choir for the next concert.
  claim 12 <= choir.members.size <= max(19, old choir.members.size)

  news = age_choir(edit choir, concert)
  avoided_names = former_names + leavers(news).map(leaver => leaver.singer.name)
  size = wanted_size(season(concert.term) is :summer, reputation)
  news + fill_choir(edit choir, size, reputation, avoided_names, edit rng)
}
