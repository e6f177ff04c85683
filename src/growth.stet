// What happens to the choir between one concert and the next term.
import random { Rng }
import ./calendar { Term, season, year }
import ./choir { Choir }
import ./concerts { Concert }
import ./recruits { recruit }
import ./singers { Percent, Singer, adjusted, terms_per_year }
import ./singing { Showing }

pub const leaving_age = 18
pub const quitting_confidence = 15  // Anyone below this gives up.
const worrying_confidence = 25
const smallest_choir = 12

// Each singer is as they are after the change.
pub type News =
  | graduated(Singer)
  | gave_up(Singer)
  | joined(Singer)
  | voice_changed(Singer)
  | became_star(Singer)
  | losing_heart(Singer)
  | last_year(Singer)

// The year at whose end a singer will graduate, if they stay.
pub fn final_year(singer: Singer, term: Term) -> Int {
  age_after_summer = (singer.age_in_terms + terms_per_year - term % terms_per_year) / terms_per_year
  year(term) + leaving_age - age_after_summer
}

// The confidence that a singer would come to, if every passage went this way.
table feeling(showing: Showing) -> Percent {
  :held            => 100
  :leaned          => 50
  :pulled or :lost => 0
}

// Returns how each passage of the concert went for the member at this position.
fn showings(concert: Concert, at: Size) -> List<Showing> {
  concert.performances.flat_map(performance => {
    own_part = concert.members[at].part(performance.song.id)
    performance.passages.map(heard => heard.sung[at].showing(own_part))
  })
}

// Confidence moves a quarter of the way to how the concert felt. The ear grows by talent, and a
// little more for a singer who mostly stood on their own feet.
fn grown(singer: Singer, night: [Showing]) -> Singer {
  felt = night.sum(showing => feeling(showing)) / night.size
  is_independent = 2 * night.count(showing => showing is :held) >= night.size
  var next = Singer {
    ..singer,
    age_in_terms: singer.age_in_terms + 1,
    ear: adjusted(singer.ear, singer.talent.growth - if is_independent { 0 } else { 1 }),
    confidence: adjusted(singer.confidence, (felt - singer.confidence) / 4),
  }

  // A voice that cracks shakes its owner.
  if next.stage() is :cracking { next.confidence = next.confidence * 3 / 4 }
  next
}

// Newcomers come in the autumn, and more of them to a choir with a good name. In other terms, they
// come only if the choir has grown too small.
fn wanted_size(is_new_year: Bool, reputation: Percent) -> Size {
  if is_new_year { smallest_choir + 1 + reputation / 15 } else { smallest_choir }
}

// `choir` is the one that gave the concert. `former_names` are those of earlier leavers.
pub fn pass_term(
  edit choir: Choir,
  concert: Concert,
  reputation: Percent,
  former_names: [Text],
  edit rng: Rng,
) -> List<News> {
  require choir.members.size == concert.members.size

  // However badly it goes, there's a choir for the next concert.
  claim choir.members.size >= 12

  is_new_year = season(concert.term) is :summer
  var news = List<News>(), avoided_names = copy former_names
  for at in reverse 0..concert.members.size {
    before = concert.members[at].singer
    singer = grown(before, showings(concert, at))
    is_graduating = is_new_year and singer.age() >= leaving_age
    if is_graduating or singer.confidence < quitting_confidence {
      news.push(if is_graduating { :graduated(singer) } else { :gave_up(singer) })
      avoided_names.push(singer.name)
      choir.release(at)
      continue
    }

    if singer.stage() != before.stage() { news.push(:voice_changed(singer)) }
    if singer.is_star() and not before.is_star() { news.push(:became_star(singer)) }
    if singer.confidence < worrying_confidence { news.push(:losing_heart(singer)) }
    if is_new_year and singer.age() == leaving_age - 1 { news.push(:last_year(singer)) }
    choir.update(at, singer)
  }

  while choir.members.size < wanted_size(is_new_year, reputation) {
    singer = recruit(choir, reputation, avoided_names, edit rng)
    news.push(:joined(singer))
    choir.admit(singer)
  }

  news
}
