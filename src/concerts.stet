// A whole concert: every passage of every song, and what the town makes of it.
import ./calendar { Term, occasion }
import ./choir { Member }
import ./marking { mark_passage }
import ./practice { Practice }
import ./singers { Percent }
import ./singing {
  Sung, follows_a_holder, follows_the_loudest, holds_by_own_practice, is_pulled_only_within_earshot,
  sing_passage, sings_the_written_notes, stays_in_range,
}
import ./songs { Passage, Song, SongId }

pub const shortest_program = 2
pub const longest_program = 3
pub const short_program_percent = 88
pub const mood_bonus = 12
pub const stale_terms = 3  // How long the town remembers a song.
const staleness_per_term = 9

// What the town remembers of a concert.
pub data PastConcert { term: Term, songs: List<SongId>, score: Percent }

// `sung` has an item for each of the concert's members.
pub data SungPassage { passage: Passage, sung: List<Sung>, mark: Percent }
pub data Performance { song: Song, appeal: Percent, passages: List<SungPassage> }

// The members are as they were on the night.
pub data Concert { term: Term, members: List<Member>, performances: List<Performance> }

pub fn last_sung(song: SongId, past: [PastConcert]) -> Term? {
  past.last_where(concert => concert.songs.has(song))?.term
}

// What a flawless performance of this song would score this term.
pub fn appeal(song: Song, term: Term, past: [PastConcert]) -> Percent {
  var points = 48 + 8 * song.grade
  if song.mood == occasion(term).mood { points += mood_bonus }
  if last_sung(song.id, past) is some(then) and term - then <= stale_terms {
    points -= staleness_per_term * (stale_terms + 1 - (term - then))
  }

  points
}

pub fn Performance.mark(self) -> Percent { @passages.sum(each => each.mark) / @passages.size }
pub fn Performance.score(self) -> Percent { @mark() * @appeal / 100 }

pub fn Concert.score(self) -> Percent {
  average = @performances.sum(each => each.score()) / @performances.size
  if @performances.size < longest_program { average * short_program_percent / 100 } else { average }
}

// What nerves add to each singer's readiness in one song, by passage and then by position in the
// choir.
pub type Nerves = [List<Int>; 4]

pub fn no_nerves(singers: Size) -> Nerves { [List.filled(singers, 0); 4] }

// Every passage of the song was sung by the rules, with this practice and these nerves, and was
// marked on how it was sung.
pub spec fn keeps_the_rules(
  members: [Member],
  practice: Practice,
  nerves: Nerves,
  performance: Performance,
) -> Bool {
  song = performance.song
  performance.passages.size == 4 and every at, heard in performance.passages {
    heard.passage == song.passages[at]
      and stays_in_range(members, heard.sung)
      and is_pulled_only_within_earshot(members, song.id, heard.sung)
      and holds_by_own_practice(members, practice, song, heard.passage, nerves[at], heard.sung)
      and follows_a_holder(members, song.id, heard.sung)
      and follows_the_loudest(members, song.id, heard.sung)
      and sings_the_written_notes(members, heard.passage, heard.sung)
      and heard.mark == mark_passage(members, heard.sung, song.id, heard.passage)
  }
}

pub fn perform(
  members: [Member],
  practice: Practice,
  song: Song,
  appeal: Percent,
  nerves: Nerves,
) -> Performance {
  claim result.song == song and result.appeal == appeal
  claim keeps_the_rules(members, practice, nerves, result)

  var passages = List<SungPassage>()
  for at, passage in song.passages {
    sung = sing_passage(members, practice, song, passage, nerves[at])
    passages.push(SungPassage {
      passage,
      sung,
      mark: mark_passage(members, sung, song.id, passage),
    })
  }

  Performance { song, appeal, passages }
}
