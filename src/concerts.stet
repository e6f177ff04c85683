// A whole concert: every passage of every song, and what the town makes of it.
import ./calendar { Term, occasion }
import ./choir { Member }
import ./marking { mark_passage }
import ./practice { Practice }
import ./singers { Percent }
import ./singing { Sung, is_pulled_only_within_earshot, sing_passage, stays_in_range }
import ./songs { Passage, Song, SongId }

pub const shortest_program = 2
pub const longest_program = 3
pub const short_program_percent = 88
pub const mood_bonus = 12
pub const stale_terms = 3  // How long the town remembers a song.
const staleness_per_term = 9

// What the town remembers of a concert.
pub data PastConcert { term: Term, songs: List<SongId>, score: Percent }

// `sung` has an item for each of the concert's members.
pub data SungPassage { passage: Passage, sung: List<Sung>, mark: Percent }
pub data Performance { song: Song, appeal: Percent, passages: List<SungPassage> }

// The members are as they were on the night.
pub data Concert { term: Term, members: List<Member>, performances: List<Performance> }

pub fn last_sung(song: SongId, past: [PastConcert]) -> Term? {
  past.last_where(concert => concert.songs.has(song))?.term
}

// What a flawless performance of this song would score this term.
pub fn appeal(song: Song, term: Term, past: [PastConcert]) -> Percent {
  var points = 48 + 8 * song.grade
  if song.mood == occasion(term).mood { points += mood_bonus }
  if last_sung(song.id, past) is some(then) and term - then <= stale_terms {
    points -= staleness_per_term * (stale_terms + 1 - (term - then))
  }

  points
}

pub fn Performance.mark(self) -> Percent { @passages.sum(each => each.mark) / @passages.size }
pub fn Performance.score(self) -> Percent { @mark() * @appeal / 100 }

pub fn Concert.score(self) -> Percent {
  average = @performances.sum(each => each.score()) / @performances.size
  if @performances.size < longest_program { average * short_program_percent / 100 } else { average }
}

// Every passage of the song was sung, within the rules of range and earshot.
pub spec fn keeps_the_rules(members: [Member], performance: Performance) -> Bool {
  performance.passages.size == 4 and every at, heard in performance.passages {
    heard.passage == performance.song.passages[at]
      and stays_in_range(members, heard.sung)
      and is_pulled_only_within_earshot(members, performance.song.id, heard.sung)
  }
}

// `nerves` is asked once for each singer in each passage.
pub fn perform(
  members: [Member],
  practice: Practice,
  song: Song,
  best_score: Percent,
  nerves: fn() -> Int,
) -> Performance {
  claim result.song == song and keeps_the_rules(members, result)

  var passages = List<SungPassage>()
  for passage in song.passages {
    sung = sing_passage(members, practice, song, passage, members.map(_ => nerves()))
    passages.push(SungPassage {
      passage,
      sung,
      mark: mark_passage(members, sung, song.id, passage),
    })
  }

  Performance { song, appeal: best_score, passages }
}
