// The state of a game. Only this module's three parts can change it.
part game/orders, game/concert_night, game/holidays

import random { Rng }
import ./adjudicator { are_earned }
import ./calendar { Term, is_cup_term, occasion, season, term_count, year }
import ./chalk { Chalk }
import ./choir { Choir, Member, SingerId, has_same_parts, is_assigned }
import ./composer { compose, new_title }
import ./concerts {
  Concert, Nerves, PastConcert, appeal, keeps_the_rules, longest_program, no_nerves, perform,
  shortest_program,
}
import ./cup {
  Cup, Verdict, beats_the_mark, is_first_year, is_next_year, late_withdrawal_cost,
  winner_reputation,
}
import ./growth { Leaver, News, keeps_the_holiday_rules, leavers, pass_term, warns_of_all_at_risk }
import ./music { Part }
import ./practice { Practice, attends, known_after }
import ./recruits { founding_choir }
import ./risers { Place, places_per_row }
import ./singers { Percent, adjusted }
import ./songs { Grade, Mood, Song, SongId }

pub const hours_per_term = 6
pub type Hours = Int where 0 <= it <= hours_per_term

const first_songs: List<(Mood, Grade)> = [
  (:tender, 1),
  (:joyful, 1),
  (:playful, 1),
  (:solemn, 1),
  (:joyful, 2),
  (:tender, 2),
  (:solemn, 2),
  (:playful, 2),
  (:tender, 3),
]

pub type Game {
  pub readonly seed: u64,
  pub readonly term: Term = 0,
  pub readonly hours_left: Hours = hours_per_term,
  pub readonly reputation: Percent = 30,
  pub readonly choir: Choir,
  pub readonly chalk: Chalk? = none,
  pub readonly library: List<Song>,  // Song n is at n - 1.
  pub readonly program: List<SongId> = [],
  pub readonly practice: Practice = Practice.new(),
  pub readonly past: List<PastConcert> = [],
  pub readonly leavers: List<Leaver> = [],
  pub readonly cup: Cup,
}
  // Each earlier term had exactly one concert, and so has the last once the game is over.
  claim @past.size == @term or (@past.size == 30 and @term == 29)
  claim every at, concert in @past { concert.term == at }
  claim 12 <= @choir.members.size <= 19
  // A song is found by its number, which no other song has.
  claim every at, song in @library { Int(song.id) == at + 1 }
  // The program is two or three different songs, once it's been picked.
  claim @program.is_empty() or is_a_program(@program)
  // A child who has yet to join has nobody's practice waiting for them.
  claim every singer: SingerId, song: SongId, part: Part {
    Int(singer) < @choir.admitted or @practice.of(singer, song, part) == 0
  }
  // Nor is there a chalk mark waiting for them.
  claim if @chalk is some(chalk) {
    every singer: SingerId { Int(singer) < @choir.admitted or chalk.mark(singer) is none }
  }

spec fn is_a_program(songs: [SongId]) -> Bool {
  2 <= songs.size <= 3 and every a in 0..songs.size {
    every b in 0..a { songs[a] != songs[b] }
  }
}

// Each use of chance has its own numbers in each term, so no order can change what another draws.
type Chance = children | music | nerves

fn dice(seed: u64, term: Term, chance: Chance) -> Rng {
  random.stream(seed, term * Chance.all.size + Int(chance))
}

pub fn Game.new(seed: u64) -> Game {
  claim result.seed == seed and result.past.is_empty() and result.hours_left == 6
  claim is_first_year(result.cup, result.library)
  claim result.chalk is none
  claim warns_of_all_at_risk([], result.choir.members)  // So nobody starts out needing a warning.
  claim every singer: SingerId, song: SongId, part: Part {
    result.practice.of(singer, song, part) == 0
  }

  var children = dice(seed, 0, :children), music = dice(seed, 0, :music)
  var library = List<Song>()
  for (mood, grade) in first_songs { add_song(edit library, mood, grade, edit music) }
  cup = Cup.new(library)
  Game { seed, choir: founding_choir(edit children), library, cup }
}

fn add_song(edit library: List<Song>, mood: Mood, grade: Grade, edit rng: Rng) {
  claim library.size == old library.size + 1 and (old library).is_prefix_of(library)
  claim Int(library[library.size - 1].id) == library.size and library[library.size - 1].mood == mood

  title = new_title(mood, library, edit rng)
  library.push(compose(SongId(library.size + 1), title, mood, grade, edit rng))
}

pub fn Game.is_over(self) -> Bool { @past.size == term_count }

pub fn Game.song(self, id: SongId) -> read Song { @library[Int(id) - 1] }

pub table Refusal  | message: Str {
  program_size     | "A program is two or three songs."
  repeated_song    | "A song can be in the program only once."
  repeated_singer  | "A singer can stand in only one place."
  row_too_short    | "They'd run off the end of the row."
  not_chalked      | "Chalk the places first."
  no_hours         | "This term's rehearsal hours are all gone."
  empty_section    | "Nobody has that part in that song."
  nothing_to_learn | "There's nothing left to learn there, so keep the hour."
  no_program       | "Pick a program first, as in: program 1 2 3"
  already_entered  | "You're already entered."
  entries_closed   | "Entries are closed."
  not_entered      | "You aren't entered."
  no_test_piece    | "Put the test piece in the program, or withdraw."
  game_over        | "Your ten years are over."
}
