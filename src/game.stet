// The state of a game, and the orders that change it.
import random { Rng }
import ./calendar { Term }
import ./choir { Choir }
import ./composer { compose, new_title }
import ./concerts { PastConcert, longest_program, shortest_program }
import ./music { Part }
import ./practice { Practice }
import ./recruits { founding_choir }
import ./risers { Place, places_per_row }
import ./singers { Percent }
import ./songs { Grade, Mood, Song, SongId }

pub const hours_per_term = 6
pub type Hours = Int where 0 <= it <= hours_per_term

const first_songs: List<(Mood, Grade)> = [
  (:tender, 1),
  (:joyful, 1),
  (:playful, 1),
  (:solemn, 1),
  (:joyful, 2),
  (:tender, 2),
  (:solemn, 2),
  (:playful, 2),
  (:tender, 3),
]

pub type Game {
  pub readonly seed: u64,
  pub readonly term: Term = 0,
  pub readonly hours_left: Hours = hours_per_term,
  pub readonly reputation: Percent = 30,
  pub readonly choir: Choir,
  pub readonly library: List<Song> = [],  // Song n is at n - 1.
  pub readonly program: List<SongId> = [],
  pub readonly practice: Practice = Practice.new(),
  pub readonly past: List<PastConcert> = [],
}

// Each use of chance has its own numbers in each term, so no order can reroll another's luck.
type Chance = children | music

fn dice(seed: u64, term: Term, chance: Chance) -> Rng {
  random.stream(seed, term * Chance.all.size + Int(chance))
}

pub fn Game.new(seed: u64) -> Game {
  var children = dice(seed, 0, :children), music = dice(seed, 0, :music)
  var game = Game { seed, choir: founding_choir(edit children) }
  for (mood, grade) in first_songs { game.add_song(mood, grade, edit music) }
  game
}

fn Game.add_song(edit self, mood: Mood, grade: Grade, edit rng: Rng) {
  title = new_title(mood, @library, edit rng)
  @library.push(compose(SongId(@library.size + 1), title, mood, grade, edit rng))
}

pub fn Game.song(self, id: SongId) -> read Song { @library[Int(id) - 1] }

// A singer is a position in the choir's members.
pub type Order =
  | program(List<SongId>)
  | assign(singers: List<Size>, part: Part, song: SongId?)  // With no song, it's for all of them.
  | stand(singers: List<Size>, first: Place)  // They go side by side, from that place to the right.

pub table Refusal | message: Str {
  program_size    | "A program is two or three songs."
  repeated_song   | "A song can be in the program only once."
  repeated_singer | "A singer can stand in only one place."
  row_too_short   | "They'd run off the end of the row."
}

fn Game.refusal(self, order: Order) -> Refusal? {
  match order {
    :program(songs) => {
      if not shortest_program <= songs.size <= longest_program { return :program_size }
      if Set.of(songs).size < songs.size { return :repeated_song }
    }
    :assign(_, _, _) => {}
    :stand(singers, first) => {
      if Set.of(singers).size < singers.size { return :repeated_singer }
      if first.column + singers.size > places_per_row { return :row_too_short }
    }
  }

  none
}

pub fn Game.obey(edit self, order: Order) {
  // An order that's refused costs nothing.
  claim if fails { identical(self, old self) }

  // No change of part, place or program touches what anyone has rehearsed.
  claim identical(@practice, old @practice)

  if @refusal(order) is some(reason) { fail reason }
  match order {
    :program(songs) => @program = songs
    :assign(singers, part, song) => for at in singers { @choir.assign(at, part, song) }
    :stand(singers, first) => for step, at in singers {
      @choir.stand(at, Place { ..first, column: first.column + step })
    }
  }
}
