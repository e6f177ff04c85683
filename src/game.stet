// The state of a game, and the orders that change it.
import random { Rng }
import ./calendar { Term }
import ./choir { Choir }
import ./composer { compose, new_title }
import ./concerts { PastConcert }
import ./practice { Practice }
import ./recruits { founding_choir }
import ./singers { Percent }
import ./songs { Grade, Mood, Song, SongId }

pub const hours_per_term = 6
pub type Hours = Int where 0 <= it <= hours_per_term

const first_songs: List<(Mood, Grade)> = [
  (:tender, 1),
  (:joyful, 1),
  (:playful, 1),
  (:solemn, 1),
  (:joyful, 2),
  (:tender, 2),
  (:solemn, 2),
  (:playful, 2),
  (:tender, 3),
]

pub type Game {
  pub readonly seed: u64,
  pub readonly term: Term = 0,
  pub readonly hours_left: Hours = hours_per_term,
  pub readonly reputation: Percent = 30,
  pub readonly choir: Choir,
  pub readonly library: List<Song> = [],  // Song n is at n - 1.
  pub readonly program: List<SongId> = [],
  pub readonly practice: Practice = Practice.new(),
  pub readonly past: List<PastConcert> = [],
}

// Each use of chance has its own numbers in each term, so no order can reroll another's luck.
type Chance = children | music

fn dice(seed: u64, term: Term, chance: Chance) -> Rng {
  random.stream(seed, term * Chance.all.size + Int(chance))
}

pub fn Game.new(seed: u64) -> Game {
  var children = dice(seed, 0, :children), music = dice(seed, 0, :music)
  var game = Game { seed, choir: founding_choir(edit children) }
  for (mood, grade) in first_songs { game.add_song(mood, grade, edit music) }
  game
}

fn Game.add_song(edit self, mood: Mood, grade: Grade, edit rng: Rng) {
  title = new_title(mood, @library, edit rng)
  @library.push(compose(SongId(@library.size + 1), title, mood, grade, edit rng))
}

pub fn Game.song(self, id: SongId) -> read Song { @library[Int(id) - 1] }
