test "a seed always gives the same town, and another seed gives another" (seed: u32) {
  expect Game.new(seed) == Game.new(seed)
  expect Game.new(seed).library != Game.new(u64(seed) + 1).library
}

test "songs are numbered from 1, and the first library has every mood" {
  game = Game.new(1)
  for number in 1..=9 { expect game.song(SongId(number)).id == SongId(number) }
  expect Mood.all.all(mood => game.library.any(song => song.mood == mood))
}

test "nerves run from -8 to 8, and are new in each passage, song and term" (seed: u64) {
  passages =
    [0, 1, 29].flat_map(term => concert_nerves(seed, term, 19)).flat_map(song => copy song[..])
  expect passages.size == 36 and Set.of(passages).size == 36
  drawn = passages.flat_map(passage => copy passage)
  expect drawn.min() == -8 and drawn.max() == 8
}

test "every concert sings its program, from the newest song to the oldest" {
  var game = Game.new(1)
  while not game.is_over() {
    songs = [
      game.library.last() else panic("it has songs"),
      game.library[game.term],
      game.library[game.term + 1],
    ]
    game.obey(:program(songs.map(song => song.id)))
    expect game.hold_concert().concert.performances.map(performance => performance.song) == songs
    expect game.program.is_empty()
  }
}

test "a lesson is refused once a singer has nothing left to learn" {
  var game = Game.new(1)
  for _ in 0..2 { game.obey(:coach(0)) }
  before = game
  expect game.obey(:coach(0)) fails :nothing_to_learn
  expect game == before
}

test "a concert moves the reputation a quarter of the way to its score" (seed: u64) {
  var game = Game.new(seed)
  game.obey(:program([SongId(1), SongId(2)]))
  score = game.hold_concert().concert.score()
  expect (4 * (game.reputation - 30) - (score - 30)).abs() <= 2
}

test "withdrawing in summer costs 5 reputation, down to 0" {
  (before, after) = each((100, 95), (5, 0), (4, 0), (0, 0))
  var game = Game.new(1)
  game.obey(:enter)
  for _ in 0..2 {
    game.obey(:program([SongId(1), SongId(2)]))
    _ = game.hold_concert()
  }

  game.reputation = before
  game.obey(:withdraw)
  expect game.reputation == after
}
