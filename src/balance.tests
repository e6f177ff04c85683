// Whole games, played by directors who each neglect something, to see that every choice matters.
import random
import ./concerts { appeal }
import ./game { Game, Order }
import ./music { Part }
import ./preview { forecast }
import ./risers { all_places }

data Director { assigns: Bool = true, arranges: Bool = true, rehearses: Bool = true }

// What the program would score with no nerves, in finer steps than the game shows.
fn outlook(game: Game) -> Int {
  game.program.sum(id => {
    performance = forecast(game, game.song(id))
    performance.appeal * performance.passages.sum(heard => heard.mark)
  })
}

// Gives the order only if it improves the outlook.
fn try_order(edit game: Game, order: Order) {
  var trial = game
  trial.obey(order)
  if outlook(trial) > outlook(game) { game = trial }
}

fn pick_program(edit game: Game) {
  strength = game.choir.members.sum(member => member.singer.strength()) / game.choir.members.size
  songs = game.library.sorted_by(song => {
    known = game.choir.members.sum(member => game.practice.known_by(member, song.id))
      / game.choir.members.size
    shortfall = max(9 * song.grade + 22 - strength * 3 / 4 - known / 2, 0)
    2 * shortfall - appeal(song, game.term, game.past)
  })

  game.obey(:program(songs[..3].map(song => song.id)))
}

fn play_term(edit game: Game, director: Director, edit rng: random.Rng) {
  size = game.choir.members.size
  if director.assigns {
    for at in 0..size {
      game.obey(:assign([at], game.choir.members[at].singer.natural_part(), none))
    }
  }

  pick_program(edit game)
  if director.assigns {
    for _ in 0..12 {
      try_order(edit game, :assign([rng.below(size)], Part.all[rng.below(4)], none))
    }
  }

  if director.rehearses {
    for _ in 0..6 {
      weakest =
        game.program.min_by(id => forecast(game, game.song(id)).mark()) else panic("it has songs")
      game.obey(:rehearse(weakest, none)) catch :nothing_to_learn { game.obey(:coach(size - 1)) }
    }
  }

  if director.arranges {
    for _ in 0..40 {
      try_order(edit game, :stand([rng.below(size)], all_places[rng.below(21)]))
    }
  }

  _ = game.hold_concert()
}

fn play(seed: u64, director: Director) -> Game {
  var game = Game.new(seed), rng = random.new(seed)
  while not game.is_over() { play_term(edit game, director, edit rng) }
  game
}

fn final_score(game: Game) -> Int { game.past.sum(concert => concert.score) / game.past.size }

test "parts, rows and rehearsal each add to the final score" {
  set_time_limit(120s)
  seed = each(1, 2)
  careful = final_score(play(u64(seed), Director {}))
  expect 55 <= careful <= 75
  expect final_score(play(u64(seed), Director { arranges: false })) <= careful - 5
  expect final_score(play(u64(seed), Director { assigns: false })) <= careful - 15
  expect final_score(play(u64(seed), Director { rehearses: false })) <= careful - 30
}

test "a careful director keeps the children, and a few of them become stars" {
  set_time_limit(120s)
  leavers = play(3, Director {}).leavers
  expect leavers.size >= 15 and leavers.all(leaver => leaver.has_graduated)
  expect 2 <= leavers.count(leaver => leaver.singer.is_star()) <= leavers.size / 2
}
