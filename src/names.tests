// How singers' names are typed, in every command that takes one.
import random
import ./game { Game }
import ./player { say }
import ./prose { listed }
import ./screens

test "a name may have one star straight after it, whether or not they're a star" {
  var game = Game.new(1)
  expect say(edit game, "singer Ines*").starts_with("Ines is 17")
  expect say(edit game, "singer LUCA*").starts_with("Luca is 12")
  expect say(edit game, "stand Ines Ines* C1") == "A singer can stand in only one place."
  word = each("ines**", "zed*", "*", "*ines", "in*es")
  expect say(edit game, "singer {word}") == "Nobody in the choir is called \"{word}\"."
}

// Each of the ways to name a singer, in each position that a name can take.
fn lines_naming(name: Str, other: Str) -> List<Text> {
  [
    "singer {name}",
    "coach {name}",
    "assign {name} alto",
    "assign {other},{name} tenor in 2",
    "stand {name} {other} B2",
    "stand {other} {name} A4",
    "swap {name} {other}",
    "swap {other} {name}",
  ]
}

test "every command takes a name as the roster or the rows print it, or with a star" (seed: u64) {
  game = Game.new(seed)
  names = game.choir.names()
  screen = each(screens.roster(game), screens.rows(game))
  for at, name in names {
    other = names[(at + 1) % names.size]
    printed = screen.words().first_where(word => word.starts_with(name))
      else panic("every singer is on the screen")
    for typed in [printed, "{name}*"] {
      for number, line in lines_naming(typed, other) {
        var played = copy game, plainly = copy game
        expect say(edit played, line) == say(edit plainly, lines_naming(name, other)[number])
        expect played == plainly
      }
    }
  }
}

test "a singer who's assigned twice over is named once" {
  var game = Game.new(1)
  expect say(edit game, "assign luca luca alto") == "Luca will sing alto in every song."
  expect say(edit game, "assign Kit Luca Kit, Seth Luca* tenor in 2")
    == "Kit, Luca and Seth will sing tenor in Daybreak on the North Gate."
}

test "naming singers again in an assign changes neither what's done nor what's said" (seed: u64) {
  var game = Game.new(seed), plainly = Game.new(seed), rng = random.new(seed)
  names = rng.sample(game.choir.names(), rng.between(1, 14))
  var words = List<Text>()
  for at, name in names {
    words.push(name)
    for _ in 0..rng.below(3) {
      again = names[rng.below(at + 1)]
      words.push([again, again.upper_ascii(), again + "*"][rng.below(3)])
    }
  }

  ending = each("alto", "bass in 3")
  reply = say(edit game, "assign {words.join(" ")} {ending}")
  expect reply == say(edit plainly, "assign {names.join(" ")} {ending}") and game == plainly
  expect reply.replace("\n", " ").starts_with("{listed(names)} will sing ")
}
