// Chalking and restoring, as the player meets them. In town 1, Kit starts at A5.
import ./game { Game }
import ./player { places_of, say }

// In town 1, Ines (A1) and Wilf (A7) then graduate, and Mabel and Dot join.
const first_year = "program 1 2; concert; program 2 3; concert; program 3 4; concert"

test "restore is refused before any chalk, and neither takes more words" {
  (line, reply) = each(
    ("restore", "Chalk the places first."),
    ("chalk Kit", "Write it as: chalk"),
    ("restore 1", "Write it as: restore"),
  )
  var game = Game.new(1)
  expect say(edit game, line) == reply and game == Game.new(1)
}

test "restore undoes any moves and prints the rows, even if nobody has to move" {
  var game = Game.new(1)
  rows = say(edit game, "rows")
  expect say(edit game, "chalk") == "Everyone's place is chalked."
  chalked = game
  _ = say(edit game, each("", "stand Kit B3; swap Ines Wilf; stand Seth Rory Hugo A2"))
  expect say(edit game, "restore") == rows and game == chalked
}

test "a chalk replaces the earlier marks, which can then be used again and again" {
  var game = Game.new(1)
  rows = say(edit game, "chalk; stand Kit B3")
  expect say(edit game, "chalk; swap Kit Juno; swap Juno Ivo; RESTORE") == rows
  expect say(edit game, "stand Kit C7; restore") == rows
}

test "both are free, even with no hours left, and leave parts, practice and the program alone" {
  work = "assign Kit soprano; assign Luca alto in 6; program 1 6; coach Kit;"
    + "rehearse 1;".repeat(each(1, 5))
  var game = Game.new(1), unchalked = Game.new(1)
  _ = say(edit unchalked, work)
  _ = say(edit game, "chalk; stand Kit B3; {work} restore")
  expect say(edit game, "chalk") == "Everyone's place is chalked."
  expect game.choir == unchalked.choir and game.practice == unchalked.practice
  expect game.program == unchalked.program and game.hours_left == unchalked.hours_left
}

test "the marks last through a concert and the holidays" {
  var game = Game.new(1)
  _ = say(edit game, "stand Kit B3; chalk; stand Kit A5; program 1 6; concert; restore")
  expect places_of(game, ["Kit"]) == ["B3"]
}

test "leavers are skipped, and newcomers stay where they are, even on a leaver's mark" {
  var game = Game.new(1)
  _ = say(edit game, "chalk; swap Juno Esme; {first_year}")
  expect places_of(game, ["Juno", "Esme", "Mabel", "Dot"]) == ["A2", "B1", "A1", "C2"]
  _ = say(edit game, "restore")
  expect places_of(game, ["Juno", "Esme", "Mabel", "Dot"]) == ["B1", "A2", "A1", "C2"]
}

test "a newcomer who was given a marked place on joining swaps with its owner" {
  var game = Game.new(1)
  _ = say(edit game, "chalk; stand Juno C7; {first_year}")
  expect places_of(game, ["Juno", "Mabel", "Dot"]) == ["C7", "A1", "B1"]
  _ = say(edit game, "restore")
  expect places_of(game, ["Juno", "Mabel", "Dot"]) == ["B1", "A1", "C7"]
}

test "a newcomer swaps again if that puts them on another mark, whichever singer goes first" {
  moves =
    each("stand Esme C7; stand Juno A2; stand Dot B1", "stand Juno C7; stand Esme B1; stand Dot A2")
  var game = Game.new(1)
  _ = say(edit game, "chalk; {first_year}; {moves}; restore")
  expect places_of(game, ["Juno", "Esme", "Mabel", "Dot"]) == ["B1", "A2", "A1", "C7"]
}

test "once the marked singers have all left, restore moves nobody, not even their namesakes" {
  var game = Game.new(1)
  founders = game.choir.names()
  _ = say(edit game, "chalk;" + "program 1 2; concert;".repeat(29))
  expect game.choir.members.all(member => Int(member.id) >= founders.size)
  expect game.choir.names().any(name => founders.has(name))
  before = game
  expect say(edit game, "restore") == say(edit game, "rows") and game == before
}
