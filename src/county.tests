// The County Cup as the player meets it, in the owner's own examples and words.
import ./game { Game }
import ./session { respond, welcome }

// Types each of the lines, which semicolons separate, and returns the last reply.
fn say(edit game: Game, lines: Str) -> Text {
  var reply = ""
  for line in lines.split(';') { reply = respond(edit game, line)?.text else "" }
  reply
}

test "the first year's contest is announced with the welcome" {
  var game = Game.new(1)
  line = "Cup: Bronze, test piece 9, 210 to beat. Not entered."
  expect welcome(game).ends_with("Program: not chosen yet.\n{line}")
  expect say(edit game, "status").ends_with("Program: not chosen yet.\n{line}")
  expect say(edit game, "cup").lines()
    == [line, "Test piece: Lullaby of Tanner's Hill, grade 3.", "Rival: Millbrook Juniors."]
}

test "a test piece is set each autumn, even for a choir that doesn't enter" {
  var game = Game.new(2)
  expect say(edit game, "program 1 2; concert")
    .ends_with("\nCup: Bronze, test piece 9, 210 to beat. Not entered.")
  expect say(edit game, "program 2 3; concert")
    .ends_with("\nCup: Bronze, test piece 9, 210 to beat. Entries closed.")
  expect say(edit game, "program 9 1; concert").contains("Score: 23.\n\nOVER THE HOLIDAYS")
  expect say(edit game, "cup").lines() == [
    "Cup: Bronze, test piece 10, 210 to beat. Not entered.",
    "Test piece: Daybreak on the Millpond, grade 3.",
    "Rival: Millbrook Juniors.",
  ]
}
