// The County Cup as the player meets it, by typed lines and in the owner's own examples and words.
// cup.tests tries the contest's rules directly, with no game around them.
import ./game { Game }
import ./player { say }
import ./session { welcome }

test "the first year's contest is announced with the welcome" {
  var game = Game.new(1)
  line = "Cup: Bronze, test piece 9, 210 to beat. Not entered."
  expect welcome(game).ends_with("Program: not chosen yet.\n{line}")
  expect say(edit game, "status").ends_with("Program: not chosen yet.\n{line}")
  expect say(edit game, "cup").lines()
    == [line, "Test piece: Lullaby of Tanner's Hill, grade 3.", "Rival: Millbrook Juniors."]
}

test "a test piece is set each autumn, even for a choir that doesn't enter" {
  var game = Game.new(2)
  expect say(edit game, "program 1 2; concert")
    .ends_with("\nCup: Bronze, test piece 9, 210 to beat. Not entered.")
  expect say(edit game, "program 2 3; concert")
    .ends_with("\nCup: Bronze, test piece 9, 210 to beat. Entries closed.")
  expect say(edit game, "program 9 1; concert").contains("Score: 23.\n\nOVER THE HOLIDAYS")
  expect say(edit game, "cup").lines() == [
    "Cup: Bronze, test piece 10, 210 to beat. Not entered.",
    "Test piece: Daybreak on the Millpond, grade 3.",
    "Rival: Millbrook Juniors.",
  ]
}

test "entering and withdrawing are free in autumn and spring" {
  var game = Game.new(1)
  _ = say(edit game, each("", "program 1 2; concert"))
  before = game
  expect say(edit game, "withdraw") == "You aren't entered."
  expect say(edit game, "enter") == "Cup: Bronze, test piece 9, 210 to beat. Entered."
  expect say(edit game, "enter") == "You're already entered."
  expect say(edit game, "status").ends_with(
    "Rehearsal hours left: 6.\nProgram: not chosen yet.\nCup: Bronze, test piece 9, 210 to beat. Entered."
  )
  expect say(edit game, "withdraw") == "Cup: Bronze, test piece 9, 210 to beat. Not entered."
  expect game == before
}

test "a choir with no hours left can still enter and withdraw" {
  var game = Game.new(1)
  _ = say(edit game, "rehearse 1;".repeat(6))
  expect say(edit game, "enter").ends_with(" Entered.")
  expect say(edit game, "withdraw").ends_with(" Not entered.")
}

test "entries are closed in summer, and a choir that isn't entered has nothing to withdraw from" {
  var game = Game.new(2)
  _ = say(edit game, "program 1 2; concert; program 2 3; concert")
  before = game
  expect say(edit game, "enter") == "Entries are closed."
  expect say(edit game, "withdraw") == "You aren't entered."
  expect game == before
}

test "in summer, an entered choir has to sing the test piece or pay to withdraw" {
  var game = Game.new(3)
  expect say(edit game, "program 1 2; concert; enter; program 2 3; concert").ends_with(
    "Reputation: 30. Rehearsal hours left: 6.\nProgram: not chosen yet.\nCup: Bronze, test piece 9, 210 to beat. Entered."
  )
  expect say(edit game, "concert") == "Pick a program first, as in: program 1 2 3"
  expect say(edit game, "program 1 4")
    == "Program: Home to Tanner's Hill (1) and Nightfall on Candle Street (4)."
  before = game
  expect say(edit game, "concert") == "Put the test piece in the program, or withdraw."
  expect say(edit game, "enter") == "You're already entered."
  expect game == before
  expect say(edit game, "withdraw") == "Cup: Bronze, test piece 9, 210 to beat. Entries closed."
  expect say(edit game, "enter") == "Entries are closed."
  expect say(edit game, "status").contains("Singers: 14. Reputation: 25. Rehearsal hours left: 6.")
  expect say(edit game, "concert").starts_with("THE GAZETTE")
}

test "an entry is for one year alone" {
  var game = Game.new(1)
  expect say(edit game, "enter" + "; program 1 9; concert".repeat(3)).ends_with(" Not entered.")
}

test "a preview of the test piece with a different song ends with the adjudicator's marks" {
  var game = Game.new(1)
  _ = say(edit game, each("", "enter"))
  _ = say(edit game, "rehearse 9; rehearse 9; rehearse 9; rehearse 6; rehearse 6")
  legend = "\n~ = some of the notes are out of their range"
  for lines in ["preview 9", "preview 9 9", "preview 1 6", "program 1 6; preview"] {
    expect say(edit game, lines).ends_with(legend)
  }

  for lines in ["preview 1 9 6", "preview 9 9 6", "preview 1 1 9 9 6", "program 6 9; preview"] {
    expect say(edit game, lines)
      .ends_with("{legend}\nAdjudicator: test piece 68, independence 58, own choice 46, total 172.")
  }
}

test "a tie loses" {
  var game = Game.new(1)
  _ = say(edit game, "enter; rehearse 9; rehearse 9; rehearse 9; program 1 2; concert")
  reply = say(edit game, "program 2 3; concert; rehearse 9; rehearse 7; program 7 9; concert")
  expect reply.contains(
    "Score: 49.\n\nAdjudicator: test piece 86, independence 80, own choice 44, total 210.\n"
      + "Bronze cup lost to Millbrook Juniors (210). Next year: Bronze.\n\nOVER THE HOLIDAYS"
  )
  expect reply.contains("Dot, 10, joins the sopranos: a natural, with strength 38.")
  expect reply.contains("Singers: 15. Reputation: 33.")
  expect say(edit game, "cup").lines() == [
    "Cup: Bronze, test piece 12, 210 to beat. Not entered.",
    "Test piece: Hurrah for the Old Ferry, grade 2.",
    "Rival: Millbrook Juniors.",
    "Year 1: Bronze, 210 to 210, lost.",
  ]
}

const winning_year = "enter; rehearse 9; rehearse 9; rehearse 9; program 1 2; concert; "
  + "rehearse 9; program 2 3; concert; rehearse 9; rehearse 1; program 1 9; concert"

test "a win moves the choir up, and its reputation draws better newcomers" {
  var game = Game.new(1)
  reply = say(edit game, winning_year)
  expect reply.contains(
    "Score: 51.\n\nAdjudicator: test piece 99, independence 96, own choice 43, total 238.\n"
      + "Bronze cup won against Millbrook Juniors (210). Next year: Silver.\n\nOVER THE HOLIDAYS"
  )
  expect reply.contains("Dot, 10, joins the sopranos: a natural, with strength 40.")
  expect reply.contains("Singers: 15. Reputation: 44.")
  expect say(edit game, "cup").lines() == [
    "Cup: Silver, test piece 12, 225 to beat. Not entered.",
    "Test piece: Hurrah for the Old Ferry, grade 2.",
    "Rival: Harbor Voices.",
    "Year 1: Bronze, 238 to 210, won.",
  ]
}

test "a cup from the first year counts in the final score" {
  var game = Game.new(1)
  reply = say(edit game, winning_year + "; program 1 2; concert".repeat(27))
  average = game.past.sum(concert => concert.score) / 30
  expect reply.contains(".\n\nAverage {average}, plus 1 for cups.\nFinal score: {average + 1}. ")
}
