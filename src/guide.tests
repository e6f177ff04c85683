// What `rules` and `help` tell the player.
import ./game { Game }
import ./player { say }

test "the help and the rules fit a terminal" {
  var game = Game.new(1)
  text = say(edit game, each("help", "rules"))
  expect text.contains("concert") and text.lines().all(line => line.size <= 80)
}

test "the rules say what a cracking voice costs" {
  var game = Game.new(1)
  expect say(edit game, "rules")
    .replace("\n", " ")
    .contains(
      "below 15 a child gives up. A boy loses a quarter of his confidence when his voice cracks."
    )
}

test "the help and the rules explain the cup" {
  var game = Game.new(1)
  expect say(edit game, "help").contains("\n  {each("cup", "enter", "withdraw")} ")
  rules = say(edit game, "rules").replace("\n", " ")
  expect rules.contains("Silver (top grade 4, Harbor Voices, first mark 225, 2 points)")
  expect rules.contains("plus the points of every cup") and rules.contains("a tie loses")
}

test "the help explains chalk and restore" {
  var game = Game.new(1)
  expect say(edit game, "help").contains(each("\n  chalk   ", "\n  restore   "))
}
