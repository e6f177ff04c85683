// How a typed line is read.
import ./player { say }
import ./session { respond }

test "capitals and spaces don't matter, and a blank line gets no reply" {
  var game = Game.new(1)
  expect say(edit game, "  SINGER   luca ").starts_with("Luca is 12")
  expect respond(edit game, each("", "  ", ",")) is none
}

test "a line that makes no sense says why" {
  var game = Game.new(1)
  expect say(edit game, "dance") == `I don't know "dance". Type help for the commands.`
  expect say(edit game, "singer Zed") == `Nobody in the choir is called "zed".`
  expect say(edit game, "song 10") == `There's no song "10". They go from 1 to 9.`
  expect say(edit game, "song 0") == `There's no song "0". They go from 1 to 9.`
  expect say(edit game, "song") == "Write it as: song N"
  expect not say(edit game, "\u{1b}[2J").contains("\u{1b}")
}
