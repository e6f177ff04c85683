// Helpers for the tests that play a game by typed lines.
import ./game { Game }
import ./session { respond }

// Types each of the lines, which semicolons separate, and returns the last reply.
pub fn say(edit game: Game, lines: Str) -> Text {
  var reply = ""
  for line in lines.split(';') { reply = respond(edit game, line)?.text else "" }
  reply
}

pub fn places_of(game: Game, names: [Str]) -> List<Text> {
  names.map(name => {
    game.choir.members[game.choir.find(name) else panic("the test names a singer")].place.text()
  })
}
