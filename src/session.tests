// What each order does and replies, and whole games of typed lines.
import random
import ./player { places_of, say }
import ./songs { SongId }

test "the player picks the program" {
  var game = Game.new(1)
  expect say(edit game, "program 7, 1")
    == "Program: Psalm of the Marsh (7) and Letter from the Millpond (1)."
  expect game.program == [SongId(7), SongId(1)]
}

test "the player assigns parts, for every song or for one" {
  var game = Game.new(1)
  expect say(edit game, "assign luca seth altos") == "Luca and Seth will sing alto in every song."
  expect say(edit game, "assign luca t in 7") == "Luca will sing tenor in Psalm of the Marsh."
  expect say(edit game, "singer luca").contains("sings alto, tenor in 7.")
  expect say(edit game, "song 7").contains("Partly out of reach for Luca (C#4-G5).")
}

test "the player arranges the rows" {
  var game = Game.new(1)
  _ = say(edit game, "stand kit ines ivo a1")
  expect places_of(game, ["kit", "ines", "ivo", "esme"]) == ["A1", "A2", "A3", "A5"]
  _ = say(edit game, "swap kit wilf")
  expect places_of(game, ["kit", "wilf"]) == ["A7", "A1"]
}

test "an order that's refused says why, and none of it is done" {
  (line, reply) = each(
    ("program 1", "A program is two or three songs."),
    ("program 1 2 3 4", "A program is two or three songs."),
    ("program 1 2 1", "A song can be in the program only once."),
    ("assign luca zed alto", `Nobody in the choir is called "zed".`),
    ("assign luca kazoo", `"kazoo" isn't soprano, alto, tenor or bass.`),
    ("assign alto", "Write it as: assign NAME... PART [in N]"),
    ("stand luca luca a1", "A singer can stand in only one place."),
    ("stand luca seth c7", "They'd run off the end of the row."),
    ("stand luca d1", `"d1" isn't a place from A1 to C7.`),
  )
  var game = Game.new(1)
  expect say(edit game, line) == reply and game == Game.new(1)
}

test "a singer who switches parts leaves the practice behind" {
  var game = Game.new(1)
  _ = say(edit game, "rehearse 7")
  expect say(edit game, "rehearse 7 bass").lines() == [
    "The basses spend an hour on Psalm of the Marsh. Hours left: 4.",
    "Known: sopranos 15%, altos 15%, tenors 15%, basses 55%.",
  ]
  _ = say(edit game, "assign wilf tenor")
  expect say(edit game, "song 7").contains(": 3 singers, 10% known")
  expect say(edit game, "singer wilf").ends_with("Knows Psalm of the Marsh (7): bass 55%")
}

test "there are six hours, for rehearsals and lessons together" {
  var game = Game.new(1)
  expect say(edit game, "coach luca")
    == "After an hour with you, Luca has ear 56 and confidence 72. Hours left: 5."
  for _ in 0..5 {
    expect say(edit game, "rehearse 1").starts_with("The choir spends")
  }

  expect say(edit game, each("rehearse 2", "coach kit"))
    == "This term's rehearsal hours are all gone."
}

test "an hour that would teach nothing isn't spent" {
  var game = Game.new(1)
  for _ in 0..3 { _ = say(edit game, "rehearse 1 bass") }
  expect say(edit game, "rehearse 1 bass")
    == "There's nothing left to learn there, so keep the hour."
  _ = say(edit game, "assign ivo hugo bass")
  expect say(edit game, "rehearse 1 tenor") == "Nobody has that part in that song."
  expect game.hours_left == 3
}

test "a concert needs a program, and then begins a new term" {
  var game = Game.new(1)
  expect say(edit game, "concert") == "Pick a program first, as in: program 1 2 3"
  _ = say(edit game, "program 1 6; rehearse 6")
  reply = say(edit game, "concert")
  expect reply.starts_with("THE GAZETTE on Lantern Night (Year 1, autumn)")
  expect reply.contains("== Year 1, spring (concert 2 of 30) ==")
  expect game.hours_left == 6 and game.program.is_empty() and game.library.size == 10
  expect say(edit game, "singer wilf").ends_with("(6): bass 15%")
}

test "even a neglected choir gives thirty concerts, and no more" (seed: u64) {
  var game = Game.new(seed)
  for number in 1..=30 {
    _ = say(edit game, "program {game.library.size} 8")
    reply = respond(edit game, "concert") else panic("a concert gets a reply")
    expect reply.text.starts_with("THE GAZETTE") and reply.is_last == (number == 30)
    expect reply.text.contains("TEN YEARS ON") == (number == 30)
    expect Set.of(game.choir.names()).size == game.choir.members.size
  }

  expect say(edit game, each("concert", "rehearse 1")) == "Your ten years are over."
}

test "a preview is of the program unless it names songs, and changes nothing" {
  var game = Game.new(1)
  expect say(edit game, "preview") == "Pick a program first, as in: program 1 2 3"
  _ = say(edit game, "program 6 1")
  before = game
  expect say(edit game, "preview") == say(edit game, "preview 6 1")
  expect game == before
}

test "the history has a line for each concert" {
  var game = Game.new(1)
  expect say(edit game, "history") == "You haven't given a concert yet."
  _ = say(edit game, "program 1 6; concert")
  score = game.past[0].score
  expect say(edit game, "history")
    == "Year 1, autumn   songs 1 6       {score} {"#".repeat(score / 3)}"
}

// Makes up a line from words that mean something now, which may or may not be a good order.
fn any_line(game: Game, edit rng: random.Rng) -> Text {
  names = game.choir.names()
  (name, other) = (names[rng.below(names.size)], names[rng.below(names.size)])
  part = ["soprano", "alto", "tenor", "bass"][rng.below(4)]
  song = rng.between(0, game.library.size)
  lines: List<Text> = [
    "program {song} {rng.between(1, game.library.size)} {rng.between(1, 9)}",
    "assign {name} {other} {part}",
    "assign {name} {part} in {song}",
    "stand {name} {other} {["a", "b", "c"][rng.below(3)]}{rng.between(1, 7)}",
    "swap {name} {other}",
    "chalk",
    "restore",
    "rehearse {song}",
    "rehearse {song} {part}",
    "coach {name}",
    "preview {song}",
    "song {song}",
    "singer {name}",
    "roster",
    "songs",
    "cup",
    "enter",
    "withdraw",
    "concert",
  ]
  lines[rng.below(lines.size)]
}

test "a game of random lines reaches its end, and its orders alone replay it" (seed: u64) {
  set_time_limit(120s)
  var game = Game.new(seed), replay = Game.new(seed), rng = random.new(seed)
  while not game.is_over() {
    line = any_line(game, edit rng)
    before = game
    reply = say(edit game, line)
    expect not reply.is_empty()
    for member in game.choir.members {
      if before.choir.find(member.singer.name) is none {
        expect game.library.all(song => game.practice.known_by(member, song.id) == 0)
      }
    }

    if game != before { expect say(edit replay, line) == reply }
    expect Set.of(game.choir.members.map(member => member.place)).size == game.choir.members.size
  }

  expect replay == game
}

test "a lesson and the holidays leave a singer's place and parts as they were" {
  var game = Game.new(1)
  _ = say(edit game, "assign luca alto; assign luca tenor in 7; stand luca c7; program 1 2")
  _ = say(edit game, each("coach luca", "concert"))
  expect say(edit game, "singer luca")
    .replace("\n", " ")
    .contains("Stands at C7, and sings alto, tenor in 7.")
}
