test "the rows are drawn with the front at the bottom" {
  expect rows(Game.new(1)).lines()[..7] == [
    "   1         2         3         4         5         6         7",
    "C  Luca      .         .         Rory      .         .         .",
    "   S 53                          A 46",
    "B  Juno      Seth      .         Willa     .         Hugo      Tomas",
    "   S 59      S 33                A 52                T 54      B 57",
    "A  Ines*     Esme      Imogen    Lotte     Kit       Ivo       Wilf",
    "   S 91      S 42      A 34      A 57      A 34      T 67      B 75",
  ]
}

test "a song's sheet gives each part's range and hard passages" {
  game = Game.new(1)
  sheet = song_sheet(game, game.library[8]).lines()
  expect sheet.has("Bass, A2-B3: 2 singers, 0% known")
  expect sheet.has("  opening  F#3 G3  G3  B3  A3  B3  A3  G3   difficulty 71  high notes")
}

test "the screens list everything, and fit a terminal" (seed: u64) {
  game = Game.new(seed)
  expect game.choir.names().all(name => roster(game).contains(name) and rows(game).contains(name))
  expect game.library.all(song => library(game).contains(song.title))
  screens = [
    status(game),
    cup_sheet(game),
    roster(game),
    rows(game),
    library(game),
    song_sheet(game, game.library[0]),
    singer_sheet(game, game.choir.members[0]),
  ]
  expect screens.join("\n").lines().all(line => line.size <= 80)
}
