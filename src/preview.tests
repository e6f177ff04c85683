test "a preview shows who would lean, stray or be lost" {
  lines = preview(Game.new(1), [SongId(1)]).lines().map(line => copy line)
  expect lines[..4] == [
    "Letter from the Millpond: singing 65, appeal 68, score 44",
    "               opening 75  verse 83   bridge 70   finale 35",
    "  A2 S Esme    <Ines       <Ines      <Ines       <Ines",
    "  A3 A Imogen  <Lotte      <Lotte     <Lotte      LOST",
  ]
  expect lines.has("  B6 T Hugo    ok?         ok?        BASS<Tomas  ok?")
}

test "a preview shows notes that are out of range, and lines that would be missing" {
  lines = preview(Game.new(1), [SongId(1)]).lines().map(line => copy line)
  expect lines.has("  A5 A Kit     TENOR<Ivo   TENOR<Ivo  TENOR<Ivo~  TENOR<Ivo~")
  expect lines.has("  alto line    ok          ok         ok          MISSING")
}

test "a singer who's shown as plain ok holds their line on the night" (seed: u64) {
  var game = Game.new(seed)
  game.obey(:program([SongId(1), SongId(5)]))
  for _ in 0..3 { game.obey(:rehearse(SongId(1), none)) }
  before = game
  for sung in game.hold_concert().concert.performances {
    for number, expected in forecast(before, sung.song).passages {
      for at in 0..before.choir.members.size {
        if outcome_label(before, sung.song, expected, at) == "ok" {
          expect sung.passages[number].sung[at].outcome is :holds
        }
      }
    }
  }
}
