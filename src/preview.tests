import ./review { describe_passage }

test "a preview shows who would lean, stray or be lost" {
  lines = preview(Game.new(1), [SongId(1)]).lines().map(line => copy line)
  expect lines[..4] == [
    "Letter from the Millpond: singing 65, appeal 68, score 44",
    "               opening 75  verse 83   bridge 70   finale 35",
    "  A2 S Esme    <Ines       <Ines      <Ines       <Ines",
    "  A3 A Imogen  <Lotte      <Lotte     <Lotte      LOST",
  ]
  expect lines.has("  B6 T Hugo    ok?         ok?        BASS<Tomas  ok?")
}

test "a preview shows notes that are out of range, and lines that would be missing" {
  lines = preview(Game.new(1), [SongId(1)]).lines().map(line => copy line)
  expect lines.has("  A5 A Kit     TENOR<Ivo   TENOR<Ivo  TENOR<Ivo~  TENOR<Ivo~")
  expect lines.has("  alto line    ok          ok         ok          MISSING")
}

test "a singer who's shown as plain ok holds their line on the night" (seed: u64) {
  var game = Game.new(seed)
  game.obey(:program([SongId(1), SongId(5)]))
  for _ in 0..3 { game.obey(:rehearse(SongId(1), none)) }
  before = game
  for sung in game.hold_concert().concert.performances {
    for number, expected in forecast(before, sung.song).passages {
      for at in 0..before.choir.members.size {
        if outcome_label(before, sung.song, expected, at) == "ok" {
          expect sung.passages[number].sung[at].outcome is :holds
        }
      }
    }
  }
}

test "a singer is plain ok just if the worst nerves wouldn't tip them" (seed: u64) {
  var game = Game.new(seed)
  song = copy game.song(SongId(1))
  for _ in 0..2 { game.obey(:rehearse(song.id, none)) }
  members = game.choir.members
  worst = perform(members, game.practice, song, 50, [List.filled(members.size, -8); 4])
  for number, heard in forecast(game, song).passages {
    for at in 0..members.size {
      is_safe = worst.passages[number].sung[at].outcome is :holds
      expect (outcome_label(game, song, heard, at) == "ok") == is_safe
    }
  }
}

test "a line is shown as thin or missing just if the Gazette would call it so" (seed: u64) {
  var game = Game.new(seed)

  // A line is seldom thin unless its singers are on the wrong part, so they all move along.
  for at in 0..game.choir.members.size {
    game.obey(:assign([at], Part.all[(Int(game.choir.members[at].section) + 1 + at % 3) % 4], none))
  }

  for song in game.library {
    for heard in forecast(game, song).passages {
      sentences = describe_passage(game.choir.members, song.id, heard, 0).split_text(". ").list()
      if heard.sung.all(each => each.outcome is :lost) { continue }
      for part in Part.all {
        about = sentences.filter(sentence => sentence.contains(part.name))
        cell = line_cell(game, heard, part)
        expect (cell == "thin") == about.any(sentence => sentence.contains(" thin"))
        expect (cell == "MISSING") == about.any(sentence => sentence.contains(" missing"))
      }
    }
  }
}
