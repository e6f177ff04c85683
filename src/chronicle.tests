import ./adjudicator { Marks }
import ./cup { Contest }
import ./singers { Voice }
import ./songs { SongId }

test "the news of a broken voice says when the part no longer fits" {
  game = Game.new(1)
  luca = game.choir.members[game.choir.find("Luca") else panic("he's a founder")].singer
  broken = Singer {
    ..luca,
    age_in_terms: 45,
    voice: Voice { adult: :tenor, changes_at: 42, offset: 0 },
  }

  expect news_text(game, :voice_changed(broken))
    == "Luca's voice has settled as tenor, and now spans C3-Ab4. "
      + "Luca is still with the sopranos, but tenor would fit better."
}

test "the bulletin begins with who has left, and a wobble gets no advice" {
  game = Game.new(1)
  ines = game.choir.members[0].singer
  wobbly = Singer {
    ..ines,
    age_in_terms: 37,
    voice: Voice { adult: :soprano, changes_at: 37, offset: -1 },
  }

  expect bulletin(game, [:voice_changed(wobbly), :graduated(ines)]).lines()[1..3] == [
    "- Ines graduates a star, and leaves a hole that everyone will hear.",
    "- Ines's voice has turned breathy for a term, and now spans B3-C5.",
  ]
}

test "the farewell adds up the ten years as they went" (seed: u64) {
  var game = Game.new(seed), scores = List<Int>(), news = List<News>()
  for term in 0..30 {
    game.obey(:program([game.library[term % 9].id, game.library[term + 8].id]))
    evening = game.hold_concert()
    scores.push(evening.concert.score())
    news.append(evening.news)
  }

  joined = news.count(item => item is :joined(_))
  graduated = news.count(item => item is :graduated(_))
  gave_up = news.count(item => item is :gave_up(_))
  text = farewell(game).replace("\n", " ")
  expect text.contains(
    "{14 + joined} children sang for you: {graduated} graduated, {gave_up} gave up, and {14 + joined - graduated - gave_up} are still in the rows."
  )
  expect text.contains("which scored {scores.max() else panic("there are thirty")}.")
  expect text.contains("Final score: {scores.sum() / 30}.")
}

test "the news that a child gives up doesn't give a reason that's false" {
  var game = Game.new(1), text = ""
  game.obey(:assign([game.choir.find("Kit") else panic("he's a founder")], :bass, none))
  while game.choir.find("Kit") is some(kit) {
    game.obey(:program([game.library[0].id, game.library[1].id]))
    for id in copy game.program {
      game.obey(:rehearse(id, :tenor)) catch :nothing_to_learn {}
    }

    evening = game.hold_concert()
    for performance in evening.concert.performances {
      expect performance.passages.all(heard => heard.sung[kit].outcome is not :lost)
    }

    text = bulletin(game, evening.news)
  }

  expect text.contains("gives up the choir at 12.") and not text.contains("Kit has been lost")
}

// He spans C#3 to D4, which leaves four notes of either part out of reach.
test "a boy who's with the basses isn't sent to the tenors, where he'd fit no better" {
  var game = Game.new(1)
  at = game.choir.find("Luca") else panic("he's a founder")
  game.obey(:assign([at], :bass, none))
  dropping = Singer {
    ..game.choir.members[at].singer,
    age_in_terms: 44,
    voice: Voice { adult: :bass, changes_at: 42, offset: 0 },
  }

  expect news_text(game, :voice_changed(dropping))
    == "Luca's voice has dropped again, and now spans C#3-D4."
}

test "the last year's verdict says nothing of next year" {
  contest = Contest { class: :gold, test_piece: SongId(30), mark_to_beat: 245 }
  (year, own_choice, sentence) = each(
    (9, 66, "Gold cup won against Abbey Choristers (245). Next year: Gold."),
    (9, 35, "Gold cup lost to Abbey Choristers (245). Next year: Silver."),
    (10, 66, "Gold cup won against Abbey Choristers (245)."),
    (10, 35, "Gold cup lost to Abbey Choristers (245)."),
  )
  marks = Marks { test_piece: 90, independence: 90, own_choice }
  expect announcement(Verdict { year, contest, marks }).lines()[1..] == [sentence]
}

test "the ending goes by the average plus the cups, even past 100" {
  expect reckoning(57, 0)
    == "Final score: 57. You leave a sound choir, and the town is sorry to see you go."
  expect reckoning(57, 1)
    == "Average 57, plus 1 for cups.\nFinal score: 58. Other towns now send their children to your choir."
  expect reckoning(80, 27)
    == "Average 80, plus 27 for cups.\nFinal score: 107. They name the hall after you."
}
