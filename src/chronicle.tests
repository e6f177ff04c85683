import ./singers { Voice }

test "the news of a broken voice says when the part no longer fits" {
  game = Game.new(1)
  luca = game.choir.members[game.choir.find("Luca") else panic("he's a founder")].singer
  broken = Singer {
    ..luca,
    age_in_terms: 45,
    voice: Voice { adult: :tenor, changes_at: 42, offset: 0 },
  }

  expect news_text(game, :voice_changed(broken))
    == "Luca's voice has settled as tenor, and now spans C3-Ab4. "
      + "Luca is still with the sopranos, but tenor would fit better."
}

test "the bulletin begins with who has left, and a wobble gets no advice" {
  game = Game.new(1)
  ines = game.choir.members[0].singer
  wobbly = Singer {
    ..ines,
    age_in_terms: 37,
    voice: Voice { adult: :soprano, changes_at: 37, offset: -1 },
  }

  expect bulletin(game, [:voice_changed(wobbly), :graduated(ines)]).lines()[1..3] == [
    "- Ines graduates a star, and leaves a hole that everyone will hear.",
    "- Ines's voice has turned breathy for a term, and now spans B3-C5.",
  ]
}
