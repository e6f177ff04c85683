import ./singers { Voice }

test "the news of a broken voice says when the part no longer fits" {
  game = Game.new(1)
  luca = game.choir.members[game.choir.find("Luca") else panic("he's a founder")].singer
  broken = Singer {
    ..luca,
    age_in_terms: 45,
    voice: Voice { adult: :tenor, changes_at: 42, offset: 0 },
  }

  expect news_text(game, :voice_changed(broken))
    == "Luca's voice has settled as tenor, and now spans C3-Ab4. "
      + "Luca is still with the sopranos, but tenor would fit better."
}
