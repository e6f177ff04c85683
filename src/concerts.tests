import ./samples { sample_choir, sample_song }

test "the town likes a hard song that suits the occasion" {
  song = sample_song()
  expect appeal(song, 0, []) == 56
  expect appeal(Song { ..song, mood: :tender }, 0, []) == 68
  expect appeal(Song { ..song, mood: :tender, grade: 5 }, 0, []) == 100
}

test "a song is fresh again four terms after it was last sung" {
  past = [
    PastConcert { term: 0, songs: [SongId(1)], score: 0 },
    PastConcert { term: 7, songs: [SongId(1)], score: 0 },
  ]
  expect [8, 9, 10, 11].map(term => appeal(sample_song(), term, past)) == [29, 38, 47, 56]
}

test "a short program scores less" {
  members = sample_choir([
    ("Ada", :soprano, 80, "A1"),
    ("Bea", :alto, 80, "A3"),
    ("Cal", :tenor, 80, "A5"),
    ("Dan", :bass, 80, "A7"),
  ]).members
  flawless = perform(members, Practice.new(), sample_song(), 50, no_nerves(4))
  expect flawless.passages.map(each => each.mark) == [100, 100, 100, 100]
  expect Concert { term: 0, members, performances: [flawless, flawless, flawless] }.score() == 50
  expect Concert { term: 0, members, performances: [flawless, flawless] }.score() == 44
}
