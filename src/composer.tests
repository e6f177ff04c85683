fn any_song(seed: u64, mood: Mood, grade: Grade) -> Song {
  var rng = random.new(seed)
  compose(SongId(1), "Song", mood, grade, edit rng)
}

test "each part has a range of its own, near its usual compass" (
  seed: u64,
  mood: Mood,
  grade: Grade,
) {
  song = any_song(seed, mood, grade)
  for part in Part.all {
    range = song.range(part)
    notes = song.passages.flat_map(passage => copy passage.line(part).notes[..])
    expect notes.min() == range.low and notes.max() == range.high
    expect part.compass.low - 2 <= range.low and range.high <= part.compass.high + 2
  }
}

test "each part has one difficult passage, or two from grade 4" (
  seed: u64,
  mood: Mood,
  grade: Grade,
) {
  song = any_song(seed, mood, grade)
  for part in Part.all {
    difficulties = song.passages.map(passage => song.difficulty(passage.line(part)))
    easiest = difficulties.min() else panic("a song has passages")
    expect difficulties.count(each => each > easiest) == if grade >= 4 { 2 } else { 1 }
  }
}

test "a line sounds like what makes it hard" (seed: u64, mood: Mood, grade: Grade) {
  song = any_song(seed, mood, grade)
  for passage in song.passages {
    for line in passage.lines {
      steps = List.filled_by(notes_per_line - 1, at => line.notes[at + 1] - line.notes[at])
      if line.hazard == :leaps { expect steps.count(step => step.abs() >= 5) >= 5 }
      if line.hazard == :run { expect steps.all(step => 0 <= step <= 4) }
      if line.hazard == :chromatic { expect steps.count(step => step == -1) >= 6 }
    }
  }
}

test "sixty songs of one mood all get different titles" {
  var rng = random.new(1), library = List<Song>()
  song = any_song(1, :tender, 1)
  for _ in 0..60 {
    library.push(Song { ..song, title: new_title(:tender, library, edit rng) })
  }

  expect Set.of(library.map(each => each.title)).size == 60
}
