import ./samples { sample_song }

fn library_of(grades: [Grade]) -> List<Song> {
  List.filled_by(grades.size, at => Song { ..sample_song(), id: SongId(at + 1), grade: grades[at] })
}

test "the test piece is the hardest song that the class allows, and then the newest" {
  library = library_of([3, 5, 4, 3, 4, 2, 5, 1])
  expect Class.all.map(class => Int(choose_test_piece(library, class, []))) == [4, 5, 7]
}

test "a song is the test piece only once, so an easier one may follow it" {
  library = library_of([3, 2, 3, 4, 2, 1])
  var cup = Cup.new(library)
  for _ in 0..4 { cup.begin_year(library) }
  expect cup.contests.map(contest => Int(contest.test_piece)) == [3, 1, 5, 2, 6]
}
