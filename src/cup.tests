import ./samples { sample_song }

fn library_of(grades: [Grade]) -> List<Song> {
  List.filled_by(grades.size, at => Song { ..sample_song(), id: SongId(at + 1), grade: grades[at] })
}

test "the test piece is the hardest song that the class allows, and then the newest" {
  library = library_of([3, 5, 4, 3, 4, 2, 5, 1])
  expect Class.all.map(class => Int(choose_test_piece(library, class, []))) == [4, 5, 7]
}

test "a song is the test piece only once, so an easier one may follow it" {
  library = library_of([3, 2, 3, 4, 2, 1])
  var cup = Cup.new(library)
  for _ in 0..4 { cup.begin_year(none, library) }
  expect cup.contests.map(contest => Int(contest.test_piece)) == [3, 1, 5, 2, 6]
}

// Judges this year as if the choir had beaten the mark by this margin, and begins the next.
fn Cup.finish_by(edit self, margin: Int) {
  total = @contest().mark_to_beat + margin
  marks = Marks { test_piece: 100, independence: total / 2 - 50, own_choice: (total + 1) / 2 - 50 }
  @verdicts.push(Verdict { year: @contests.size, contest: @contest(), marks })
  @begin_year(@verdicts.last(), library_of([1; 20]))
}

test "a win moves up, a loss by 30 moves down, and a beaten rival stays stronger" {
  var cup = Cup.new(library_of([1; 20]))
  years: List<(Int, Class, Int)> = [
    (-30, :bronze, 210),
    (0, :bronze, 210),
    (1, :silver, 225),
    (-29, :silver, 225),
    (-30, :bronze, 215),
    (1, :silver, 225),
    (1, :gold, 240),
    (1, :gold, 245),
    (1, :gold, 250),
    (-100, :silver, 230),
  ]
  for (margin, class, mark) in years {
    cup.finish_by(margin)
    expect cup.contest().class == class and cup.contest().mark_to_beat == mark
  }
}

test "a year without an entry keeps the class and the mark" {
  var cup = Cup.new(library_of([1; 20]))
  cup.finish_by(1)
  cup.begin_year(none, library_of([1; 20]))
  expect cup.contest().class == :silver and cup.contest().mark_to_beat == 225
}

test "each cup that's won is worth its class's points" {
  var cup = Cup.new(library_of([1; 20]))
  for (margin, points) in [(0, 0), (1, 1), (1, 3), (1, 6), (1, 9), (-30, 9), (1, 11)] {
    cup.finish_by(margin)
    expect cup.points() == points
  }
}
