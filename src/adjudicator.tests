import ./concerts { SungPassage, no_nerves, perform }
import ./practice { Practice }
import ./samples { sample_choir, sample_song }
import ./songs { Grade, Song }

// Ada and Cal hold their lines, Bea copies Ada on their own part, Dan strays after Cal, and Eve is
// lost. Each passage is then given the mark that the test wants.
fn sung(number: Int, grade: Grade, mark: Percent) -> Performance {
  members = sample_choir([
    ("Ada", :soprano, 100, "A1"),
    ("Bea", :soprano, 10, "A2"),
    ("Cal", :tenor, 100, "A4"),
    ("Dan", :bass, 10, "A5"),
    ("Eve", :alto, 10, "C7"),
  ]).members
  song = Song { ..sample_song(), id: SongId(number), grade }
  performance = perform(members, Practice.new(), song, 50, no_nerves(5))
  Performance {
    ..performance,
    passages: performance.passages.map(heard => SungPassage { ..heard, mark }),
  }
}

test "only those who hold their own line are independent, and each passage counts" {
  var piece = sung(1, 1, 70)
  expect piece.passages[0].sung.map(each => each.outcome)
    == [:holds, :follows(0), :holds, :follows(2), :lost]
  expect independence(piece) == 40
  piece.passages[3].sung[4].outcome = :holds
  expect independence(piece) == 45
}

test "the own choice is the best other song once its grade is counted, rounded down" {
  // These are worth 59.4, 60.3 and 60, and the test piece would be worth 100.
  performances = [sung(1, 1, 99), sung(2, 5, 100), sung(3, 4, 67), sung(4, 5, 60)]
  expect adjudicate(performances, SongId(2))
    == Marks { test_piece: 100, independence: 40, own_choice: 60 }
  expect adjudicate(performances[..2], SongId(2))?.own_choice == 59
}

test "there are no marks without both the test piece and a different song" {
  numbers: List<Int> = each([], [1], [1, 1], [2, 3])
  expect adjudicate(numbers.map(number => sung(number, 1, 50)), SongId(1)) is none
}
