// The marks that the County Cup's adjudicator gives a choir's singing.
import ./concerts { Performance }
import ./singers { Percent }
import ./songs { SongId }

pub data Marks { test_piece: Percent, independence: Percent, own_choice: Percent }

pub fn Marks.total(self) -> Int { @test_piece + @independence + @own_choice }

pub fn Marks.text(self) -> Text {
  "Adjudicator: test piece {@test_piece}, independence {@independence}, own choice {@own_choice}, total {@total()}."
}

// Copying a neighbor doesn't count, even on the right part.
fn independence(performance: Performance) -> Percent {
  held = performance.passages.sum(heard => heard.sung.count(each => each.outcome is :holds))
  100 * held / performance.passages.sum(heard => heard.sung.size)
}

fn as_own_choice(performance: Performance) -> Percent {
  performance.mark() * (5 + performance.song.grade) / 10
}

// These are the marks that this singing earns.
pub spec fn are_earned(marks: Marks, performances: [Performance], test_piece: SongId) -> Bool {
  (any piece in performances { piece.song.id == test_piece and are_marks_for(marks, piece) })
    and (any other in performances {
      other.song.id != test_piece and marks.own_choice == other.mark() * (5 + other.song.grade) / 10
    })
    and every other in performances {
      other.song.id == test_piece or marks.own_choice >= other.mark() * (5 + other.song.grade) / 10
    }
}

spec fn are_marks_for(marks: Marks, piece: Performance) -> Bool {
  held = piece.passages.sum(heard => heard.sung.count(each => each.outcome is :holds))
  chances = piece.passages.sum(heard => heard.sung.size)
  marks.test_piece == piece.mark() and chances > 0 and marks.independence == 100 * held / chances
}

// Returns none unless the test piece and a different song were both sung.
pub fn adjudicate(performances: [Performance], test_piece: SongId) -> Marks? {
  claim (result is not none)
    == (performances.any(each => each.song.id == test_piece)
      and performances.any(each => each.song.id != test_piece))
  claim if result is some(marks) { are_earned(marks, performances, test_piece) }

  piece = try performances.first_where(each => each.song.id == test_piece)
  others = performances.filter(each => each.song.id != test_piece)
  own_choice = try others.map(each => as_own_choice(each)).max()
  Marks { test_piece: piece.mark(), independence: independence(piece), own_choice }
}
