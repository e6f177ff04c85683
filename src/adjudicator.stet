// The marks that the County Cup's adjudicator gives a choir's singing.
import ./concerts { Performance }
import ./singers { Percent }
import ./songs { SongId }

pub data Marks { test_piece: Percent, independence: Percent, own_choice: Percent }

pub fn Marks.total(self) -> Int { @test_piece + @independence + @own_choice }

pub fn Marks.text(self) -> Text {
  "Adjudicator: test piece {@test_piece}, independence {@independence}, own choice {@own_choice}, total {@total()}."
}

// Copying a neighbor doesn't count, even on the right part.
fn independence(performance: Performance) -> Percent {
  held = performance.passages.sum(heard => heard.sung.count(each => each.outcome is :holds))
  100 * held / performance.passages.sum(heard => heard.sung.size)
}

fn as_own_choice(performance: Performance) -> Percent {
  performance.mark() * (5 + performance.song.grade) / 10
}

// Returns none unless the test piece and a different song were both sung.
pub fn adjudicate(performances: [Performance], test_piece: SongId) -> Marks? {
  piece = try performances.first_where(each => each.song.id == test_piece)
  others = performances.filter(each => each.song.id != test_piece)
  own_choice = try others.map(each => as_own_choice(each)).max()
  Marks { test_piece: piece.mark(), independence: independence(piece), own_choice }
}
