import ./choir { Choir }
import ./guide { rules }
import ./practice { Practice }
import ./risers { Place }
import ./samples { sample_choir, sample_song }
import ./singing { sing_passage }

fn mark(choir: Choir) -> Int {
  song = sample_song()
  calm = List.filled(choir.members.size, 0)
  sung = sing_passage(choir.members, Practice.new(), song, song.passages[0], calm)
  mark_passage(choir.members, sung, song.id, song.passages[0])
}

// Four stars stand along the front, at A1, A3, A5 and A7.
fn quartet_with(others: [(Str, Part, Percent, Str)]) -> Choir {
  stars: List<(Str, Part, Percent, Str)> = [
    ("Ada", :soprano, 80, "A1"),
    ("Bea", :alto, 80, "A3"),
    ("Cal", :tenor, 80, "A5"),
    ("Dan", :bass, 80, "A7"),
  ]
  sample_choir(stars + others)
}

test "four stars who hold four lines get full marks" { expect mark(quartet_with([])) == 100 }

test "a missing line costs two fifths" {
  var choir = quartet_with([])
  choir.assign(1, :tenor, none)
  expect mark(choir) == 60
}

test "following is better than being lost, which is better than clashing" {
  expect mark(quartet_with([("Eve", :soprano, 10, "B1")])) == 96
  expect mark(quartet_with([("Eve", :soprano, 10, "C1")])) == 88
  expect mark(quartet_with([("Eve", :soprano, 10, "B3")])) == 79
}

test "a mistake costs more in the front row" {
  expect mark(quartet_with([("Eve", :soprano, 10, "A4")])) == 74
}

test "a line that's sung an octave out counts for half" {
  var choir = quartet_with([("Eve", :soprano, 100, "C1")])
  choir.assign(4, :bass, none)
  expect mark(choir) == 94
}

test "silence gets nothing" {
  expect mark(sample_choir([("Eve", :soprano, 10, "A1")])) == 0 and mark(Choir.new()) == 0
}

test "a wrong line beats silence when that line is short of voices, and the rules say so" {
  trio: List<(Str, Part, Percent, Str)> = [
    ("Ada", :soprano, 80, "A1"),
    ("Bea", :alto, 80, "A2"),
    ("Cal", :tenor, 80, "A3"),
  ]
  straying = sample_choir(trio + [("Dan", :bass, 50, "B7"), ("Eli", :tenor, 10, "C7")])
  silent = sample_choir(trio + [("Dan", :bass, 50, "B7"), ("Eli", :tenor, 10, "C4")])
  expect mark(straying) > mark(silent)
  expect rules().replace("\n", " ").contains("worse than silence, unless")
}

test "a wrong line never beats silence when that line is full without it" (
  part: Part,
  voice: Part,
  strength: Percent,
  place: Place,
) {
  var choir = quartet_with([("Eve", voice, strength, "C1")])
  choir.stand(4, place)
  choir.assign(4, part, none)
  song = sample_song()
  passage = song.passages[0]
  var sung = sing_passage(choir.members, Practice.new(), song, passage, [0, 0, 0, 0, -500])
  if sung[4].showing(part) is not :pulled { return }
  straying = mark_passage(choir.members, sung, song.id, passage)
  sung[4] = Sung { outcome: :lost, part: none, notes: [none; notes_per_line] }
  expect straying <= mark_passage(choir.members, sung, song.id, passage)
}
