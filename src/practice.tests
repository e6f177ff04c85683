import ./choir { Choir }
import ./samples { sample_singer }

fn duo() -> Choir {
  var choir = Choir.new()
  choir.admit(sample_singer("Ada", :soprano, 50))
  choir.admit(sample_singer("Bea", :alto, 50))
  choir
}

test "a new part starts from nothing, and the old one is still there to go back to" {
  var choir = duo(), practice = Practice.new()
  song = SongId(1)
  practice.rehearse(choir.members, song, :soprano)
  expect practice.known_by(choir.members[0], song) == 40

  choir.assign(0, :alto, none)
  expect practice.known_by(choir.members[0], song) == 0
  practice.rehearse(choir.members, song, none)
  expect practice.known_by(choir.members[0], song) == 15

  choir.assign(0, :soprano, song)
  expect practice.known_by(choir.members[0], song) == 40
  expect practice.known_by(choir.members[0], SongId(2)) == 0
}

type Pair = Int where 0 <= it <= 1
type Step = assign(Pair, Part, Pair?) | rehearse(Pair, Part?)

test "practice agrees with a diary of who sang what" (steps: List<Step>) {
  var choir = duo(), practice = Practice.new()
  var parts = [[Part.soprano, :soprano], [Part.alto, :alto]]  // By singer, and then by song.
  var diary = List<(Int, Int, Part, Int)>()
  for step in steps {
    match step {
      :assign(singer, part, song) => {
        choir.assign(singer, part, song.map(number => SongId(number)))
        if song is some(only) { parts[singer][only] = part } else { parts[singer] = [part, part] }
      }
      :rehearse(song, section) => {
        practice.rehearse(choir.members, SongId(song), section)
        for singer in 0..2 {
          part = parts[singer][song]
          if section is none { diary.push((singer, song, part, 15)) }
          if section == part { diary.push((singer, song, part, 40)) }
        }
      }
    }

    for singer in 0..2 {
      for song in 0..2 {
        total = diary
          .filter(day => day.0 == singer and day.1 == song and day.2 == parts[singer][song])
          .sum(day => day.3)
        expect practice.known_by(choir.members[singer], SongId(song)) == min(total, 100)
      }
    }
  }
}
