import random
import ./choir { Choir }
import ./concerts { no_nerves, perform }
import ./game { Game }
import ./practice { Practice }
import ./samples { sample_choir, sample_song }
import ./songs { Song }

fn opening(choir: Choir, song: Song = sample_song()) -> Text {
  performance = perform(choir.members, Practice.new(), song, 50, no_nerves(choir.members.size))
  describe_passage(choir.members, song.id, performance.passages[0], 0)
}

test "a passage's review says who led, who strayed and who was lost" {
  choir = sample_choir([
    ("Ada", :soprano, 90, "A1"),
    ("Bea", :soprano, 20, "A2"),
    ("Cleo", :alto, 20, "B1"),
    ("Dan", :bass, 90, "A7"),
    ("Eve", :soprano, 20, "A6"),
    ("Finn", :tenor, 20, "C4"),
  ])
  expect opening(choir)
    == "Opening (19): It fell apart. Ada carried Bea. "
      + "Cleo followed Ada onto the soprano line. Eve followed Dan onto the bass line. "
      + "With nobody to follow, Finn fell silent. Cleo and Eve had to jump an octave to stay in range. "
      + "The alto and tenor lines were missing."
}

test "a passage's review says how each section met its difficulty" {
  var song = sample_song()
  for edit line in song.passages[0].lines { line.hazard = :leaps }
  choir = sample_choir([
    ("Ada", :soprano, 90, "A1"),
    ("Bea", :alto, 90, "A3"),
    ("Cleo", :alto, 60, "C3"),
    ("Dan", :bass, 60, "A7"),
  ])
  expect opening(choir, song).contains(
    "The sopranos cleared their wide leaps. 1 of the 2 altos got through their wide leaps. "
      + "The basses foundered on their wide leaps."
  )
}

test "a review tells of notes that were out of reach, and of total silence" {
  expect opening(sample_choir([("Ada", :soprano, 90, "A1"), ("Dan", :bass, 20, "A2")]))
    .contains("Dan left gaps where the notes were out of reach.")
  expect opening(sample_choir([("Dan", :bass, 20, "A2")]))
    == "Opening (0): It fell apart. Not one singer found the note."
}

test "a review has every passage, and names just the singers who strayed" (seed: u64) {
  game = Game.new(seed)
  members = game.choir.members
  var rng = random.new(seed)
  performances = game.library[3..6].map(song => {
    var luck = no_nerves(members.size)
    for edit passage in luck { passage = members.map(_ => rng.below(30)) }
    perform(members, game.practice, song, 50, luck)
  })

  text = review(Concert { term: 0, members, performances })
  for name in ["Opening", "Verse", "Bridge", "Finale"] { expect text.count("\n  {name} (") == 3 }
  for performance in performances {
    song = performance.song.id
    for heard in performance.passages {
      sentences = describe_passage(members, song, heard, 0).split_text(". ").list()
      for at, member in members {
        told = sentences.filter(sentence => {
          (strays, rest) = sentence.cut_text(" followed ")
          rest is not none and strays.replace(",", "").words().has(member.singer.name)
        })

        if heard.sung[at].outcome is :follows(leader)
            and members[leader].part(song) != member.part(song) {
          expect told.size == 1
          expect told[0].contains(
            "{members[leader].singer.name} onto the {members[leader].part(song).name} line"
          )
        } else {
          expect told.is_empty()
        }
      }
    }
  }
}
