import random
import ./choir { Choir }
import ./concerts { no_nerves, perform }
import ./game { Game }
import ./practice { Practice }
import ./samples { sample_choir, sample_song }
import ./songs { Hazard, Song }

// Reviews the song's opening. `turn` picks the wording.
fn opening(choir: Choir, song: Song = sample_song(), turn: Size = 0) -> Text {
  performance = perform(choir.members, Practice.new(), song, 50, no_nerves(choir.members.size))
  describe_passage(choir.members, song.id, performance.passages[0], turn)
}

test "a passage's review says who led, who strayed and who was lost" {
  choir = sample_choir([
    ("Ada", :soprano, 90, "A1"),
    ("Bea", :soprano, 20, "A2"),
    ("Cleo", :alto, 20, "B1"),
    ("Dan", :bass, 90, "A7"),
    ("Eve", :soprano, 20, "A6"),
    ("Finn", :tenor, 20, "C4"),
  ])
  expect opening(choir)
    == "Opening (19): It fell apart. Ada carried Bea. "
      + "Cleo followed Ada onto the soprano line. Eve followed Dan onto the bass line. "
      + "With nobody to follow, Finn fell silent. Cleo and Eve had to jump an octave to stay in range. "
      + "The alto and tenor lines were missing."
}

test "a passage's review says how each section met its difficulty" {
  var song = sample_song()
  for edit line in song.passages[0].lines { line.hazard = :leaps }
  choir = sample_choir([
    ("Ada", :soprano, 90, "A1"),
    ("Bea", :alto, 90, "A3"),
    ("Cleo", :alto, 60, "C3"),
    ("Dan", :bass, 60, "A7"),
  ])
  expect opening(choir, song).contains(
    "The sopranos cleared their wide leaps. 1 of the 2 altos got through their wide leaps. "
      + "The basses foundered on their wide leaps."
  )
}

test "a review tells of notes that were out of reach, and of total silence" {
  var song = sample_song()
  song.passages[0].lines[Int(Part.soprano)].notes[0] = 62  // It's the only one that Dan can reach.
  expect opening(sample_choir([("Ada", :soprano, 90, "A1"), ("Dan", :bass, 20, "A2")]), song)
    .contains(
      "Dan followed Ada onto the soprano line. Dan left gaps where the notes were out of reach."
    )
  expect opening(sample_choir([("Dan", :bass, 20, "A2")]))
    == "Opening (0): It fell apart. Not one singer found the note."
}

test "followers who can't reach a single note get one sentence for each leader, and no other" {
  var choir = sample_choir([
    ("Zeb", :bass, 90, "A6"),
    ("Ada", :soprano, 90, "A2"),
    ("Dan", :bass, 20, "A1"),
    ("Ben", :bass, 20, "A3"),
    ("Cleo", :alto, 20, "B2"),
    ("Eve", :soprano, 20, "A7"),
    ("Finn", :tenor, 20, "C4"),
  ])
  choir.assign(3, :soprano, none)  // So Ben is on his own line, and Dan is on another.
  var song = sample_song()
  song.passages[0].lines[Int(Part.bass)].notes = [44; 8]
  expect opening(choir, song).ends_with(
    "It fell apart. Cleo followed Ada onto the soprano line. "
      + "Eve tried to follow Zeb on the bass line, but could not reach a single note. "
      + "Dan and Ben tried to follow Ada on the soprano line, but could not reach a single note. "
      + "With nobody to follow, Finn fell silent. Cleo had to jump an octave to stay in range. "
      + "The alto and tenor lines were missing."
  )
}

// Returns the sentences in which this name comes before the verb.
fn sentences_about(name: Str, verb: Str, text: Str) -> List<Text> {
  text.split_text(". ").filter_map(sentence => {
    (subjects, rest) = sentence.cut_text(" {verb} ")
    is_about = rest is not none and subjects.replace(",", "").words().has(name)
    if is_about { copy sentence } else { none }
  })
}

fn lowered(take song: Song, semitones: Int) -> Song {
  for edit passage in song.passages {
    for edit line in passage.lines {
      for edit note in line.notes { note -= semitones }
    }
  }

  song
}

// A founder can nearly always reach some written note, so the songs are also sung too low.
test "a review has every passage, and names each stray as following or as silent" (seed: u64) {
  game = Game.new(seed)
  members = game.choir.members
  semitones = each(0, 18)
  var rng = random.new(seed)
  performances = game.library[3..6].map(song => {
    var nerves = no_nerves(members.size)
    for edit passage in nerves { passage = members.map(_ => rng.below(30)) }
    perform(members, game.practice, lowered(song, semitones), 50, nerves)
  })

  text = review(Concert { term: 0, members, performances })
  for name in ["Opening", "Verse", "Bridge", "Finale"] { expect text.count("\n  {name} (") == 3 }
  for performance in performances {
    song = performance.song.id
    for heard in performance.passages {
      description = describe_passage(members, song, heard, 0)
      for at, member in members {
        followed = sentences_about(member.singer.name, "followed", description)
        tried = sentences_about(member.singer.name, "tried to follow", description)
        :follows(leader) = heard.sung[at].outcome else {
          expect followed.is_empty() and tried.is_empty()
          continue
        }

        (name, part) = (members[leader].singer.name, members[leader].part(song))
        if heard.sung[at].notes.all(note => note is none) {
          expect followed.is_empty() and tried.size == 1
          expect tried[0].contains("{name} on the {part.name} line")
        } else if part != member.part(song) {
          expect followed.size == 1 and tried.is_empty()
          expect followed[0].contains("{name} onto the {part.name} line")
        } else {
          expect followed.is_empty() and tried.is_empty()
        }
      }
    }
  }
}

test "a section hasn't cleared high or low notes that it sang in another octave" {
  (hazard, notes, told) = each(
    (Hazard.high, [60, 62, 64, 69, 69, 64, 62, 60], "foundered on their high notes"),
    (Hazard.high, [47, 62, 64, 68, 68, 64, 62, 60], "cleared their high notes"),
    (Hazard.low, [55, 52, 50, 47, 47, 50, 52, 55], "foundered on their low notes"),
    (Hazard.low, [69, 52, 50, 48, 48, 50, 52, 55], "cleared their low notes"),
    (Hazard.leaps, [47, 69, 50, 64, 47, 69, 50, 64], "cleared their wide leaps"),
  )
  var song = sample_song()
  edit line = song.passages[0].lines[Int(Part.tenor)]
  line.hazard = hazard
  for beat, note in notes { line.notes[beat] = note }
  text = opening(sample_choir([("Cal", :tenor, 100, "A1")]), song)  // He spans 48 to 68.
  expect text.contains("The tenors {told}.") and text.contains("Cal had to jump an octave")
}

test "a follower who was silent for most of a difficult passage didn't get through it" {
  (reached, told) = each((3, "1 of the 2 sopranos got through"), (4, "The sopranos cleared"))
  var song = sample_song()
  edit line = song.passages[0].lines[Int(Part.soprano)]
  line.hazard = :run
  for beat in 0..reached { line.notes[beat] = 62 }
  var choir = sample_choir([("Ada", :soprano, 100, "A1"), ("Ben", :bass, 20, "A2")])
  choir.assign(1, :soprano, none)
  expect opening(choir, song).contains("{told} their quick run.")
}

test "no wording denies that a single singer held their line" {
  text = opening(sample_choir([("Ada", :soprano, 90, "A1")]), turn: each(0..12))
  expect text.contains("Everyone held their own line.") and not text.contains("alone")
}

test "no wording contradicts the news that a line was thin" {
  var choir = sample_choir([
    ("Ada", :soprano, 90, "A1"),
    ("Bea", :alto, 90, "A3"),
    ("Cal", :tenor, 90, "A5"),
    ("Eve", :soprano, 90, "C7"),
  ])
  choir.assign(3, :bass, none)
  text = opening(choir, turn: each(0..12))
  expect text.contains("The bass line was thin.") and not text.contains("full")
}
