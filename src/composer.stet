// Writes songs. Each line follows a contour through its part's compass, and is bent to fit the key
// and the chords.
import random { Rng }
import ./music { Part, Pitch, Range }
import ./songs { Grade, Hazard, Line, Mood, Passage, Song, SongId, notes_per_line }

const passage_names: [Text; 4] = ["opening", "verse", "bridge", "finale"]
const major = [0, 2, 4, 5, 7, 9, 11]
const minor = [0, 2, 3, 5, 7, 8, 10]

// Chords, as degrees of the scale from 0. Each lasts for two notes.
const progressions = [[0, 3, 4, 0], [0, 5, 3, 4], [5, 3, 0, 4], [3, 0, 1, 4], [0, 2, 3, 0]]
const closing_progression = [3, 1, 4, 0]

data Key { tonic: Int, scale: [Int; 7] }

// The pitch classes (0 for C, up to 11) of these degrees of the scale.
fn Key.pitch_classes(self, degrees: [Int]) -> List<Int> {
  degrees.map(degree => (@tonic + @scale[degree % 7]) % 12)
}

// Each note's height, as a percentage of the way up the part's compass.
fn contour(hazard: Hazard?, edit rng: Rng) -> [Int; notes_per_line] {
  match hazard {
    some(:low) => [40, 25, 10, 0, 0, 0, 10, 25]
    some(:high) => [60, 75, 90, 100, 100, 100, 90, 75]
    some(:run) => [10, 22, 34, 46, 58, 70, 82, 94]
    some(:leaps) => [15, 85, 25, 95, 5, 75, 15, 55]
    some(:chromatic) => [75, 68, 61, 54, 47, 40, 33, 26]
    some(:entry) | none => {
      var heights = [rng.between(35, 65); notes_per_line]
      for at in 1..notes_per_line {
        heights[at] = (heights[at - 1] + rng.between(-18, 18)).clamp(20, 80)
      }

      heights
    }
  }
}

fn nearest_pitch(target: Int, compass: Range, pitch_classes: [Int]) -> Pitch {
  List
      .filled_by(compass.high - compass.low + 1, step => compass.low + step)
      .filter(pitch => pitch_classes.has(pitch % 12))
      .min_by(pitch => (pitch - target).abs())
    else panic("a compass spans an octave, so it has every pitch class")
}

fn compose_line(
  key: Key,
  chords: [Int; 4],
  compass: Range,
  hazard: Hazard?,
  edit rng: Rng,
) -> Line {
  var notes: [Pitch; notes_per_line] = [0; notes_per_line]
  for at, height in contour(hazard, edit rng) {
    target = compass.low + (compass.high - compass.low) * height / 100
    root = chords[at / 2]
    notes[at] = if hazard == :chromatic {
      target
    } else if hazard == :run or at % 2 == 1 {
      nearest_pitch(target, compass, key.pitch_classes([0, 1, 2, 3, 4, 5, 6]))
    } else {
      nearest_pitch(target, compass, key.pitch_classes([root, root + 2, root + 4]))
    }
  }

  Line { notes, hazard }
}

// Says which passages are hard for one part, and why. The top grades have two such passages.
fn place_hazards(grade: Grade, edit rng: Rng) -> [Hazard?; 4] {
  var hazards: [Hazard?; 4] = [none; 4]
  for at, hazard in rng.sample(Hazard.all, if grade >= 4 { 2 } else { 1 }) { hazards[at] = hazard }
  rng.shuffle(edit hazards)
  hazards
}

pub fn compose(id: SongId, title: Str, mood: Mood, grade: Grade, edit rng: Rng) -> Song {
  key = Key { tonic: rng.below(12), scale: if mood is :solemn { minor } else { major } }
  compasses = Part.all.map(part => part.compass.shifted(rng.between(-2, 2)))
  hazards = Part.all.map(_ => place_hazards(grade, edit rng))
  passages = List.filled_by(passage_names.size, at => {
    chords = if at == 3 { closing_progression } else { progressions[rng.below(progressions.size)] }
    lines = List.filled_by(
      Part.all.size,
      part => compose_line(key, chords, compasses[part], hazards[part][at], edit rng),
    )
    Passage { name: passage_names[at], lines }
  })

  Song { id, title, mood, grade, passages }
}

table title_openings(mood: Mood) -> [Text; 5] {
  :joyful  => ["Fanfare for", "Bells over", "Daybreak on", "Anthem for", "Hurrah for"]
  :solemn  => ["Elegy for", "Nightfall on", "Vigil at", "Snow over", "Psalm of"]
  :tender  => ["Lullaby of", "Letter from", "Lanterns on", "Home to", "Moon over"]
  :playful => ["Jig on", "Geese at", "Riddle of", "Hopscotch to", "Mischief at"]
}

const title_places: List<Text> = [
  "the Salt Road", "the Old Ferry", "Tanner's Hill", "the Orchard", "the Millpond", "the Harbor",
  "Crow Lane", "the Weir", "the Far Meadow", "Candle Street", "the North Gate", "the Marsh",
]

// Returns a title that none of these songs has. Each mood has more titles than a game has songs.
pub fn new_title(mood: Mood, library: [Song], edit rng: Rng) -> Text {
  unused = title_openings(mood)
    .flat_map(opening => title_places.map(place => "{opening} {place}"))
    .filter(title => not library.any(song => song.title == title))
  rng.choice(unused) else panic("a library never uses up a mood's titles")
}
