// What a song is: four passages, each with a line of notes for every part.
import ./music { Part, Pitch, Range }

// The number that the player knows a song by.
pub type SongId = distinct Int
pub type Grade = Int where 1 <= it <= 5
pub type Mood = joyful | solemn | tender | playful

// What makes a line hard, and how much it adds to the line's difficulty.
pub table Hazard | description: Str  | difficulty: Int {
  entry          | "off-beat entry"  | 12
  low            | "low notes"       | 12
  high           | "high notes"      | 16
  run            | "quick run"       | 18
  leaps          | "wide leaps"      | 20
  chromatic      | "chromatic slide" | 24
}

pub const notes_per_line = 8

pub data Line { notes: [Pitch; notes_per_line], hazard: Hazard? = none }
pub data Passage { name: Text, lines: List<Line> } where lines.size == 4  // One for each part.

pub data Song { id: SongId, title: Text, mood: Mood, grade: Grade, passages: List<Passage> }
  where passages.size == 4

pub fn Passage.line(self, part: Part) -> Line { @lines[Int(part)] }

// From the lowest note that this part has to the highest.
pub fn Song.range(self, part: Part) -> Range {
  first = @passages[0].line(part).notes[0]
  var range = Range { low: first, high: first }
  for passage in @passages {
    for note in passage.line(part).notes {
      range = Range { low: min(range.low, note), high: max(range.high, note) }
    }
  }

  range
}

// How ready a singer has to be to hold one of this song's lines without help.
pub fn Song.difficulty(self, line: Line) -> Int {
  28 + 9 * @grade + (line.hazard?.difficulty else 0)
}
