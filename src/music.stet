// Pitches, ranges and the four parts.

// A MIDI note number: 60 is middle C, and each step is a semitone.
pub type Pitch = Int where 0 <= it <= 127

pub data Range { low: Pitch, high: Pitch } where low <= high

pub table Part | section: Str | letter: Str | compass: Range {
  soprano      | "sopranos"   | "s"         | Range { low: 62, high: 78 }
  alto         | "altos"      | "a"         | Range { low: 57, high: 72 }
  tenor        | "tenors"     | "t"         | Range { low: 52, high: 66 }
  bass         | "basses"     | "b"         | Range { low: 45, high: 60 }
}

const octave = 12
const note_names: List<Text> = ["C", "C#", "D", "Eb", "E", "F", "F#", "G", "Ab", "A", "Bb", "B"]

pub fn pitch_name(pitch: Pitch) -> Text { "{note_names[pitch % octave]}{pitch / octave - 1}" }

pub fn Range.text(self) -> Text { "{pitch_name(@low)}-{pitch_name(@high)}" }

pub fn Range.has(self, pitch: Int) -> Bool { @low <= pitch <= @high }

pub fn Range.shifted(self, semitones: Int) -> Range {
  Range { low: @low + semitones, high: @high + semitones }
}

// Counts the pitches that are in both ranges.
pub fn Range.overlap(self, other: Range) -> Int {
  max(min(@high, other.high) - max(@low, other.low) + 1, 0)
}

// What a voice with this range makes of a written note: the note itself, or else the same note an
// octave away, or else silence.
pub fn Range.voice(self, written: Pitch) -> Pitch? {
  claim if result is some(sung) { @low <= sung <= @high and (sung - written) % 12 == 0 }
  claim if @low <= written <= @high { result == written }
  claim (result is none)
    == not any pitch in [written - 12, written, written + 12] { @low <= pitch <= @high }

  if @has(written) { return written }
  if @has(written + octave) { return written + octave }
  if @has(written - octave) { return written - octave }
  none
}
