// A child, and how their voice changes as they grow.
import ./music { Part, Range }

pub const terms_per_year = 3

pub type Percent = Int where 0 <= it <= 100

// Adds to a rating, which stops at the ends of its scale.
pub fn adjusted(rating: Percent, change: Int) -> Percent { (rating + change).clamp(0, 100) }

// Each talent has the ear that it gains in a term.
pub table Talent | growth: Int | description: Str {
  slow           | 1           | "a slow learner"
  steady         | 2           | "a steady learner"
  quick          | 3           | "a quick learner"
  gifted         | 5           | "a natural"
}

pub type Offset = Int where -1 <= it <= 1

pub data Voice {
  adult: Part,      // What it will settle as.
  changes_at: Int,  // The age, in terms, at which it starts to change.
  offset: Offset,   // How many semitones above the usual range it lies, at every stage.
}

// A voice that will settle as a tenor or a bass breaks, which takes three terms. The others wobble
// for one.
pub type Stage = child | wobbling | slipping | cracking | dropping | settled

pub data Singer {
  name: Text,
  age_in_terms: Int,
  voice: Voice,
  talent: Talent,
  ear: Percent,
  confidence: Percent,
}

pub fn Voice.breaks(self) -> Bool { @adult is :tenor | :bass }

pub fn Singer.age(self) -> Int { @age_in_terms / terms_per_year }

pub fn Singer.stage(self) -> Stage {
  match @age_in_terms - @voice.changes_at {
    terms if terms < 0 => :child
    0 => if @voice.breaks() { :slipping } else { :wobbling }
    1 if @voice.breaks() => :cracking
    2 if @voice.breaks() => :dropping
    else => :settled
  }
}

pub fn Singer.is_changing(self) -> Bool { @stage() is not (:child | :settled) }

table usual_range(stage: Stage, adult: Part) -> Range {
  :child    | :soprano or :tenor => Range { low: 60, high: 78 }
  :child    | :alto or :bass     => Range { low: 57, high: 75 }
  :wobbling | _                  => Range { low: 60, high: 73 }
  :slipping | _                  => Range { low: 56, high: 71 }
  :cracking | _                  => Range { low: 54, high: 64 }
  :dropping | _                  => Range { low: 49, high: 62 }
  :settled  | :soprano           => Range { low: 59, high: 81 }
  :settled  | :alto              => Range { low: 53, high: 74 }
  :settled  | :tenor             => Range { low: 48, high: 68 }
  :settled  | :bass              => Range { low: 42, high: 63 }
}

// This is worked out from the singer's age each time, so that it's never out of date.
pub fn Singer.range(self) -> Range { usual_range(@stage(), @voice.adult).shifted(@voice.offset) }

// How surely and how loudly they sing, whatever the song.
pub fn Singer.strength(self) -> Percent { (2 * @ear + @confidence) / 3 }

pub fn Singer.is_star(self) -> Bool { @strength() >= 90 }

// An hour alone with the director, which lasts beyond any one song.
pub fn Singer.coached(self) -> Singer {
  // It's still the same child, and they're none the worse for it.
  claim result == Singer { ..self, ear: result.ear, confidence: result.confidence }
  claim result.ear >= @ear and result.confidence >= @confidence

  Singer { ..self, ear: adjusted(@ear, 3 + @talent.growth), confidence: adjusted(@confidence, 8) }
}

// Counts the notes of the part's usual compass that they can't reach.
fn Singer.notes_missed(self, part: Part) -> Int {
  part.compass.high - part.compass.low + 1 - @range().overlap(part.compass)
}

// The part whose usual compass they can reach the most of.
pub fn Singer.natural_part(self) -> Part {
  if @stage() is :settled { return @voice.adult }
  Part.all.min_by(part => @notes_missed(part)) else panic("there are four parts")
}

// No other part would fit them better. Until a voice has settled, two parts can tie.
pub fn Singer.is_suited_to(self, part: Part) -> Bool {
  if @stage() is :settled { return part == @voice.adult }
  @notes_missed(part) == @notes_missed(@natural_part())
}
