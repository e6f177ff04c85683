// How a passage sounds from the hall.
import ./choir { Member }
import ./music { Part }
import ./risers { Row }
import ./singers { Percent }
import ./singing { Sung }
import ./songs { Line, Passage, SongId, notes_per_line }

// The audience hears the front row most, though a leader is most use at the back.
table prominence(row: Row) -> Int {
  0 => 4
  1 => 3
  2 => 2
}

const follower_credit = 80  // A follower is always a moment late.
const clash_cost = 30       // A wrong line costs this, though it adds to that line's fullness.

// A line is full when the voices on it add up to this, which takes one strong singer or two others.
const full_line = 100
const thin_line = 60
const base_volume = 25

// A note that's an octave out counts for half.
fn share_sung(sung: Sung, line: Line) -> Percent {
  var halves = 0
  for beat, note in sung.notes {
    if note is some(pitch) {
      halves += if pitch == line.notes[beat] { 2 } else { 1 }
    }
  }

  100 * halves / (2 * notes_per_line)
}

fn credit(own_part: Part, sung: Sung, passage: Passage) -> Int {
  part = sung.part else return 0
  share = share_sung(sung, passage.line(part))
  match sung.showing(own_part) {
    :held => share
    :leaned => share * follower_credit / 100
    :pulled => -clash_cost * share / 100
    :lost => 0
  }
}

// How well the audience can hear one part's line, from whoever is on it.
fn fullness(members: [Member], sung: [Sung], passage: Passage, part: Part) -> Percent {
  require sung.size == members.size

  var volume = 0
  for at, member in members {
    if sung[at].part == part {
      loudness = base_volume + member.singer.strength()
      volume += loudness * share_sung(sung[at], passage.line(part)) / 100
    }
  }

  min(100 * volume / full_line, 100)
}

// What the Gazette and the preview both say of one part's line.
pub type Presence = missing | thin | clear

pub fn presence(members: [Member], sung: [Sung], passage: Passage, part: Part) -> Presence {
  heard = fullness(members, sung, passage, part)
  if heard == 0 { :missing } else if heard < thin_line { :thin } else { :clear }
}

// A passage's mark is how much of the choir was right, times how full the harmony was. The thinnest
// line counts twice, so it doesn't pay to give up on a part.
pub fn mark_passage(members: [Member], sung: [Sung], song: SongId, passage: Passage) -> Percent {
  require sung.size == members.size

  var earned = 0, weight = 0
  for at, member in members {
    earned += prominence(member.place.row) * credit(member.part(song), sung[at], passage)
    weight += prominence(member.place.row)
  }

  if earned <= 0 { return 0 }
  lines = Part.all.map(part => fullness(members, sung, passage, part))
  thinnest = lines.min() else panic("there are four parts")
  best_harmony = 100 * (lines.size + 1)  // Every line is 100% full, and the thinnest counts again.
  earned * (lines.sum() + thinnest) / (weight * best_harmony)
}
