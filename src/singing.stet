// What each singer does in one passage: hold their line, copy a neighbor, or get lost.
import ./choir { Member }
import ./music { Part, Pitch }
import ./practice { Practice }
import ./risers { carry, is_within_earshot }
import ./singers { Singer }
import ./songs { Line, Passage, Song, SongId, notes_per_line }

const changing_voice_penalty = 8
const octave_penalty = 2   // For each note that has to move by an octave.
const silence_penalty = 6  // For each note that can't be sung at all.

// A leader is a position in the list of members.
pub type Outcome = holds | follows(leader: Size) | lost

pub data Sung {
  outcome: Outcome,
  // The line that they were on, which may not be their own. It's none if they're lost.
  part: Part?,
  notes: [Pitch?; notes_per_line],  // A none is a silence.
}

// What an outcome comes to, for the singer and the audience.
pub type Showing = held | leaned | pulled | lost

pub fn Sung.showing(self, own_part: Part) -> Showing {
  match @outcome {
    :holds => :held
    :follows(_) => if @part == own_part { :leaned } else { :pulled }
    :lost => :lost
  }
}

fn voice_line(member: Member, line: Line) -> [Pitch?; notes_per_line] {
  range = member.singer.range()
  var notes: [Pitch?; notes_per_line] = [none; notes_per_line]
  for beat, written in line.notes { notes[beat] = range.voice(written) }
  notes
}

// How far a singer is above what their own line asks of them, before nerves. They need 0 to hold
// it.
pub fn margin(member: Member, practice: Practice, song: Song, passage: Passage) -> Int {
  line = passage.line(member.part(song.id))
  range = member.singer.range()
  strain = line.notes.sum(written => match range.voice(written) {
    none => silence_penalty
    some(sung) => if sung == written { 0 } else { octave_penalty }
  })

  wobble = if member.singer.is_changing() { changing_voice_penalty } else { 0 }
  readiness = member.singer.strength() * 3 / 4 + practice.known_by(member, song.id) / 2
  readiness - strain - wobble - song.difficulty(line)
}

// Practice on any other part or song, or by anyone else, makes a singer no readier.
pub proof fn only_this_part_counts(
  member: Member,
  a: Practice,
  b: Practice,
  song: Song,
  passage: Passage,
) {
  require a.of(member.id, song.id, member.part(song.id))
    == b.of(member.id, song.id, member.part(song.id))

  claim margin(member, a, song, passage) == margin(member, b, song, passage)
}

// Someone who's silent for most of a line isn't holding it, however well they know it.
fn can_voice(member: Member, line: Line) -> Bool {
  2 * voice_line(member, line).count(note => note is not none) >= notes_per_line
}

// How strongly a neighbor draws a listener. The fields are compared in this order.
data Pull { loudness: Int, is_same_part: Bool }

Pull is Ordered

// Returns the sure singer whom this one hears loudest. It doesn't matter what they're singing,
// except that in a tie, the listener's own part wins.
fn loudest_neighbor(members: [Member], is_sure: [Bool], song: Song, listener: Member) -> Size? {
  require is_sure.size == members.size
  claim if result is some(leader) {
    leader < members.size
      and is_sure[leader]
      and is_within_earshot(members[leader].place, listener.place)
  }

  claim if result is none {
    every at in 0..members.size {
      not (is_sure[at] and is_within_earshot(members[at].place, listener.place))
    }
  }

  claim if result is some(leader) {
    every at in 0..members.size {
      not (is_sure[at] and drowns_out(members[at], members[leader], listener, song.id))
    }
  }

  var loudest: Size? = none, strongest = Pull { loudness: 0, is_same_part: false }
  for at, member in members {
    invariant if loudest is some(leader) {
      leader < at
        and strongest.loudness == loudness(members[leader], listener)
        and strongest.is_same_part == (members[leader].part(song.id) == listener.part(song.id))
        and every other in 0..at {
          not (is_sure[other] and drowns_out(members[other], members[leader], listener, song.id))
        }
    }

    heard = carry(member.place, listener.place)
    if not is_sure[at] or heard == 0 { continue }
    pull = Pull {
      loudness: heard * member.singer.strength(),
      is_same_part: member.part(song.id) == listener.part(song.id),
    }

    if loudest is none or pull > strongest {
      loudest = at
      strongest = pull
    }
  }

  loudest
}

fn sing_line(member: Member, outcome: Outcome, part: Part, passage: Passage) -> Sung {
  Sung { outcome, part, notes: voice_line(member, passage.line(part)) }
}

// No singer produces a note outside their current range.
pub spec fn stays_in_range(members: [Member], sung: [Sung]) -> Bool {
  sung.size == members.size and every at, member in members {
    every note in sung[at].notes {
      if note is some(pitch) {
        member.singer.range().low <= pitch <= member.singer.range().high
      }
    }
  }
}

// A singer who's on another part is following someone within earshot, who's holding that part.
pub spec fn is_pulled_only_within_earshot(members: [Member], song: SongId, sung: [Sung]) -> Bool {
  sung.size == members.size and every at, member in members {
    if sung[at].part is some(part) and part != member.part(song) {
      sung[at].outcome is :follows(leader)
        and leader < members.size
        and is_within_earshot(members[leader].place, member.place)
        and sung[leader].outcome is :holds
        and sung[leader].part == part
    }
  }
}

// Whether a singer is up to their own line. `known` is the only practice that this is told of.
pub spec fn is_up_to(singer: Singer, known: Int, nerves: Int, song: Song, line: Line) -> Bool {
  range = singer.range()
  strain = line.notes.sum(written => match range.voice(written) {
    none => 6
    some(sung) => if sung == written { 0 } else { 2 }
  })

  readiness = singer.strength() * 3 / 4 + known / 2 + nerves
  readiness - strain - (if singer.is_changing() { 8 } else { 0 }) >= song.difficulty(line)
    and line.notes.count(written => range.voice(written) is not none) >= 4
}

// Who holds a line is settled by their own practice of that part of that song, and by no other.
pub spec fn holds_by_own_practice(
  members: [Member],
  practice: Practice,
  song: Song,
  passage: Passage,
  nerves: [Int],
  sung: [Sung],
) -> Bool {
  sung.size == members.size and nerves.size == members.size and every at, member in members {
    part = member.part(song.id)
    known = practice.of(member.id, song.id, part)
    (sung[at].outcome is :holds)
      == is_up_to(member.singer, known, nerves[at], song, passage.line(part))
  }
}

// Nobody is lost while a neighbor is holding a line, and everyone else is on the line of whoever is
// leading them: their own if they're holding it, or else that of a neighbor who's holding theirs.
pub spec fn follows_a_holder(members: [Member], song: SongId, sung: [Sung]) -> Bool {
  sung.size == members.size and every at, member in members {
    match sung[at].outcome {
      :holds => sung[at].part == member.part(song)
      :follows(leader) => leader < members.size
        and sung[leader].outcome is :holds
        and is_within_earshot(members[leader].place, member.place)
        and sung[at].part == members[leader].part(song)
      :lost => sung[at].part is none and every other, neighbor in members {
        not (sung[other].outcome is :holds and is_within_earshot(neighbor.place, member.place))
      }
    }
  }
}

spec fn loudness(source: Member, listener: Member) -> Int {
  carry(source.place, listener.place) * source.singer.strength()
}

// The listener would copy `other` rather than `leader`.
spec fn drowns_out(other: Member, leader: Member, listener: Member, song: SongId) -> Bool {
  is_within_earshot(other.place, listener.place)
    and (loudness(other, listener) > loudness(leader, listener)
      or (loudness(other, listener) == loudness(leader, listener)
        and other.part(song) == listener.part(song)
        and leader.part(song) != listener.part(song)))
}

// A follower copies the loudest of those who are holding a line, and in a tie, one on their own
// part.
pub spec fn follows_the_loudest(members: [Member], song: SongId, sung: [Sung]) -> Bool {
  sung.size == members.size and every at, member in members {
    if sung[at].outcome is :follows(leader) {
      leader < members.size and every other, neighbor in members {
        not (sung[other].outcome is :holds and drowns_out(neighbor, members[leader], member, song))
      }
    }
  }
}

// Every note comes from the line that the singer is said to be on, and none in range is left out.
pub spec fn sings_the_written_notes(members: [Member], passage: Passage, sung: [Sung]) -> Bool {
  sung.size == members.size and every at, member in members {
    every beat in 0..notes_per_line {
      sung[at].notes[beat] == match sung[at].part {
        some(part) => member.singer.range().voice(passage.line(part).notes[beat])
        none => none
      }
    }
  }
}

// Returns what each member sang, in the same order. `nerves` is added to each one's readiness.
pub fn sing_passage(
  members: [Member],
  practice: Practice,
  song: Song,
  passage: Passage,
  nerves: [Int],
) -> List<Sung> {
  require nerves.size == members.size
  claim result.size == members.size
  claim stays_in_range(members, result)
  claim is_pulled_only_within_earshot(members, song.id, result)
  claim holds_by_own_practice(members, practice, song, passage, nerves, result)
  claim follows_a_holder(members, song.id, result)
  claim follows_the_loudest(members, song.id, result)
  claim sings_the_written_notes(members, passage, result)

  is_sure = List.filled_by(members.size, at => {
    member = members[at]
    margin(member, practice, song, passage) + nerves[at] >= 0
      and can_voice(member, passage.line(member.part(song.id)))
  })

  List.filled_by(members.size, at => {
    member = members[at]
    if is_sure[at] {
      sing_line(member, :holds, member.part(song.id), passage)
    } else if loudest_neighbor(members, is_sure, song, member) is some(leader) {
      sing_line(member, :follows(leader), members[leader].part(song.id), passage)
    } else {
      Sung { outcome: :lost, part: none, notes: [none; notes_per_line] }
    }
  })
}
