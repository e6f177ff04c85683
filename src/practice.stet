// What each singer has rehearsed, by song and by part.
import ./choir { Member, SingerId }
import ./music { Part }
import ./singers { Percent, adjusted }
import ./songs { SongId }

// What an hour adds. Four sectionals teach less in all than four hours together, but each one can
// go where it's needed.
pub const together_gain = 15
pub const sectional_gain = 40

pub type Practice { learned: Map<(SingerId, SongId, Part), Percent> = Map() }

pub fn Practice.new() -> Practice {
  claim every singer: SingerId, song: SongId, part: Part { result.of(singer, song, part) == 0 }

  Practice {}
}

// How much of this part of this song the singer knows.
pub fn Practice.of(self, singer: SingerId, song: SongId, part: Part) -> Percent {
  @learned.get((singer, song, part)) else 0
}

// How much they know of the part that they have now.
pub fn Practice.known_by(self, member: Member, song: SongId) -> Percent {
  @of(member.id, song, member.part(song))
}

// A rehearsal with no section is for everyone.
pub fn attends(member: Member, song: SongId, section: Part?) -> Bool {
  section is none or section == member.part(song)
}

// What a singer knows of their part after an hour, from what they knew of that same part before it.
pub spec fn known_after(known: Int, part: Part, section: Part?) -> Int {
  if section is none {
    min(known + 15, 100)
  } else if section == part {
    min(known + 40, 100)
  } else {
    known
  }
}

// An hour on one song, in which each singer who attends learns the part that they have now.
pub fn Practice.rehearse(edit self, members: [Member], song: SongId, section: Part?) {
  proved require every a in 0..members.size {
    every b in 0..a { members[a].id != members[b].id }
  }

  // An hour builds only on what each singer knew of the part that they're rehearsing.
  claim every member in members {
    part = member.part(song)
    @of(member.id, song, part) == known_after((old self).of(member.id, song, part), part, section)
  }

  // Nothing is learned but the parts of this song that these singers were singing.
  claim every singer: SingerId, any_song: SongId, part: Part {
    @of(singer, any_song, part) == (old self).of(singer, any_song, part)
      or (any_song == song
        and (section is none or section == part)
        and any member in members { member.id == singer and member.part(song) == part })
  }

  // Nothing is forgotten.
  claim every singer: SingerId, any_song: SongId, part: Part {
    @of(singer, any_song, part) >= (old self).of(singer, any_song, part)
  }

  gain = if section is none { together_gain } else { sectional_gain }
  for done, member in members {
    invariant every at, each in members {
      part = each.part(song)
      known = (old self).of(each.id, song, part)
      @of(each.id, song, part) == if at < done { known_after(known, part, section) } else { known }
    }

    if attends(member, song, section) {
      @learned[(member.id, song, member.part(song))] = adjusted(@known_by(member, song), gain)
    }
  }
}
